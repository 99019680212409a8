// The terms in which the claims about pieces are written. They call none of the code they check.

part of baselines

// A placed run. `parent` is the index of its box among the whole paragraph's runs, or else -1.
// `along` is where it would begin if the lines were set end to end.
spec data Node { id: Int, line: Int, bounds: Rect, baseline: Int, parent: Int, along: Int }

// Lists the runs of a line that comes after some others.
spec fn nodes_on(line: PlacedLine, earlier: [PlacedLine]) -> [Node] {
  start = earlier.sum(each => each.runs.size)
  length = earlier.sum(each => width_of(each.bounds))
  line.runs.map(run => Node {
    id: run.id,
    line: earlier.size,
    bounds: run.bounds,
    baseline: run.baseline,
    parent: if run.parent is some(box) { start + box } else { -1 },
    along: length + run.bounds.left - line.bounds.left,
  })
}

// Lists every run of some lines, in order.
spec fn nodes_in(lines: [PlacedLine]) -> [Node] {
  claim result.size == lines.sum(line => line.runs.size)

  last = lines.last() else return []
  earlier = lines[..lines.size - 1]
  nodes_in(earlier) + nodes_on(last, earlier)
}

spec fn are_pieces_of(pieces: [Piece], runs: [Node]) -> Bool {
  pieces.size == runs.size and every at, piece in pieces {
    piece.id == runs[at].id
      and piece.line == runs[at].line
      and piece.bounds == runs[at].bounds
      and piece.baseline == runs[at].baseline
  }
}

// Whether a run is inside a box, at any depth.
spec fn is_within(runs: [Node], at: Int, box: Int) -> Bool {
  decreases max(at, 0)
  claim if result { 0 <= box < at < runs.size }

  run = runs.get(at) else return false
  0 <= run.parent < at and (run.parent == box or is_within(runs, run.parent, box))
}

// Whether a run has this id, and no box around it does.
spec fn is_part(runs: [Node], at: Int, id: Int) -> Bool {
  0 <= at < runs.size
    and runs[at].id == id
    and not any box in 0..at { runs[box].id == id and is_within(runs, at, box) }
}

spec fn width_of(bounds: Rect) -> Int { bounds.right - bounds.left }

// Adds up the widths of an id's parts that come before an index.
spec fn width_before(runs: [Node], id: Int, end: Int) -> Int {
  decreases max(end, 0)

  if end <= 0 { return 0 }
  own = if is_part(runs, end - 1, id) { width_of(runs[end - 1].bounds) } else { 0 }
  width_before(runs, id, end - 1) + own
}

spec fn has_part(runs: [Node], id: Int, start: Int, end: Int) -> Bool {
  any at in start..end { is_part(runs, at, id) }
}

spec fn is_start(runs: [Node], at: Int, id: Int) -> Bool {
  is_part(runs, at, id) and not has_part(runs, id, 0, at)
}

spec fn is_end(runs: [Node], at: Int, id: Int) -> Bool {
  is_part(runs, at, id) and not has_part(runs, id, at + 1, runs.size)
}

spec fn starts_right(piece: Piece, runs: [Node], at: Int) -> Bool {
  if is_part(runs, at, piece.id) {
    not piece.is_inner
      and piece.is_first == is_start(runs, at, piece.id)
      and piece.offset == width_before(runs, piece.id, at)
  } else {
    piece.is_inner and not piece.is_first and any box in 0..at {
      is_part(runs, box, piece.id)
        and is_within(runs, at, box)
        and piece.offset
          == width_before(runs, piece.id, box) + piece.bounds.left - runs[box].bounds.left
    }
  }
}

spec fn ends_right(piece: Piece, runs: [Node], at: Int) -> Bool {
  piece.is_last == is_end(runs, at, piece.id)
    and piece.whole_width == width_before(runs, piece.id, runs.size)
}

spec fn are_linked(pieces: [Piece], runs: [Node]) -> Bool {
  are_pieces_of(pieces, runs) and every at, piece in pieces {
    starts_right(piece, runs, at) and ends_right(piece, runs, at)
  }
}

spec fn has_both_ends(pieces: [Piece], id: Int) -> Bool {
  pieces.count(piece => piece.id == id and piece.is_first) == 1
    and pieces.count(piece => piece.id == id and piece.is_last) == 1
}

// Whether two pieces of a run, if they share a stretch of a line, put it equally far along the run.
spec fn agree_where_they_overlap(a: Piece, b: Piece) -> Bool {
  if a.id == b.id and a.line == b.line and b.bounds.left < a.bounds.right {
    a.offset - a.bounds.left == b.offset - b.bounds.left
  }
}

// Whether each run has the side padding that it was given if its piece has that end, and else none.
spec fn is_padded_at_its_ends(placed: [PlacedLine], lines: [Line], pieces: [Piece]) -> Bool {
  placed.size == lines.size and every index, line in placed {
    every at, run in line.runs {
      number = runs_in(lines[..index]) + at
      pieces.get(number) is some(piece)
        and all_entries(lines).get(number) is some(given)
        and run.content.left - run.bounds.left
          == (if piece.is_first { given.padding.left } else { 0 })
        and run.bounds.right - run.content.right
          == (if piece.is_last { given.padding.right } else { 0 })
    }
  }
}
