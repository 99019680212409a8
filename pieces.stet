// Links the parts of runs that cross lines, for drawing their backgrounds, borders and underlines.

part of baselines

pub data Piece {
  id: Int,
  line: Size,
  // This has the run's own reach, whatever is inside it.
  bounds: Rect,
  baseline: Int,
  // Whether the run really starts or ends here. A border or a rounded corner goes only on those
  // sides.
  is_first: Bool,
  is_last: Bool,
  // The width of the run's earlier pieces, and of all of them, so that a gradient or a dashed line
  // can carry on across a break.
  offset: Int,
  whole_width: Int,
}

// Returns a piece for each placed run, in the order to paint them, with a box before its contents.
// Runs that share an id are taken to be parts of one run.
pub fn Layout.pieces(self) -> List<Piece> {
  claim never panics except [too_large]
  claim if @lines.sum(line => line.runs.size) <= safe_count { too_large never called }
  claim result.size == @lines.sum(line => line.runs.size)
  claim result.map(part_of) == parts_in(@lines)
  claim every at, piece in result {
    starts_right(piece, result, at) and ends_right(piece, result, at)
  }

  // Whichever runs count as parts, no border is lost or doubled, no gradient runs out, and no
  // stretch of a line has two places in one run.
  claim every piece in result { has_both_ends(result, piece.id) }
  claim every piece in result {
    0 <= piece.offset and piece.offset + width_of_rect(piece.bounds) <= piece.whole_width
  }

  claim every at, piece in result {
    every earlier in 0..at { agree_where_they_overlap(result[earlier], piece) }
  }

  var pieces = List<Piece>()
  for line_index, line in @lines {
    invariant if has_safe_pieces(@lines) {
      every piece in pieces { has_safe_width(piece.bounds) }
    }

    for at, run in line.runs {
      invariant pieces.map(part_of)
        == parts_in(@lines[..line_index]) + parts_on(line_index, line.runs[..at])

      pieces.push(run.as_whole_piece(line_index))
    }
  }

  link_parts(edit pieces)
  pieces
}

fn PlacedRun.as_whole_piece(self, line: Size) -> Piece {
  Piece {
    id: @id,
    line,
    bounds: @bounds,
    baseline: @baseline,
    is_first: true,
    is_last: true,
    offset: 0,
    whole_width: @bounds.width(),
  }
}

fn link_parts(edit pieces: [Piece]) {
  spec parts = old pieces
  spec is_safe = parts.size <= safe_count and every part in parts { has_safe_width(part.bounds) }

  claim if is_safe { too_large never called }
  claim every at, piece in pieces {
    is_same_part(piece, parts[at])
      and starts_right(piece, parts, at)
      and ends_right(piece, parts, at)
  }

  var widths = Map<Int, Int>()
  for at, edit piece in pieces {
    invariant every i, each in pieces { is_same_part(each, parts[i]) }
    invariant every i in 0..at { starts_right(pieces[i], parts, i) }
    invariant every id: Int { widths.has(id) == has_id(parts, id, 0, at) }
    invariant every id: Int { (widths.get(id) else 0) == width_of(parts[..at], id) }
    invariant if is_safe {
      every id: Int { 0 <= (widths.get(id) else 0) <= at * safe_width }
    }

    earlier = widths.get(piece.id)
    piece.is_first = earlier is none
    piece.offset = earlier else 0
    widths[piece.id] = piece.offset.checked_add(piece.bounds.width()) else too_large()
  }

  var seen = Set<Int>()
  for at, edit piece in reverse pieces {
    invariant every i, each in pieces {
      is_same_part(each, parts[i]) and starts_right(each, parts, i)
    }

    invariant every i in at..pieces.size { ends_right(pieces[i], parts, i) }
    invariant every id: Int { seen.has(id) == has_id(parts, id, at, parts.size) }

    piece.is_last = seen.add(piece.id)
    piece.whole_width = widths[piece.id]
  }
}

// What a piece takes from its run.
spec data Part { id: Int, line: Int, bounds: Rect, baseline: Int }

spec fn part_of(piece: Piece) -> Part {
  Part { id: piece.id, line: piece.line, bounds: piece.bounds, baseline: piece.baseline }
}

spec fn parts_on(line: Int, runs: [PlacedRun]) -> [Part] {
  runs.map(run => Part { id: run.id, line, bounds: run.bounds, baseline: run.baseline })
}

// Lists every run of some lines, in order, with the index of its line.
spec fn parts_in(lines: [PlacedLine]) -> [Part] {
  last = lines.last() else return []
  parts_in(lines[..lines.size - 1]) + parts_on(lines.size - 1, last.runs)
}

spec fn is_same_part(a: Piece, b: Piece) -> Bool { part_of(a) == part_of(b) }

spec fn has_id(parts: [Piece], id: Int, start: Int, end: Int) -> Bool {
  any at, part in parts { start <= at < end and part.id == id }
}

spec fn width_of(parts: [Piece], id: Int) -> Int {
  parts.sum(part => if part.id == id { part.bounds.right - part.bounds.left } else { 0 })
}

spec fn starts_right(piece: Piece, parts: [Piece], at: Int) -> Bool {
  0 <= at <= parts.size
    and piece.is_first == not has_id(parts, piece.id, 0, at)
    and piece.offset == width_of(parts[..at], piece.id)
}

spec fn ends_right(piece: Piece, parts: [Piece], at: Int) -> Bool {
  piece.is_last == not has_id(parts, piece.id, at + 1, parts.size)
    and piece.whole_width == width_of(parts, piece.id)
}

spec fn width_of_rect(bounds: Rect) -> Int { bounds.right - bounds.left }

spec fn has_both_ends(pieces: [Piece], id: Int) -> Bool {
  pieces.count(piece => piece.id == id and piece.is_first) == 1
    and pieces.count(piece => piece.id == id and piece.is_last) == 1
}

// Whether two pieces of a run, if they share a stretch of a line, put it equally far along the run.
spec fn agree_where_they_overlap(a: Piece, b: Piece) -> Bool {
  if a.id == b.id and a.line == b.line and b.bounds.left < a.bounds.right {
    a.offset - a.bounds.left == b.offset - b.bounds.left
  }
}
