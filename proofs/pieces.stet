// The facts about nested runs from which the claims of `pieces` are proved.

part of baselines

// Whether each box comes before its contents, which follow it with no other run among them.
spec fn is_nested(runs: [Node]) -> Bool {
  every at, run in runs {
    -1 <= run.parent < at
      and every between in run.parent + 1..at { runs[between].parent >= run.parent }
  }
}

spec fn end_of(run: Node) -> Int { run.along + width_of(run.bounds) }

// Whether each run is between the sides of its box, and after the earlier runs in that box.
spec fn is_orderly(runs: [Node]) -> Bool {
  every at, run in runs {
    0 <= run.along <= end_of(run)
      and (if 0 <= run.parent < at { is_between_sides(run, runs[run.parent]) })
      and every earlier in 0..at {
        if runs[earlier].parent == run.parent { end_of(runs[earlier]) <= run.along }
      }
  }
}

spec fn is_between_sides(run: Node, box: Node) -> Bool {
  run.line == box.line
    and box.bounds.left <= run.bounds.left
    and run.bounds.right <= box.bounds.right
    and run.along - run.bounds.left == box.along - box.bounds.left
}

// Whether the runs of a line are all moved equally far, when the lines are set end to end.
spec fn are_end_to_end(runs: [Node]) -> Bool {
  every a in runs {
    every b in runs {
      if a.line == b.line { a.along - a.bounds.left == b.along - b.bounds.left }
    }
  }
}

proof fn nodes_are_orderly(lines: [PlacedLine]) {
  decreases lines.size
  require every line in lines {
    holds_its_runs(line)
      and never_collide(line.runs)
      and keeps_contents_together(line.runs)
      and has_possible_width(line)
  }

  spec runs = nodes_in(lines)
  spec length = lines.sum(line => width_of(line.bounds))

  claim 0 <= length <= runs.size * widest_run
  claim every run in runs { run.line < lines.size and end_of(run) <= length }
  claim is_nested(runs)
  claim is_orderly(runs)
  claim are_end_to_end(runs)

  if not lines.is_empty() { nodes_are_orderly(lines[..lines.size - 1]) }
}

proof fn within_is_transitive(runs: [Node], at: Int, box: Int, outer: Int) {
  decreases max(at, 0)
  require is_within(runs, at, box), is_within(runs, box, outer)
  claim is_within(runs, at, outer)

  if runs[at].parent != box { within_is_transitive(runs, runs[at].parent, box, outer) }
}

// What's between a box and a run that's inside it is inside it too.
proof fn between_is_within(runs: [Node], at: Int, box: Int, between: Int) {
  decreases max(at + between, 0)
  require is_nested(runs), is_within(runs, at, box), box < between <= at
  claim is_within(runs, between, box)

  if between <= runs[at].parent {
    between_is_within(runs, runs[at].parent, box, between)
  } else if between < at and runs[between].parent != box {
    between_is_within(runs, at, box, runs[between].parent)
  }
}

proof fn within_is_between_sides(runs: [Node], at: Int, box: Int) {
  decreases max(at, 0)
  require is_orderly(runs), is_within(runs, at, box)
  claim is_between_sides(runs[at], runs[box])

  if runs[at].parent != box { within_is_between_sides(runs, runs[at].parent, box) }
}

// A run begins after the end of each earlier one that it isn't inside.
proof fn outside_is_after(runs: [Node], at: Int, earlier: Int) {
  decreases max(at + earlier, 0)
  require is_nested(runs), is_orderly(runs), 0 <= earlier < at < runs.size
  require not is_within(runs, at, earlier)
  claim end_of(runs[earlier]) <= runs[at].along

  if runs[at].parent > earlier {
    outside_is_after(runs, runs[at].parent, earlier)
  } else if runs[earlier].parent != runs[at].parent {
    outside_is_after(runs, at, runs[earlier].parent)
  }
}

// Returns the index of the first run from `start` on that has this one's id, and is it or around
// it.
spec fn part_from(runs: [Node], at: Int, start: Int) -> Int {
  decreases max(at - start, 0)

  if start >= at { return at }
  if is_within(runs, at, start) and runs[start].id == runs[at].id { return start }
  part_from(runs, at, start + 1)
}

// Each run is a part, or is inside the latest part with its id.
proof fn has_its_part(runs: [Node], at: Int) {
  require is_nested(runs), 0 <= at < runs.size

  spec part = part_from(runs, at, 0)
  spec id = runs[at].id

  claim 0 <= part <= at and (part == at or is_within(runs, at, part))
  claim is_part(runs, part, id)
  claim not has_part(runs, id, part + 1, at + 1)

  prove every box in 0..part {
    if part < at and is_within(runs, part, box) { is_within(runs, at, box) }
  } by {
    within_is_transitive(runs, at, part, box)
  }

  prove every between in part + 1..at + 1 { is_within(runs, between, part) } by {
    between_is_within(runs, at, part, between)
  }
}

// A part's offset is no more than the length of the paragraph before it.
proof fn parts_fit_before(runs: [Node], id: Int, end: Int, part: Int) {
  decreases max(end, 0)
  require is_nested(runs), is_orderly(runs), is_part(runs, part, id), 0 <= end <= part
  claim width_before(runs, id, end) <= runs[part].along

  if is_part(runs, end - 1, id) {
    outside_is_after(runs, part, end - 1)
    parts_fit_before(runs, id, end - 1, end - 1)
  } else if end > 0 {
    parts_fit_before(runs, id, end - 1, part)
  }
}

proof fn width_grows(runs: [Node], id: Int, start: Int, end: Int) {
  decreases max(end, 0)
  require is_orderly(runs), 0 <= start <= end
  claim width_before(runs, id, start) <= width_before(runs, id, end)

  if start < end { width_grows(runs, id, start, end - 1) }
}

proof fn no_part_adds_no_width(runs: [Node], id: Int, end: Int) {
  decreases max(end, 0)
  require not has_part(runs, id, 0, end)
  claim width_before(runs, id, end) == 0

  if end > 0 { no_part_adds_no_width(runs, id, end - 1) }
}

spec fn is_node_of(node: Node, run: PlacedRun, line: Int) -> Bool {
  node.id == run.id
    and node.line == line
    and node.bounds == run.bounds
    and node.baseline == run.baseline
}

// A line's runs come right after those of the lines before it.
proof fn line_has_its_nodes(lines: [PlacedLine], index: Int) {
  decreases lines.size
  require 0 <= index < lines.size

  spec start = nodes_in(lines[..index]).size

  claim start + lines[index].runs.size <= nodes_in(lines).size
  claim every at, run in lines[index].runs {
    is_node_of(nodes_in(lines)[start + at], run, index)
      and is_next(nodes_in(lines), start + at, run.id, at, run.parent)
  }

  if index < lines.size - 1 { line_has_its_nodes(lines[..lines.size - 1], index) }
}

// Whether the first runs' pieces are right for a paragraph that stops after them, apart from the
// whole widths of those that aren't ends.
spec fn are_linked_so_far(pieces: [Piece], runs: [Node]) -> Bool {
  pieces.size <= runs.size
    and are_pieces_of(pieces, runs[..pieces.size])
    and every at, piece in pieces {
      starts_right(piece, runs, at)
        and piece.is_last == is_end_so_far(runs, at, piece.id, pieces.size)
        and if piece.is_last {
          piece.whole_width == width_before(runs, piece.id, pieces.size)
        }
    }
}
