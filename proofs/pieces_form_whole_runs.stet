// Pieces that are linked by the rules make up whole runs. Each id has one start and one end, each
// piece lies within its run's width, and pieces that overlap agree on how far along it they are.

part of baselines

proof fn has_one_part(runs: [Node], at: Int, part: Int) {
  require is_nested(runs), 0 <= at < runs.size, is_part(runs, part, runs[at].id)
  require part == at or is_within(runs, at, part)
  claim part == part_from(runs, at, 0)

  has_its_part(runs, at)
}

proof fn is_offset_from_its_part(pieces: [Piece], runs: [Node], at: Int) {
  require is_nested(runs), are_linked(pieces, runs), 0 <= at < runs.size

  spec part = part_from(runs, at, 0)

  claim 0 <= part <= at
  claim pieces[at].offset
    == width_before(runs, runs[at].id, part) + runs[at].bounds.left - runs[part].bounds.left

  has_its_part(runs, at)
  prove every box in 0..=at {
    if is_part(runs, box, runs[at].id) and (box == at or is_within(runs, at, box)) { box == part }
  }
}

proof fn is_within_its_run(pieces: [Piece], runs: [Node], at: Int) {
  require is_nested(runs), is_orderly(runs), are_linked(pieces, runs), 0 <= at < runs.size
  claim 0 <= pieces[at].offset
  claim pieces[at].offset + width_of(pieces[at].bounds) <= pieces[at].whole_width

  spec part = part_from(runs, at, 0)
  has_its_part(runs, at)
  is_offset_from_its_part(pieces, runs, at)
  if part < at { within_is_between_sides(runs, at, part) }
  width_grows(runs, runs[at].id, part + 1, runs.size)
}

// If two runs with one id overlap, the later one is inside the other, so they have the same part.
proof fn overlaps_agree(pieces: [Piece], runs: [Node], at: Int, earlier: Int) {
  require is_nested(runs), is_orderly(runs), are_end_to_end(runs), are_linked(pieces, runs)
  require 0 <= earlier < at < runs.size
  claim agree_where_they_overlap(pieces[earlier], pieces[at])

  if not is_within(runs, at, earlier) {
    outside_is_after(runs, at, earlier)
  } else if runs[earlier].id == runs[at].id {
    spec part = part_from(runs, earlier, 0)
    has_its_part(runs, earlier)
    if part < earlier { within_is_transitive(runs, at, earlier, part) }
    has_one_part(runs, at, part)
    is_offset_from_its_part(pieces, runs, at)
  }
}

proof fn counts_starts(pieces: [Piece], runs: [Node], id: Int, end: Int) {
  decreases max(end, 0)
  require are_linked(pieces, runs), 0 <= end <= runs.size
  claim pieces[..end].count(piece => piece.id == id and piece.is_first)
    == Int(has_part(runs, id, 0, end))

  if end > 0 { counts_starts(pieces, runs, id, end - 1) }
}

proof fn counts_ends(pieces: [Piece], runs: [Node], id: Int, start: Int) {
  decreases max(runs.size - start, 0)
  require are_linked(pieces, runs), 0 <= start <= runs.size
  claim pieces[start..].count(piece => piece.id == id and piece.is_last)
    == Int(has_part(runs, id, start, runs.size))

  if start < runs.size { counts_ends(pieces, runs, id, start + 1) }
}

proof fn has_one_of_each_end(pieces: [Piece], runs: [Node], at: Int) {
  require is_nested(runs), are_linked(pieces, runs), 0 <= at < runs.size
  claim has_both_ends(pieces, pieces[at].id)

  counts_starts(pieces, runs, runs[at].id, runs.size)
  counts_ends(pieces, runs, runs[at].id, 0)
}
