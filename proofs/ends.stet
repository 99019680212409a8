// Shows that a paragraph's runs have the same starts and ends before and after they're placed.

part of baselines

spec fn are_same_runs(a: [Entry], b: [Entry]) -> Bool {
  a.size == b.size
    and every at, entry in a { entry.id == b[at].id and entry.parent == b[at].parent }
}

proof fn sides_only_move_runs(
  runs: [Run],
  sides: [Sides],
  parent: Int,
  start: Int,
  x: Int,
  bare_x: Int,
) {
  decreases run_count(runs)

  spec entries = outline(runs, sides, parent, start, x)

  claim are_same_runs(entries, outline(runs, [], parent, start, bare_x))
  claim every at, entry in entries { entry.sides == sides_at(sides, start + at) }

  if runs.first() is some(first) {
    entry = entry_at(first, sides, parent, start, x)
    if first.content is :box(children) {
      sides_only_move_runs(children, sides, start, start + 1, x + entry.sides.left, bare_x)
    }

    inside = if first.content is :box(children) { run_count(children) } else { 0 }
    bare = entry_at(first, [], parent, start, bare_x)
    sides_only_move_runs(runs[1..], sides, parent, start + 1 + inside, entry.right, bare.right)
  }
}

spec fn nest_alike(a: [Node], b: [Node]) -> Bool {
  a.size == b.size and every at, run in a { run.id == b[at].id and run.parent == b[at].parent }
}

proof fn ends_are_alike(a: [Node], b: [Node], at: Int, id: Int) {
  require nest_alike(a, b)
  claim is_start(a, at, id) == is_start(b, at, id) and is_end(a, at, id) == is_end(b, at, id)

  prove every part in 0..a.size { is_part(a, part, id) == is_part(b, part, id) }
}

spec fn are_aligned(placed: [PlacedLine], lines: [Line], font: Metrics) -> Bool {
  placed.size == lines.size
    and every at, line in placed { is_aligned(line, entries_on(lines, at), font) }
}

proof fn placing_keeps_the_nesting(placed: [PlacedLine], lines: [Line], font: Metrics, end: Int) {
  decreases max(end, 0)
  require are_aligned(placed, lines, font), 0 <= end <= lines.size
  claim nest_alike(nodes_in(placed[..end]), all_entries(lines[..end]).map(unplaced))

  if end > 0 {
    last = lines[end - 1]
    placing_keeps_the_nesting(placed, lines, font, end - 1)
    sides_only_move_runs(last.runs, sides_on(lines, end - 1), -1, 0, last.left, last.left)
  }
}

proof fn run_has_its_sides(
  placed: [PlacedLine],
  lines: [Line],
  font: Metrics,
  index: Int,
  at: Int,
) {
  require are_aligned(placed, lines, font),
    0 <= index < lines.size,
    0 <= at < placed[index].runs.size

  spec number = runs_in(lines[..index]) + at
  spec run = placed[index].runs[at]
  spec sides = sides_by_rule(all_entries(lines), number)

  claim 0 <= number < runs_in(lines)
  claim run.content.left - run.bounds.left == sides.left
  claim run.bounds.right - run.content.right == sides.right

  line = lines[index]
  prove runs_in(lines[..index]) + run_count(line.runs) <= runs_in(lines)
  sides_only_move_runs(line.runs, sides_on(lines, index), -1, 0, line.left, line.left)
}

proof fn ends_are_padded(placed: [PlacedLine], lines: [Line], font: Metrics, pieces: [Piece]) {
  require are_aligned(placed, lines, font), are_linked(pieces, nodes_in(placed))
  claim is_padded_at_its_ends(placed, lines, pieces)

  spec given = all_entries(lines).map(unplaced)
  placing_keeps_the_nesting(placed, lines, font, lines.size)
  prove every at, piece in pieces {
    piece.is_first == is_start(given, at, given[at].id)
      and piece.is_last == is_end(given, at, given[at].id)
  } by {
    ends_are_alike(nodes_in(placed), given, at, piece.id)
  }

  prove every index, line in placed {
    every at, run in line.runs {
      number = runs_in(lines[..index]) + at
      sides = sides_by_rule(all_entries(lines), number)
      0 <= number < pieces.size
        and run.content.left - run.bounds.left == sides.left
        and run.bounds.right - run.content.right == sides.right
    }
  } by {
    run_has_its_sides(placed, lines, font, index, at)
  }
}
