// The facts from which `side_padding` is proved to follow the rule for starts and ends.

part of baselines

spec fn are_sides_of(sides: [Sides], entries: [Entry]) -> Bool {
  (sides.is_empty() or sides.size == entries.size)
    and every at in 0..entries.size { sides_at(sides, at) == sides_by_rule(entries, at) }
}

proof fn line_gets_its_sides(lines: [Line], index: Int, sides: [Sides], next: [Sides]) {
  require 0 <= index < lines.size, are_sides_of(sides, all_entries(lines))
  require 0 <= runs_in(lines[..index]) <= runs_in(lines) - run_count(lines[index].runs)
  require next == if sides.is_empty() { [] } else { sides[runs_in(lines[..index])..] }

  spec line = lines[index]

  claim entries_in(line, next) == entries_on(lines, index)
  claim total_width(line.runs, next, 0) == total_width(line.runs, sides_on(lines, index), 0)

  outline_reads_its_own_sides(line.runs, next, sides_on(lines, index), -1, 0, line.left)
}

// Adds up the side padding that some runs are given, at any depth, whether or not it applies.
spec fn side_padding_in(runs: [Run]) -> Int {
  decreases run_count(runs)
  claim result >= 0

  first = runs.first() else return 0
  inside = if first.content is :box(children) { side_padding_in(children) } else { 0 }
  first.padding.left + first.padding.right + inside + side_padding_in(runs[1..])
}

spec fn ask_for_no_sides(entries: [Entry]) -> Bool {
  every entry in entries { entry.padding.left == 0 and entry.padding.right == 0 }
}

proof fn no_run_asks(runs: [Run], parent: Int, start: Int, x: Int) {
  decreases run_count(runs)
  require side_padding_in(runs) == 0
  claim ask_for_no_sides(outline(runs, [], parent, start, x))

  if runs.first() is some(first) {
    if first.content is :box(children) { no_run_asks(children, start, start + 1, x) }
    inside = if first.content is :box(children) { run_count(children) } else { 0 }
    no_run_asks(runs[1..], parent, start + 1 + inside, entry_at(first, [], parent, start, x).right)
  }
}

proof fn no_entry_asks(lines: [Line]) {
  decreases lines.size
  require every line in lines { side_padding_in(line.runs) == 0 }
  claim ask_for_no_sides(all_entries(lines))

  if lines.last() is some(last) {
    no_entry_asks(lines[..lines.size - 1])
    no_run_asks(last.runs, -1, 0, last.left)
  }
}

proof fn entries_are_nested(lines: [Line]) {
  decreases lines.size
  claim is_nested(all_entries(lines).map(unplaced))

  if lines.last() is some(last) {
    entries_are_nested(lines[..lines.size - 1])
    outline_keeps_contents_together(last.runs, [], -1, 0, last.left)
  }
}

// A line's runs come right after those of the lines before it.
proof fn line_has_its_entries(lines: [Line], index: Int) {
  decreases lines.size
  require 0 <= index < lines.size

  spec start = runs_in(lines[..index])

  claim 0 <= start and start + run_count(lines[index].runs) <= runs_in(lines)
  claim every at, entry in entries_in(lines[index], []) {
    all_entries(lines)[start + at] == renumbered(entry, start)
  }

  if index < lines.size - 1 { line_has_its_entries(lines[..lines.size - 1], index) }
}

// Whether the first runs are padded as they would be if the paragraph stopped after them.
spec fn are_sides_so_far(sides: [Sides], entries: [Entry]) -> Bool {
  nodes = entries.map(unplaced)
  sides.size <= entries.size and every at, own in sides {
    Entry { id, padding, .. } = entries[at]
    own.left == (if is_start(nodes, at, id) { padding.left } else { 0 })
      and own.right == (if is_end_so_far(nodes, at, id, sides.size) { padding.right } else { 0 })
  }
}
