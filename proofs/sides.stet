// The facts from which `side_padding` is proved to follow the rule for starts and ends.

part of baselines

// Whether each entry is the number of runs before the line at its index.
spec fn are_line_starts(starts: [Size], lines: [Line]) -> Bool {
  starts.size <= lines.size + 1
    and every index, start in starts { start == runs_in(lines[..index]) }
}

spec fn are_sides_of(paragraph: ParagraphSides, lines: [Line]) -> Bool {
  entries = all_entries(lines)
  match paragraph {
    :unpadded => ask_for_no_sides(entries)
    :padded(all) => all.line_starts.size == lines.size + 1
      and are_line_starts(all.line_starts, lines)
      and all.sides.size == entries.size
      and every at, own in all.sides { own == sides_by_rule(entries, at) }
  }
}

spec fn has_line(all: SidesByLine, index: Int) -> Bool {
  0 <= index < all.line_starts.size - 1
    and all.line_starts[index] <= all.line_starts[index + 1] <= all.sides.size
}

// Whether there are sides for just this line's runs.
spec fn LineSides.are_for(self, line: Line) -> Bool {
  if self is :padded(sides) { sides.size == run_count(line.runs) }
}

// Returns the sides in the form that the claims' terms take.
spec fn LineSides.listed(self) -> [Sides] {
  if self is :padded(sides) { sides } else { [] }
}

proof fn line_gets_its_sides(lines: [Line], index: Int, sides: [Sides]) {
  require 0 <= index < lines.size

  spec line = lines[index]

  require every at in 0..run_count(line.runs) {
    sides_at(sides, at) == sides_by_rule(all_entries(lines), runs_in(lines[..index]) + at)
  }

  claim entries_in(line, sides) == entries_on(lines, index)
  claim total_width(line.runs, sides, 0) == total_width(line.runs, sides_on(lines, index), 0)

  outline_reads_its_own_sides(line.runs, sides, sides_on(lines, index), -1, 0, line.left)
}

// Adds up the side padding that some runs are given, at any depth, whether or not it applies.
spec fn side_padding_in(runs: [Run]) -> Int {
  decreases run_count(runs)
  claim result >= 0

  first = runs.first() else return 0
  inside = if first.content is :box(children) { side_padding_in(children) } else { 0 }
  first.padding.left + first.padding.right + inside + side_padding_in(runs[1..])
}

spec fn ask_for_no_sides(entries: [Entry]) -> Bool {
  every entry in entries { entry.padding.left == 0 and entry.padding.right == 0 }
}

proof fn no_run_asks(runs: [Run], parent: Int, start: Int, x: Int) {
  decreases run_count(runs)
  require side_padding_in(runs) == 0
  claim ask_for_no_sides(outline(runs, [], parent, start, x))

  if runs.first() is some(first) {
    if first.content is :box(children) { no_run_asks(children, start, start + 1, x) }
    inside = if first.content is :box(children) { run_count(children) } else { 0 }
    no_run_asks(runs[1..], parent, start + 1 + inside, entry_at(first, [], parent, start, x).right)
  }
}

proof fn no_entry_asks(lines: [Line]) {
  decreases lines.size
  require every line in lines { side_padding_in(line.runs) == 0 }
  claim ask_for_no_sides(all_entries(lines))

  if lines.last() is some(last) {
    no_entry_asks(lines[..lines.size - 1])
    no_run_asks(last.runs, -1, 0, last.left)
  }
}

proof fn entries_are_nested(lines: [Line]) {
  decreases lines.size
  claim is_nested(all_entries(lines).map(unplaced))

  if lines.last() is some(last) {
    entries_are_nested(lines[..lines.size - 1])
    outline_keeps_contents_together(last.runs, [], -1, 0, last.left)
  }
}

// A line's runs come right after those of the lines before it.
proof fn line_has_its_entries(lines: [Line], index: Int) {
  decreases lines.size
  require 0 <= index < lines.size

  spec start = runs_in(lines[..index])

  claim 0 <= start and start + run_count(lines[index].runs) <= runs_in(lines)
  claim every at, entry in entries_in(lines[index], []) {
    all_entries(lines)[start + at] == renumbered(entry, start)
  }

  if index < lines.size - 1 { line_has_its_entries(lines[..lines.size - 1], index) }
}

// Whether the first runs are padded as they would be if the paragraph stopped after them.
spec fn are_sides_so_far(sides: [Sides], entries: [Entry]) -> Bool {
  nodes = entries.map(unplaced)
  sides.size <= entries.size and every at, own in sides {
    Entry { id, padding, .. } = entries[at]
    own.left == (if is_start(nodes, at, id) { padding.left } else { 0 })
      and own.right == (if is_end_so_far(nodes, at, id, sides.size) { padding.right } else { 0 })
  }
}
