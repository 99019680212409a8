// How the package's claims read its input: as a list of each line's runs, set from left to right.
// This calls none of the code that it checks.

part of baselines

// A run without its contents. `parent` is the index of its box, or -1 if it isn't in one.
// `padding` is what it was given, and `sides` is what applies of that.
spec data Entry {
  id: Int,
  metrics: Metrics,
  align: Align,
  padding: Padding,
  parent: Int,
  sides: Sides,
  left: Int,
  right: Int,
}

spec fn run_count(runs: [Run]) -> Int {
  claim result >= 0

  first = runs.first() else return 0
  inside = if first.content is :box(children) { run_count(children) } else { 0 }
  1 + inside + run_count(runs[1..])
}

// A run that's past the end of `sides` has no padding there, so with an empty list none has any.
spec fn sides_at(sides: [Sides], at: Int) -> Sides { sides.get(at) else Sides {} }

// A leaf has its own width, and a box is as wide as its contents. Each adds its sides, which for
// the first run are at the index `start`.
spec fn total_width(runs: [Run], sides: [Sides], start: Int) -> Int {
  decreases run_count(runs)
  claim 0 <= result <= run_count(runs) * widest_run

  first = runs.first() else return 0
  own = sides_at(sides, start)
  (width, inside) = match first.content {
    :leaf(given) => (Int(given), 0)
    :box(children) => (total_width(children, sides, start + 1), run_count(children))
  }

  own.left + width + own.right + total_width(runs[1..], sides, start + 1 + inside)
}

spec fn entry_at(run: Run, sides: [Sides], parent: Int, at: Int, left: Int) -> Entry {
  own = sides_at(sides, at)
  width = match run.content {
    :leaf(given) => given
    :box(children) => total_width(children, sides, at + 1)
  }

  Entry {
    id: run.id,
    metrics: run.metrics,
    align: run.align,
    padding: run.padding,
    parent,
    sides: own,
    left,
    right: left + own.left + width + own.right,
  }
}

// Lists some runs and all that's inside them, as they would be if the first had the index `start`
// and began at x. A box's contents begin after its left padding, and each run where the one before
// it ends.
spec fn outline(runs: [Run], sides: [Sides], parent: Int, start: Int, x: Int) -> [Entry] {
  decreases run_count(runs)
  claim result.size == run_count(runs)

  first = runs.first() else return []
  entry = entry_at(first, sides, parent, start, x)
  inside = if first.content is :box(children) {
    outline(children, sides, start, start + 1, x + entry.sides.left)
  } else {
    []
  }

  [entry] + inside + outline(runs[1..], sides, parent, start + 1 + inside.size, entry.right)
}

spec fn entries_in(line: Line, sides: [Sides]) -> [Entry] {
  outline(line.runs, sides, -1, 0, line.left)
}

spec fn runs_in(lines: [Line]) -> Int { lines.sum(line => run_count(line.runs)) }

// Lists a whole paragraph's runs, before they're padded. Each `parent` is an index into this list.
spec fn all_entries(lines: [Line]) -> [Entry] {
  claim result.size == runs_in(lines)

  last = lines.last() else return []
  earlier = all_entries(lines[..lines.size - 1])
  earlier + entries_in(last, []).map(entry => renumbered(entry, earlier.size))
}

spec fn renumbered(entry: Entry, start: Int) -> Entry {
  Entry { ..entry, parent: if entry.parent >= 0 { start + entry.parent } else { -1 } }
}

// Starts and ends go by ids and parents alone, so a run needs no place to be one.
spec fn unplaced(entry: Entry) -> Node {
  bounds = Rect { left: 0, top: 0, right: 0, bottom: 0 }
  Node { id: entry.id, parent: entry.parent, line: 0, bounds, baseline: 0, along: 0 }
}

// Left padding applies to an id's start, and right padding to its end.
spec fn sides_by_rule(entries: [Entry], at: Int) -> Sides {
  entry = entries.get(at) else return Sides {}
  Sides {
    left: if is_start(entries.map(unplaced), at, entry.id) { entry.padding.left } else { 0 },
    right: if is_end(entries.map(unplaced), at, entry.id) { entry.padding.right } else { 0 },
  }
}

// Returns the sides of the runs on one line of a paragraph.
spec fn sides_on(lines: [Line], index: Int) -> [Sides] {
  opaque

  line = lines.get(index) else return []
  start = runs_in(lines[..index])
  range_list(0, run_count(line.runs)).map(at => sides_by_rule(all_entries(lines), start + at))
}

spec fn entries_on(lines: [Line], index: Int) -> [Entry] {
  line = lines.get(index) else return []
  entries_in(line, sides_on(lines, index))
}
