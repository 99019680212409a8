// How the package's claims read its input: as a list of each line's runs, set from left to right.
// This calls none of the code that it checks.

part of baselines

// A run without its contents. `parent` is the index of its box, or -1 if it isn't in one.
spec data Entry {
  id: Int,
  metrics: Metrics,
  align: Align,
  padding: Padding,
  parent: Int,
  left: Int,
  right: Int,
}

spec fn run_count(runs: [Run]) -> Int {
  claim result >= 0

  first = runs.first() else return 0
  inside = if first.content is :box(children) { run_count(children) } else { 0 }
  1 + inside + run_count(runs[1..])
}

// A leaf has its own width, and a box is as wide as its contents.
spec fn total_width(runs: [Run]) -> Int {
  decreases run_count(runs)
  claim 0 <= result <= run_count(runs) * (1 << 32)

  first = runs.first() else return 0
  own = match first.content {
    :leaf(width) => width
    :box(children) => total_width(children)
  }

  own + total_width(runs[1..])
}

spec fn entry_at(run: Run, parent: Int, left: Int) -> Entry {
  width = match run.content {
    :leaf(own) => own
    :box(children) => total_width(children)
  }

  Entry {
    id: run.id,
    metrics: run.metrics,
    align: run.align,
    padding: run.padding,
    parent,
    left,
    right: left + width,
  }
}

// Lists some runs and all that's inside them, as they would be if the first had the index `start`
// and began at x. A box's contents begin where it does, and each run where the one before it ends.
spec fn outline(runs: [Run], parent: Int, start: Int, x: Int) -> [Entry] {
  decreases run_count(runs)
  claim result.size == run_count(runs)

  first = runs.first() else return []
  entry = entry_at(first, parent, x)
  inside = if first.content is :box(children) { outline(children, start, start + 1, x) } else { [] }
  [entry] + inside + outline(runs[1..], parent, start + 1 + inside.size, entry.right)
}

spec fn entries_in(line: Line) -> [Entry] { outline(line.runs, -1, 0, line.left) }
