// What follows from the way that `outline` sets runs from left to right.

part of baselines

proof fn outline_is_orderly(runs: [Run], parent: Int, start: Int, x: Int) {
  decreases run_count(runs)
  require parent < start

  spec entries = outline(runs, parent, start, x)

  claim every entry in entries { x <= entry.left <= entry.right <= x + total_width(runs) }
  claim every at, entry in entries {
    box = entry.parent - start
    entry.parent == parent
      or (0 <= box < at and entries[box].left <= entry.left and entry.right <= entries[box].right)
  }

  claim every at, entry in entries {
    every earlier in 0..at {
      if entries[earlier].parent == entry.parent { entries[earlier].right <= entry.left }
    }
  }

  if runs.first() is some(first) {
    inside = if first.content is :box(children) {
      outline(children, start, start + 1, x)
    } else {
      []
    }

    if first.content is :box(children) { outline_is_orderly(children, start, start + 1, x) }
    outline_is_orderly(runs[1..], parent, start + 1 + inside.size, entry_at(first, parent, x).right)
  }
}

proof fn outline_keeps_contents_together(runs: [Run], parent: Int, start: Int, x: Int) {
  decreases run_count(runs)
  require parent < start

  spec entries = outline(runs, parent, start, x)

  claim every at, entry in entries { entry.parent == parent or start <= entry.parent < start + at }
  claim every at, entry in entries {
    every between in 0..at {
      if entry.parent < start + between { entries[between].parent >= entry.parent }
    }
  }

  if runs.first() is some(first) {
    if first.content is :box(children) {
      outline_keeps_contents_together(children, start, start + 1, x)
    }

    inside = if first.content is :box(children) { run_count(children) } else { 0 }
    right = entry_at(first, parent, x).right
    outline_keeps_contents_together(runs[1..], parent, start + 1 + inside, right)
  }
}
