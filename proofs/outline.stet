// What follows from the way that `outline` sets runs from left to right.

part of baselines

proof fn outline_is_orderly(runs: [Run], sides: [Sides], parent: Int, start: Int, x: Int) {
  decreases run_count(runs)
  require parent < start

  spec entries = outline(runs, sides, parent, start, x)

  claim every entry in entries {
    x <= entry.left <= entry.right <= x + total_width(runs, sides, start)
  }

  claim every entry in entries {
    entry.left + entry.sides.left + entry.sides.right <= entry.right
  }

  claim every at, entry in entries {
    box = entry.parent - start
    entry.parent == parent
      or (0 <= box < at and entries[box].left <= entry.left and entry.right <= entries[box].right)
  }

  claim every at, entry in entries {
    every earlier in 0..at {
      if entries[earlier].parent == entry.parent { entries[earlier].right <= entry.left }
    }
  }

  if runs.first() is some(first) {
    inner_x = x + sides_at(sides, start).left
    inside = if first.content is :box(children) {
      outline(children, sides, start, start + 1, inner_x)
    } else {
      []
    }

    if first.content is :box(children) {
      outline_is_orderly(children, sides, start, start + 1, inner_x)
    }

    outline_is_orderly(
      runs[1..],
      sides,
      parent,
      start + 1 + inside.size,
      entry_at(first, sides, parent, start, x).right,
    )
  }
}

proof fn outline_keeps_contents_together(
  runs: [Run],
  sides: [Sides],
  parent: Int,
  start: Int,
  x: Int,
) {
  decreases run_count(runs)
  require parent < start

  spec entries = outline(runs, sides, parent, start, x)

  claim every at, entry in entries { entry.parent == parent or start <= entry.parent < start + at }
  claim every at, entry in entries {
    every between in 0..at {
      if entry.parent < start + between { entries[between].parent >= entry.parent }
    }
  }

  if runs.first() is some(first) {
    inner_x = x + sides_at(sides, start).left
    if first.content is :box(children) {
      outline_keeps_contents_together(children, sides, start, start + 1, inner_x)
    }

    inside = if first.content is :box(children) { run_count(children) } else { 0 }
    right = entry_at(first, sides, parent, start, x).right
    outline_keeps_contents_together(runs[1..], sides, parent, start + 1 + inside, right)
  }
}

proof fn outline_reads_its_own_sides(
  runs: [Run],
  a: [Sides],
  b: [Sides],
  parent: Int,
  start: Int,
  x: Int,
) {
  decreases run_count(runs)
  require every at in start..start + run_count(runs) { sides_at(a, at) == sides_at(b, at) }
  claim total_width(runs, a, start) == total_width(runs, b, start)
  claim outline(runs, a, parent, start, x) == outline(runs, b, parent, start, x)

  if runs.first() is some(first) {
    entry = entry_at(first, a, parent, start, x)
    if first.content is :box(children) {
      outline_reads_its_own_sides(children, a, b, start, start + 1, x + entry.sides.left)
    }

    inside = if first.content is :box(children) { run_count(children) } else { 0 }
    outline_reads_its_own_sides(runs[1..], a, b, parent, start + 1 + inside, entry.right)
  }
}
