// Turns a line's nested runs into a list, and places them from left to right.

part of baselines

// A run without its contents. `parent` is the index of the box that it's directly inside.
data Item { id: Int, metrics: Metrics, align: Align, parent: Size?, left: Int, right: Int }

// A line's items, with each box before its contents, and the x at which they end.
data Row { items: List<Item>, right: Int }

// The runs that remain in a box, or in the line itself if `box` is none.
data Level { box: Size?, rest: [Run] }

// This keeps a stack of its own in place of recursing, so that boxes can nest to any depth.
fn flatten(line: Line) -> Row {
  claim terminates
  claim result.items.map(entry_of) == outline(line.runs, -1, 0)
  claim line.left <= result.right
  claim every item in result.items { line.left <= item.left <= item.right <= result.right }

  var items = List<Item>(), x: Int = line.left
  var levels: List<Level> = [Level { box: none, rest: line.runs }]
  while levels.pop() is some(level) {
    decreases levels.sum(each => 1 + 2 * run_count(each.rest))
    invariant items.map(entry_of) + remaining(levels, items.size) == outline(line.runs, -1, 0)
    invariant line.left <= x and every item in items { line.left <= item.left <= item.right <= x }

    if level.rest.is_empty() {
      if level.box is some(box) { items[box].right = x }
      continue
    }

    run = level.rest[0]
    left = x
    levels.push(Level { box: level.box, rest: level.rest[1..] })
    match run.content {
      :leaf(width) => x += width
      :box(runs) => levels.push(Level { box: items.size, rest: runs })
    }

    items.push(Item {
      id: run.id,
      metrics: run.metrics,
      align: run.align,
      parent: level.box,
      left,
      right: x,
    })
  }

  Row { items, right: x }
}

// What the vertical rules need to know about a run. `parent` is -1 if it isn't in a box.
spec data Entry { id: Int, metrics: Metrics, align: Align, parent: Int }

spec fn entry_of(item: Item) -> Entry {
  Entry { id: item.id, metrics: item.metrics, align: item.align, parent: item.parent else -1 }
}

spec fn run_count(runs: [Run]) -> Int {
  claim result >= 0

  first = runs.first() else return 0
  inside = if first.content is :box(children) { run_count(children) } else { 0 }
  1 + inside + run_count(runs[1..])
}

// Lists some runs and all that's inside them, as they would be if the first had the index `start`.
spec fn outline(runs: [Run], parent: Int, start: Int) -> [Entry] {
  decreases run_count(runs)

  first = runs.first() else return []
  entry = Entry { id: first.id, metrics: first.metrics, align: first.align, parent }
  inside = if first.content is :box(children) { outline(children, start, start + 1) } else { [] }
  [entry] + inside + outline(runs[1..], parent, start + 1 + inside.size)
}

spec fn remaining(levels: [Level], start: Int) -> [Entry] {
  level = levels.last() else return []
  next = outline(level.rest, level.box else -1, start)
  next + remaining(levels[..levels.size - 1], start + next.size)
}
