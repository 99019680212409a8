// Turns a line's nested runs into a list, and places them from left to right.

part of baselines

// A run without its contents. `parent` is the index of the box that it's directly inside.
data Item { id: Int, metrics: Metrics, align: Align, parent: Size?, left: Int, right: Int }

// A line's items, with each box before its contents, and the x at which they end.
data Row { items: List<Item>, right: Int }

// The runs that remain in a box, or in the line itself if `box` is none.
data Level { box: Size?, rest: [Run] }

// This keeps a stack of its own in place of recursing, so that boxes can nest to any depth.
fn flatten(line: Line) -> Row {
  claim line.left <= result.right
  claim every item in result.items { line.left <= item.left <= item.right <= result.right }

  var items = List<Item>(), x: Int = line.left
  var levels: List<Level> = [Level { box: none, rest: line.runs }]
  while levels.pop() is some(level) {
    invariant line.left <= x and every item in items { line.left <= item.left <= item.right <= x }

    if level.rest.is_empty() {
      if level.box is some(box) { items[box].right = x }
      continue
    }

    run = level.rest[0]
    left = x
    levels.push(Level { box: level.box, rest: level.rest[1..] })
    match run.content {
      :leaf(width) => x += width
      :box(runs) => levels.push(Level { box: items.size, rest: runs })
    }

    items.push(Item {
      id: run.id,
      metrics: run.metrics,
      align: run.align,
      parent: level.box,
      left,
      right: x,
    })
  }

  Row { items, right: x }
}
