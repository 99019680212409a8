// What's true of `flatten`'s stack, each time around its loop.

part of baselines

spec fn entry_of(item: Item) -> Entry {
  Entry {
    id: item.run.id,
    metrics: item.run.metrics,
    align: item.run.align,
    padding: item.run.padding,
    parent: item.parent else -1,
    left: item.left,
    right: item.right,
  }
}

spec fn boxes_come_first(items: [Item]) -> Bool {
  every at, item in items {
    if item.parent is some(box) { box < at }
  }
}

// Lists the runs that are still to come, from the innermost level outward.
spec fn remaining(levels: [Level], start: Int, x: Int) -> [Entry] {
  level = levels.last() else return []
  next = outline(level.rest, level.box else -1, start, x)
  next + remaining(levels[..levels.size - 1], start + next.size, x + total_width(level.rest))
}

// Whether each level's remaining runs will take x to that level's end, which is its box's right.
spec fn will_end_at(levels: [Level], ends: [Int], entries: [Entry], x: Int) -> Bool {
  ends.size == levels.size and every at, level in levels {
    ends[at] == (if at + 1 < ends.size { ends[at + 1] } else { x }) + total_width(level.rest)
      and if level.box is some(box) { box < entries.size and entries[box].right == ends[at] }
  }
}

// Whether each item matches its entry, apart from the right of a box that's still on the stack.
spec fn is_done_or_open(items: [Item], entries: [Entry], levels: [Level]) -> Bool {
  items.size == entries.size and every at, item in items {
    entry_of(item) == Entry { ..entries[at], right: item.right }
      and (item.right == entries[at].right or any level in levels { level.box == at })
  }
}
