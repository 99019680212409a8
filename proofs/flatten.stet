// What's true of a Walk's stack, and of what `flatten` has made of it, each time around the loop.

part of baselines

spec fn entry_of(item: Item) -> Entry {
  Entry {
    id: item.run.id,
    metrics: item.run.metrics,
    align: item.run.align,
    padding: item.run.padding,
    parent: item.parent else -1,
    sides: item.sides,
    left: item.left,
    right: item.right,
  }
}

spec fn boxes_come_first(items: [Item]) -> Bool {
  every at, item in items {
    if item.parent is some(box) { box < at }
  }
}

spec fn steps_left(levels: [Level]) -> Int { levels.sum(level => 1 + 2 * run_count(level.rest)) }

// Whether the outermost level is the line's own, and every other is a box's.
spec fn starts_at_the_line(levels: [Level]) -> Bool {
  not levels.is_empty() and every at, level in levels { (level.box is none) == (at == 0) }
}

// The width of a level's remaining runs, and of the padding that closes its box.
spec fn width_left(level: Level, sides: [Sides], start: Int) -> Int {
  total_width(level.rest, sides, start) + sides_at(sides, level.box else -1).right
}

// Lists the runs that are still to come, from the innermost level outward.
spec fn remaining(levels: [Level], sides: [Sides], start: Int, x: Int) -> [Entry] {
  level = levels.last() else return []
  next = outline(level.rest, sides, level.box else -1, start, x)
  next + remaining(
    levels[..levels.size - 1],
    sides,
    start + next.size,
    x + width_left(level, sides, start),
  )
}

// Whether each level's remaining runs will bring the number of items to that level's stop.
spec fn will_stop_at(levels: [Level], stops: [Int], count: Int) -> Bool {
  stops.size == levels.size and every at, level in levels {
    stops[at] == (if at + 1 < stops.size { stops[at + 1] } else { count }) + run_count(level.rest)
  }
}

// Whether each level's remaining runs will take x to that level's end, which is its box's right.
spec fn will_end_at(
  levels: [Level],
  sides: [Sides],
  stops: [Int],
  ends: [Int],
  entries: [Entry],
  x: Int,
) -> Bool {
  ends.size == levels.size and stops.size == levels.size and every at, level in levels {
    ends[at]
        == (if at + 1 < ends.size { ends[at + 1] } else { x })
          + width_left(level, sides, stops[at] - run_count(level.rest))
      and if level.box is some(box) { box < entries.size and entries[box].right == ends[at] }
  }
}

// Whether each item matches its entry, apart from the right of a box that's still on the stack.
spec fn is_done_or_open(items: [Item], entries: [Entry], levels: [Level]) -> Bool {
  items.size == entries.size and every at, item in items {
    entry_of(item) == Entry { ..entries[at], right: item.right }
      and (item.right == entries[at].right or any level in levels { level.box == at })
  }
}
