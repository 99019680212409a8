// Turns a line's nested runs into a list, and places them from left to right.

part of baselines

// A run and where it is along its line, with its padding. `parent` is the index of the box that
// it's directly inside.
data Item { run: read Run, parent: Size?, sides: Sides, left: Int, right: Int }

// A line's items, with each box before its contents, and the x at which they end.
data Row { items: List<Item>, right: Int }

fn flatten(line: Line, line_sides: LineSides) -> Row {
  spec sides = line_sides.listed()

  proved require line_sides.are_for(line)
  claim terminates
  claim if run_count(line.runs) <= safe_count { too_large never called }
  claim result.items.map(entry_of) == entries_in(line, sides)
  claim result.right == line.left + total_width(line.runs, sides, 0)
  claim boxes_come_first(result.items)
  claim line.left <= result.right
  claim every item in result.items {
    line.left <= item.left
      and item.left + item.sides.left + item.sides.right <= item.right <= result.right
  } by {
    outline_is_orderly(line.runs, sides, -1, 0, line.left)
  }

  var items = List<Item>(), x: Int = line.left, walk = Walk(line)
  items.reserve(line.runs.size)

  // What each item will be once its box is closed, and the x and index at which each level will
  // end.
  spec var entries: [Entry] = []
  spec var ends: [Int] = [line.left + total_width(line.runs, sides, 0)]
  spec var stops: [Int] = [run_count(line.runs)]
  while walk.next() is some(visit) {
    decreases steps_left(walk.levels)
    invariant walk.count == items.size and starts_at_the_line(walk.levels)
    invariant entries + remaining(walk.levels, sides, items.size, x) == entries_in(line, sides)
    invariant will_stop_at(walk.levels, stops, items.size)
    invariant will_end_at(walk.levels, sides, stops, ends, entries, x)
    invariant (ends.first() else x) == line.left + total_width(line.runs, sides, 0)
    invariant is_done_or_open(items, entries, walk.levels)
    invariant every at, item in items { item.sides == sides_at(sides, at) }

    // x never passes a level's end, so this is why it can't overflow.
    invariant every end in ends { end <= line.left + total_width(line.runs, sides, 0) }

    match visit {
      :run(Reached { run, at, parent }) => {
        own = line_sides.of_run(at)
        left = x
        spec entries = entries + [entry_at(run, sides, parent else -1, at, left)]
        match run.content {
          :leaf(width) => x = x.checked_add(own.left + width + own.right) else too_large()
          :box(runs) => {
            x = x.checked_add(own.left) else too_large()
            spec ends = ends + [x + total_width(runs, sides, at + 1) + own.right]
            spec stops = stops + [at + 1 + run_count(runs)]
          }
        }

        items.push(Item { run, parent, sides: own, left, right: x })
      }
      :end_of_box(box) => {
        x = x.checked_add(items[box].sides.right) else too_large()
        items[box].right = x
        spec ends = ends[..ends.size - 1]
        spec stops = stops[..stops.size - 1]
      }
    }
  }

  Row { items, right: x }
}
