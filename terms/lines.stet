// The terms in which the claims about lines and their runs are written. They describe finished
// positions, and call none of the code that works those out.

part of baselines

pub spec fn is_inside(inner: Rect, outer: Rect) -> Bool {
  outer.left <= inner.left <= inner.right <= outer.right
    and outer.top <= inner.top <= inner.bottom <= outer.bottom
}

pub spec fn holds_its_runs(line: PlacedLine) -> Bool {
  line.bounds.left <= line.bounds.right
    and line.bounds.top <= line.baseline <= line.bounds.bottom
    and every run in line.runs { is_inside(run.bounds, line.bounds) }
}

// Whether each run is between the sides of its box, and clear of the earlier runs in that box.
pub spec fn never_collide(runs: [PlacedRun]) -> Bool {
  every at, run in runs {
    (if run.parent is some(box) {
      box < at
        and runs[box].bounds.left <= run.bounds.left
        and run.bounds.right <= runs[box].bounds.right
    })
      and every earlier in 0..at {
        if runs[earlier].parent == run.parent { runs[earlier].bounds.right <= run.bounds.left }
      }
  }
}

// Whether each box's contents come right after it, with no other run among them.
pub spec fn keeps_contents_together(runs: [PlacedRun]) -> Bool {
  every at, run in runs {
    if run.parent is some(box) {
      box < at and every between in box + 1..at { (runs[between].parent else -1) >= box }
    }
  }
}

// Whether a line is no wider than it would be if all its runs were the widest leaves.
spec fn has_possible_width(line: PlacedLine) -> Bool {
  width_of(line.bounds) <= line.runs.size * widest_run
}

pub spec fn never_overlap(lines: [PlacedLine]) -> Bool {
  every i in 0..lines.size {
    every j in 0..i { lines[j].bounds.bottom <= lines[i].bounds.top }
  }
}

// Whether a line that moved this far down, or up if it's negative, chose the right one of the two
// grid lines around it. The first line never goes up, and any other does just if its miss is within
// both the tolerance and the gap.
spec fn is_right_move(drop: Int, above: Above, grid: Grid) -> Bool {
  miss = if drop <= 0 { -drop } else { grid.step - drop }
  -grid.step < drop < grid.step and match above {
    :paragraph_top => drop >= 0
    :gap(gap) => (drop <= 0) == (miss <= grid.tolerance and miss <= gap)
  }
}

// Whether a line starts at `free_from`, or with a grid, has moved from there to the right grid
// line.
spec fn is_snapped(line: PlacedLine, free_from: Int, above: Above, grid: Grid?) -> Bool {
  match grid {
    some(rules) => (line.baseline - rules.origin) % rules.step == 0
      and is_right_move(line.bounds.top - free_from, above, rules)
    none => line.bounds.top == free_from
  }
}

spec fn is_stacked(lines: [PlacedLine], options: Options) -> Bool {
  every at, line in lines {
    if at == 0 {
      is_snapped(line, options.top, :paragraph_top, options.grid)
    } else {
      is_snapped(line, lines[at - 1].bounds.bottom + options.gap, :gap(options.gap), options.grid)
    }
  }
}

spec fn is_lower_by(drop: Int, a: Rect, b: Rect) -> Bool {
  b.left == a.left and b.top == a.top + drop and b.right == a.right and b.bottom == a.bottom + drop
}

// Whether one line is just another that has moved up or down as a whole.
pub spec fn is_only_moved(a: PlacedLine, b: PlacedLine) -> Bool {
  drop = b.baseline - a.baseline
  is_lower_by(drop, a.bounds, b.bounds) and b.runs.size == a.runs.size and every at, run in a.runs {
    moved = b.runs[at]
    moved.id == run.id
      and moved.parent == run.parent
      and moved.baseline == run.baseline + drop
      and is_lower_by(drop, run.bounds, moved.bounds)
      and is_lower_by(drop, run.content, moved.content)
  }
}

// Whether a run is where its rule puts it, relative to a parent whose baseline is at y.
spec fn follows_parent(align: Align, run: PlacedRun, parent: Metrics, y: Int) -> Bool {
  match align {
    :baseline => run.baseline == y
    :raise(shift) => run.baseline == y - shift
    :superscript => run.baseline == y - (parent.ascent + parent.descent) / 3
    :subscript => run.baseline == y + (parent.ascent + parent.descent) / 5
    :middle => {
      twice_center = 2 * y - (parent.x_height else { parent.ascent / 2 })
      0 <= run.content.top + run.content.bottom - twice_center <= 1
    }
    :text_top => run.content.top == y - parent.ascent
    :text_bottom => run.content.bottom == y + parent.descent
    :top | :bottom => true
  }
}

// Whether a line begins where it was told to, and is exactly as wide as its runs.
spec fn spans_its_runs(placed: PlacedLine, line: Line, sides: [Sides]) -> Bool {
  placed.bounds.left == line.left
    and placed.bounds.right == line.left + total_width(line.runs, sides, 0)
}

spec fn has_shape_of(run: PlacedRun, entry: Entry) -> Bool {
  run.id == entry.id
    and (run.parent else -1) == entry.parent
    and run.bounds.left == entry.left
    and run.bounds.right == entry.right
    and run.content.left == entry.left + entry.sides.left
    and run.content.right == entry.right - entry.sides.right
    and run.content.top == run.baseline - entry.metrics.ascent
    and run.content.bottom == run.baseline + entry.metrics.descent
    and run.bounds.top == run.content.top - entry.padding.top
    and run.bounds.bottom == run.content.bottom + entry.padding.bottom
}

spec fn is_aligned(line: PlacedLine, entries: [Entry], font: Metrics) -> Bool {
  line.runs.size == entries.size and every at, entry in entries {
    has_shape_of(line.runs[at], entry)
      and if entry.parent >= 0 {
        box = entry.parent
        box < at
          and follows_parent(
            entry.align,
            line.runs[at],
            entries[box].metrics,
            line.runs[box].baseline,
          )
      } else {
        follows_parent(entry.align, line.runs[at], font, line.baseline)
      }
  }
}

spec fn is_tied(entry: Entry) -> Bool { entry.align is :top | :bottom }

// Returns n for the nth tied run and all that moves with it, and 0 for the rest of the line.
spec fn group_of(entries: [Entry], at: Int) -> Int {
  decreases max(at, 0)

  entry = entries.get(at) else return 0
  if is_tied(entry) { return entries[..at].count(is_tied) + 1 }
  if 0 <= entry.parent < at { group_of(entries, entry.parent) } else { 0 }
}

spec fn leading_of(metrics: Metrics) -> Int {
  line_height = metrics.line_height else return 0
  max(line_height - (metrics.ascent + metrics.descent), 0)
}

spec fn room_above(metrics: Metrics, padding: Int) -> Int {
  metrics.ascent + max(leading_of(metrics) / 2, padding)
}

spec fn room_below(metrics: Metrics, padding: Int) -> Int {
  metrics.descent + max(leading_of(metrics) - leading_of(metrics) / 2, padding)
}

spec fn room_top(run: PlacedRun, entry: Entry) -> Int {
  run.baseline - room_above(entry.metrics, entry.padding.top)
}

spec fn room_bottom(run: PlacedRun, entry: Entry) -> Int {
  run.baseline + room_below(entry.metrics, entry.padding.bottom)
}

// Whether every run's room lies between two heights.
spec fn are_rooms_between(runs: [PlacedRun], entries: [Entry], top: Int, bottom: Int) -> Bool {
  runs.size == entries.size and every at, run in runs {
    top <= room_top(run, entries[at]) and room_bottom(run, entries[at]) <= bottom
  }
}

spec fn holds_its_rooms(line: PlacedLine, entries: [Entry]) -> Bool {
  are_rooms_between(line.runs, entries, line.bounds.top, line.bounds.bottom)
}

// Whether some room in a group is right at the line's top. The paragraph's font is in group 0.
spec fn touches_top(line: PlacedLine, entries: [Entry], font: Metrics, group: Int) -> Bool {
  (group == 0 and line.baseline - room_above(font, 0) == line.bounds.top)
    or any at, run in line.runs {
      at < entries.size
        and group_of(entries, at) == group
        and room_top(run, entries[at]) == line.bounds.top
    }
}

spec fn touches_bottom(line: PlacedLine, entries: [Entry], font: Metrics, group: Int) -> Bool {
  (group == 0 and line.baseline + room_below(font, 0) == line.bounds.bottom)
    or any at, run in line.runs {
      at < entries.size
        and group_of(entries, at) == group
        and room_bottom(run, entries[at]) == line.bounds.bottom
    }
}

spec fn keeps_its_ties(line: PlacedLine, entries: [Entry], font: Metrics) -> Bool {
  every at, entry in entries {
    (if entry.align is :top { touches_top(line, entries, font, group_of(entries, at)) })
      and (if entry.align is :bottom { touches_bottom(line, entries, font, group_of(entries, at)) })
  }
}

// Whether the line has room for the font, and one group alone fills it from top to bottom. Since
// everything fits, the line is then exactly as tall as its tallest group. So it's taller than
// group 0 only if some tied run is.
spec fn is_tight(line: PlacedLine, entries: [Entry], font: Metrics) -> Bool {
  line.bounds.top <= line.baseline - room_above(font, 0)
    and line.baseline + room_below(font, 0) <= line.bounds.bottom
    and any group in 0..=entries.count(is_tied) {
      touches_top(line, entries, font, group) and touches_bottom(line, entries, font, group)
    }
}

// Whether the untied runs and the font are at the line's top if a `:top` run fills the line, and at
// its bottom if none does. Where they fill it themselves, they're at both.
spec fn stays_by_tallest(line: PlacedLine, entries: [Entry], font: Metrics) -> Bool {
  is_filled_from_top = any at, entry in entries {
    entry.align is :top and touches_bottom(line, entries, font, group_of(entries, at))
  }

  if is_filled_from_top {
    touches_top(line, entries, font, 0)
  } else {
    touches_bottom(line, entries, font, 0)
  }
}

// Whether every run's room lies within the font's.
spec fn fits_the_font(line: PlacedLine, entries: [Entry], font: Metrics) -> Bool {
  top = line.baseline - room_above(font, 0)
  are_rooms_between(line.runs, entries, top, line.baseline + room_below(font, 0))
}
