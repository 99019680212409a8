// Places the runs of one line.

part of baselines

pub data Rect { left: Int, top: Int, right: Int, bottom: Int }

pub fn Rect.width(self) -> Int {
  claim result == @right - @left
  claim if fits_int(@right - @left) { too_large never called }

  @right.checked_sub(@left) else too_large()
}

pub fn Rect.height(self) -> Int {
  claim result == @bottom - @top
  claim if fits_int(@bottom - @top) { too_large never called }

  @bottom.checked_sub(@top) else too_large()
}

pub data PlacedRun {
  id: Int,
  // The index, among this line's runs, of the box that the run is directly inside.
  parent: Size?,
  // These include the padding that applies.
  bounds: Rect,
  baseline: Int,
  // The bounds without that padding, which is where the letters or the icon go. `lay_out` always
  // sets it. The default is for callers who build a PlacedRun from the other fields alone.
  content: Rect = Rect { left: 0, top: 0, right: 0, bottom: 0 },
}

// `runs` has the nested runs too, in the order they were written, with each box before its
// contents.
pub data PlacedLine { bounds: Rect, baseline: Int, runs: List<PlacedRun> }

// What's right above the place where a line would start with no grid: the top of the paragraph, or
// the gap after the line before.
type Above = paragraph_top | gap(Length)

// The line's top is at `free_from`, unless the grid moves it.
fn place_line(
  line: Line,
  line_sides: LineSides,
  font: Metrics,
  free_from: LineTop,
  above: Above,
  grid: Grid?,
) -> PlacedLine {
  spec sides = line_sides.listed()

  proved require line_sides.are_for(line)
  claim if run_count(line.runs) <= safe_count { too_large never called }
  claim result.bounds.bottom - result.bounds.top <= (2 * run_count(line.runs) + 1) * (1 << 33)
  claim holds_its_runs(result)
  claim never_collide(result.runs)
  claim keeps_contents_together(result.runs)
  claim has_possible_width(result)
  claim is_snapped(result, free_from, above, grid)
  claim spans_its_runs(result, line, sides)
  claim is_aligned(result, entries_in(line, sides), font)
  claim holds_its_rooms(result, entries_in(line, sides))
  claim keeps_its_ties(result, entries_in(line, sides), font)
  claim is_tight(result, entries_in(line, sides), font)
  claim stays_by_tallest(result, entries_in(line, sides), font)

  proof outline_is_orderly(line.runs, sides, -1, 0, line.left)
  proof outline_keeps_contents_together(line.runs, sides, -1, 0, line.left)
  Row { items, right } = flatten(line, line_sides)
  grouping = group_items(items, font)
  size = grouping.line_size()
  baseline = snap(free_from + size.depth, above, grid)
  top = baseline - size.depth
  runs = List.filled_by(items.size, at => {
    spot = grouping.spots[at]
    items[at].placed_on(top + grouping.depth_of(spot.group, size) - spot.rise)
  })

  bounds = Rect { left: line.left, top, right, bottom: top + size.height }
  placed = PlacedLine { bounds, baseline, runs }
  proof groups_touch_their_edges(placed, items, grouping, font)
  proof text_stays_by_tallest(placed, items, grouping, font)
  placed
}

// Returns where a baseline goes that would be at y if there were no grid.
inline fn snap(y: Int, above: Above, grid: Grid?) -> Int {
  claim if grid is some(rules) {
    (result - rules.origin) % rules.step == 0 and is_right_move(result - y, above, rules)
  } else {
    result == y
  }

  Grid { step, origin, tolerance } = grid else return y
  miss = (y - origin).floor_mod(step)

  most_up = match above {
    // A paragraph's first line never moves up.
    :paragraph_top => 0
    // Whatever the tolerance, a line that moved up by more would overlap the one before.
    :gap(gap) => min(tolerance, gap)
  }

  if miss <= most_up { y - miss } else { y - miss + step }
}

inline fn Item.placed_on(self, baseline: Int) -> PlacedRun {
  top = baseline - @run.metrics.ascent
  bottom = baseline + @run.metrics.descent
  PlacedRun {
    id: @run.id,
    parent: @parent,
    bounds: Rect {
      left: @left,
      top: top - @run.padding.top,
      right: @right,
      bottom: bottom + @run.padding.bottom,
    },
    baseline,
    content: Rect { left: @left + @sides.left, top, right: @right - @sides.right, bottom },
  }
}
