// Places the runs of one line.

part of baselines

pub data Rect { left: Int, top: Int, right: Int, bottom: Int }

pub fn Rect.width(self) -> Int { @right - @left }
pub fn Rect.height(self) -> Int { @bottom - @top }

pub data PlacedRun {
  id: Int,
  // The index, among this line's runs, of the box that the run is directly inside.
  parent: Size?,
  bounds: Rect,
  baseline: Int,
}

// `runs` has the nested runs too, in the order they were written, with each box before its
// contents.
pub data PlacedLine { bounds: Rect, baseline: Int, runs: List<PlacedRun> }

fn place_line(line: Line, font: Metrics, top: Int) -> PlacedLine {
  Row { items, right } = flatten(line)
  var grouping = group_items(items, font)
  top_height = grouping.tallest(:top)
  bottom_height = grouping.tallest(:bottom)
  bounds = Rect { left: line.left, top, right, bottom: top + max(top_height, bottom_height) }

  // If a tied run makes the line taller, the line's own baseline stays by the same edge.
  if bottom_height > top_height { grouping.groups[0].edge = :bottom }

  runs = List.filled_by(items.size, at => {
    spot = grouping.spots[at]
    items[at].placed_on(grouping.groups[spot.group].baseline_in(bounds) - spot.rise)
  })

  PlacedLine { bounds, baseline: grouping.groups[0].baseline_in(bounds), runs }
}

fn Item.placed_on(self, baseline: Int) -> PlacedRun {
  top = baseline - @metrics.ascent
  bottom = baseline + @metrics.descent
  PlacedRun {
    id: @id,
    parent: @parent,
    bounds: Rect { left: @left, top, right: @right, bottom },
    baseline,
  }
}
