// Places the runs of one line.

part of baselines

pub data Rect { left: Int, top: Int, right: Int, bottom: Int }

pub fn Rect.width(self) -> Int { @right - @left }
pub fn Rect.height(self) -> Int { @bottom - @top }

pub data PlacedRun {
  id: Int,
  // The index, among this line's runs, of the box that the run is directly inside.
  parent: Size?,
  bounds: Rect,
  baseline: Int,
}

// `runs` has the nested runs too, in the order they were written, with each box before its
// contents.
pub data PlacedLine { bounds: Rect, baseline: Int, runs: List<PlacedRun> }

// How far something extends above and below a baseline.
data Reach { above: Int, below: Int }

fn place_line(line: Line, font: Metrics, top: Int) -> PlacedLine {
  Row { items, right } = flatten(line)
  var reach = Reach { above: font.ascent, below: font.descent }
  for item in items {
    reach.above = max(reach.above, item.metrics.ascent)
    reach.below = max(reach.below, item.metrics.descent)
  }

  baseline = top + reach.above
  PlacedLine {
    bounds: Rect { left: line.left, top, right, bottom: baseline + reach.below },
    baseline,
    runs: items.map(item => item.placed_on(baseline)),
  }
}

fn Item.placed_on(self, baseline: Int) -> PlacedRun {
  top = baseline - @metrics.ascent
  bottom = baseline + @metrics.descent
  PlacedRun {
    id: @id,
    parent: @parent,
    bounds: Rect { left: @left, top, right: @right, bottom },
    baseline,
  }
}
