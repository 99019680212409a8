// Places the runs of one line.

part of baselines

pub data Rect { left: Int, top: Int, right: Int, bottom: Int }

pub fn Rect.width(self) -> Int { @right - @left }
pub fn Rect.height(self) -> Int { @bottom - @top }

pub data PlacedRun {
  id: Int,
  // The index, among this line's runs, of the box that the run is directly inside.
  parent: Size?,
  bounds: Rect,
  baseline: Int,
}

// `runs` has the nested runs too, in the order they were written, with each box before its
// contents.
pub data PlacedLine { bounds: Rect, baseline: Int, runs: List<PlacedRun> }

// How far something extends above and below a baseline.
data Reach { above: Int, below: Int }

fn place_line(line: Line, font: Metrics, top: Int) -> PlacedLine {
  Row { items, right } = flatten(line)
  var reach = Reach { above: font.ascent, below: font.descent }
  var rises = List<Int>()
  for item in items {
    rise = match item.parent {
      some(at) => rises[at] + rise_from_parent(item.align, item.metrics, items[at].metrics)
      none => rise_from_parent(item.align, item.metrics, font)
    }

    reach.above = max(reach.above, item.metrics.ascent + rise)
    reach.below = max(reach.below, item.metrics.descent - rise)
    rises.push(rise)
  }

  baseline = top + reach.above
  PlacedLine {
    bounds: Rect { left: line.left, top, right, bottom: baseline + reach.below },
    baseline,
    runs: List.filled_by(items.size, at => items[at].placed_on(baseline - rises[at])),
  }
}

// Returns how far a run's baseline is above its parent's.
fn rise_from_parent(align: Align, own: Metrics, parent: Metrics) -> Int {
  match align {
    :baseline => 0
    :raise(shift) => shift
    :superscript => (parent.ascent + parent.descent) / 3
    :subscript => -((parent.ascent + parent.descent) / 5)
    :middle =>
      ((parent.x_height else { parent.ascent / 2 }) + own.descent - own.ascent).floor_div(2)
    :text_top => parent.ascent - own.ascent
    :text_bottom => own.descent - parent.descent
  }
}

fn Item.placed_on(self, baseline: Int) -> PlacedRun {
  top = baseline - @metrics.ascent
  bottom = baseline + @metrics.descent
  PlacedRun {
    id: @id,
    parent: @parent,
    bounds: Rect { left: @left, top, right: @right, bottom },
    baseline,
  }
}
