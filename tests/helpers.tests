import baselines { Align, Line, Metrics, Padding, PlacedLine, Rect, Run, lay_out }

pub const font = Metrics { ascent: 15, descent: 4 }

// Its room is 17 above the baseline and 7 below.
pub const spaced_font = Metrics { ..font, line_height: 24 }

pub const small_font = Metrics { ascent: 12, descent: 3 }

pub fn text(ascent: Int, descent: Int, align: Align = :baseline) -> Run {
  Run.leaf(0, Metrics { ascent, descent }, 10, align)
}

pub fn one_line(take runs: List<Run>) -> PlacedLine {
  lay_out([Line { runs }], small_font).lines[0]
}

pub fn rect(left: Int, top: Int, right: Int, bottom: Int) -> Rect {
  Rect { left, top, right, bottom }
}

pub fn pad(left: Int, top: Int, right: Int, bottom: Int) -> Padding {
  Padding { left, top, right, bottom }
}

// Returns the y of a line's top, baseline and bottom.
pub fn levels(line: PlacedLine) -> (Int, Int, Int) {
  (line.bounds.top, line.baseline, line.bounds.bottom)
}

pub fn x_span(bounds: Rect) -> (Int, Int) { (bounds.left, bounds.right) }

pub fn y_span(bounds: Rect) -> (Int, Int) { (bounds.top, bounds.bottom) }

pub fn lines_of(rows: [List<Run>]) -> List<Line> { rows.map(runs => Line { runs }) }
