import baselines { Align, Line, Metrics, Padding, PlacedLine, Rect, Run, lay_out }

// The paragraph's font in most tests. It's 15 tall.
pub const body = Metrics { ascent: 12, descent: 3 }

// The font in the tests of line height and padding. Its room is 17 above and 7 below.
pub const spaced = Metrics { ascent: 15, descent: 4, line_height: 24 }

pub fn text(ascent: Int, descent: Int, align: Align = :baseline) -> Run {
  Run.leaf(0, Metrics { ascent, descent }, 10, align)
}

pub fn one_line(take runs: List<Run>) -> PlacedLine { lay_out([Line { runs }], body).lines[0] }

pub fn rect(left: Int, top: Int, right: Int, bottom: Int) -> Rect {
  Rect { left, top, right, bottom }
}

pub fn pad(left: Int, top: Int, right: Int, bottom: Int) -> Padding {
  Padding { left, top, right, bottom }
}

// Returns the y of a line's top, baseline and bottom.
pub fn levels(line: PlacedLine) -> (Int, Int, Int) {
  (line.bounds.top, line.baseline, line.bounds.bottom)
}

pub fn x_span(bounds: Rect) -> (Int, Int) { (bounds.left, bounds.right) }

pub fn y_span(bounds: Rect) -> (Int, Int) { (bounds.top, bounds.bottom) }

pub fn lines_of(rows: [List<Run>]) -> List<Line> { rows.map(runs => Line { runs }) }
