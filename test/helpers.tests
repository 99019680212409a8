import baselines { Align, Length, Line, Metrics, Padding, Piece, PlacedLine, Rect, Run, lay_out }

pub const font = Metrics { ascent: 15, descent: 4 }

// Its room is 17 above the baseline and 7 below.
pub const spaced_font = Metrics { ..font, line_height: 24 }

pub const small_font = Metrics { ascent: 12, descent: 3 }

// Makes a leaf that's 10 wide, for a test of heights. Where ids or widths matter, use Run.leaf.
pub fn leaf(
  ascent: Int,
  descent: Int,
  align: Align = :baseline,
  line_height: Length? = none,
) -> Run {
  Run.leaf(0, Metrics { ascent, descent, line_height }, 10, align)
}

pub fn one_line(take runs: List<Run>, line_font: Metrics = small_font) -> PlacedLine {
  lay_out([Line { runs }], line_font).lines[0]
}

pub fn rect(left: Int, top: Int, right: Int, bottom: Int) -> Rect {
  Rect { left, top, right, bottom }
}

pub fn pad(left: Int, top: Int, right: Int, bottom: Int) -> Padding {
  Padding { left, top, right, bottom }
}

// Returns the y of a line's top, baseline and bottom.
pub fn levels(line: PlacedLine) -> (Int, Int, Int) {
  (line.bounds.top, line.baseline, line.bounds.bottom)
}

pub fn x_span(bounds: Rect) -> (Int, Int) { (bounds.left, bounds.right) }

pub fn y_span(bounds: Rect) -> (Int, Int) { (bounds.top, bounds.bottom) }

pub fn lines_of(rows: [List<Run>]) -> List<Line> { rows.map(runs => Line { runs }) }

pub type Ends = both | start | end | neither

table ends(is_first: Bool, is_last: Bool) -> Ends {
  true  | true  => :both
  true  | false => :start
  false | true  => :end
  false | false => :neither
}

// Returns a piece's id, ends, offset and whole width.
pub fn link_of(piece: Piece) -> (Int, Ends, Int, Int) {
  (piece.id, ends(piece.is_first, piece.is_last), piece.offset, piece.whole_width)
}
