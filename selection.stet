// Works out what to highlight between two places in a paragraph.

part of baselines

// A place in a line. The package doesn't know where letters are, so the caller gives an x.
pub data Caret { line: Size, x: Int }

pub data NoSuchLine { line: Size }

NoSuchLine is Shown {
  fn text(self) -> Text { "the layout has no line at index {@line}" }
}

// Returns one rectangle for each line from one caret to the other, which may be in either order.
// Each has its line's full height, and all but the last also fill the gap below. A line with
// nothing selected gets one with no width, so equal carets give the place to draw a cursor.
pub fn Layout.selection(self, a: Caret, b: Caret) -> List<Rect> fails NoSuchLine {
  (start, end) = if (a.line, a.x) <= (b.line, b.x) { (a, b) } else { (b, a) }
  if end.line >= @lines.size { fail NoSuchLine { line: end.line } }

  var rects = List<Rect>()
  for at in start.line..=end.line {
    line = @lines[at].bounds

    // A pointer can be dragged past either end of a line, and the selection stops at that end.
    rects.push(Rect {
      left: if at == start.line { start.x.clamp(line.left, line.right) } else { line.left },
      top: line.top,
      right: if at == end.line { end.x.clamp(line.left, line.right) } else { line.right },
      bottom: if at == end.line { line.bottom } else { @lines[at + 1].bounds.top },
    })
  }

  rects
}

// Returns the index of the line that a pointer at y is in, or none if there are no lines. A gap
// belongs to the line above it, and the first and last lines extend forever.
pub fn Layout.line_at(self, y: Int) -> Size? {
  if @lines.is_empty() { return none }
  @lines[1..].partition_point(line => line.bounds.top <= y)
}
