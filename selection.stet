// Works out what to highlight between two places in a paragraph.

part of baselines

// A place in a line. The package doesn't know where letters are, so the caller gives an x.
pub data Caret { line: Int, x: Int }

pub data NoSuchLine { line: Int }

NoSuchLine is Shown {
  fn text(self) -> Text { "the layout has no line at index {@line}" }
}

// Returns one rectangle for each line from one caret to the other, which may be in either order.
// Each has its line's full height, and all but the last also fill the gap below. A line with
// nothing selected gets one with no width, so equal carets give the place to draw a cursor.
pub fn Layout.selection(self, a: Caret, b: Caret) -> List<Rect> fails NoSuchLine {
  spec first = min(a.line, b.line)
  spec last = max(a.line, b.line)

  claim never panics
  claim fails == (first < 0 or last >= @lines.size)
  claim if fails {
    fails NoSuchLine { line } and line == if 0 <= last < @lines.size { first } else { last }
  }

  claim if succeeds { result.size == last - first + 1 }

  // No stripe shows between two rectangles, and nothing is painted twice.
  claim if succeeds {
    every at in 1..result.size { result[at].top == result[at - 1].bottom }
  }

  claim if succeeds { result[result.size - 1].bottom == @lines[last].bounds.bottom }
  claim if succeeds {
    every at, rect in result {
      is_highlight(rect, @lines[first + at].bounds, first + at, a, b)
    }
  }

  // A rectangle with no width, such as a cursor, covers nothing wherever it is, so the claim above
  // doesn't place it.
  claim if succeeds {
    (earlier, later) = if is_past(b.line, b.x, a) { (a, b) } else { (b, a) }
    result[0].left == nearest_x(earlier.x, @lines[first].bounds)
      and result[result.size - 1].right == nearest_x(later.x, @lines[last].bounds)
  }

  (start, end) = if (a.line, a.x) <= (b.line, b.x) { (a, b) } else { (b, a) }
  if end.line < 0 or end.line >= @lines.size { fail NoSuchLine { line: end.line } }
  if start.line < 0 { fail NoSuchLine { line: start.line } }

  var rects = List<Rect>()
  for at in start.line..=end.line {
    line = @lines[at].bounds

    // A pointer can be dragged past either end of a line, and the selection stops at that end.
    rects.push(Rect {
      left: if at == start.line { start.x.clamp(line.left, line.right) } else { line.left },
      top: line.top,
      right: if at == end.line { end.x.clamp(line.left, line.right) } else { line.right },
      bottom: if at == end.line { line.bottom } else { @lines[at + 1].bounds.top },
    })
  }

  rects
}

// Returns the index of the line that a pointer at y is in, or none if there are no lines. A gap
// belongs to the line above it, and the first and last lines extend forever.
pub fn Layout.line_at(self, y: Int) -> Size? {
  claim never panics
  claim (result is none) == @lines.is_empty()
  claim if result is some(at) {
    at < @lines.size
      and (at == 0 or @lines[at].bounds.top <= y)
      and (at == @lines.size - 1 or y < @lines[at + 1].bounds.top)
  }

  if @lines.is_empty() { return none }
  @lines[1..].partition_point(line => line.bounds.top <= y)
}
