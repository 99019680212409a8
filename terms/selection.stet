// The terms in which the claims about a selection are written. They call none of the code they
// check.

part of baselines

// Whether a rectangle covers a line's height, and just the part of its width that's between the
// carets.
spec fn is_highlight(rect: Rect, line: Rect, index: Int, a: Caret, b: Caret) -> Bool {
  rect.top == line.top
    and rect.bottom >= line.bottom
    and line.left <= rect.left <= rect.right <= line.right
    and every x in line.left..line.right {
      (rect.left <= x < rect.right) == (is_past(index, x, a) != is_past(index, x, b))
    }
}

spec fn is_past(line: Int, x: Int, caret: Caret) -> Bool {
  line > caret.line or (line == caret.line and x >= caret.x)
}

spec fn nearest_x(x: Int, line: Rect) -> Int { max(line.left, min(x, line.right)) }
