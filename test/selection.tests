import baselines { Caret, Layout, Line, Metrics, NoSuchLine, Options, Run, lay_out }
import ./helpers { leaf, lines_of, rect, small_font, y_span }

// The lines span 0 to 15, 19 to 52, 56 to 71 and 75 to 90. The third is empty.
fn paragraph() -> Layout {
  lines = [
    Line { runs: [Run.leaf(1, small_font, 80)], left: 20 },
    Line { runs: [Run.leaf(2, small_font, 50), leaf(30, 0)] },
    Line { runs: [] },
    Line { runs: [Run.leaf(3, small_font, 40)] },
  ]

  lay_out(lines, small_font, Options { gap: 4 })
}

fn caret(line: Int, x: Int) -> Caret { Caret { line, x } }

test "a selection within a line has the line's whole height" {
  expect paragraph().selection(caret(1, 30), caret(1, 5)) == [rect(5, 19, 30, 52)]
}

test "a selection across lines fills the gaps between them, in either direction" {
  expected = [rect(70, 0, 100, 19), rect(0, 19, 60, 56), rect(0, 56, 0, 75), rect(0, 75, 10, 90)]
  expect paragraph().selection(caret(0, 70), caret(3, 10)) == expected
  expect paragraph().selection(caret(3, 10), caret(0, 70)) == expected
}

test "a selection stops at the ends of a line" {
  everything = paragraph().selection(caret(0, Int.min_value()), caret(0, Int.max_value()))
  expect everything == [rect(20, 0, 100, 15)]
  expect paragraph().selection(caret(0, 500), caret(1, -500))
    == [rect(100, 0, 100, 19), rect(0, 19, 0, 52)]
}

test "two carets that are past the same end of a line select nothing, at that end" {
  expect paragraph().selection(caret(0, 200), caret(0, 300)) == [rect(100, 0, 100, 15)]
  expect paragraph().selection(caret(0, 10), caret(0, 5)) == [rect(20, 0, 20, 15)]
}

test "equal carets give a cursor" {
  expect paragraph().selection(caret(3, 7), caret(3, 7)) == [rect(7, 75, 7, 90)]
}

test "a caret in a line that doesn't exist is refused" {
  expect paragraph().selection(caret(4, 0), caret(0, 0)) fails NoSuchLine { line: 4 }
  expect lay_out([], small_font).selection(caret(0, 0), caret(0, 0)) fails NoSuchLine { line: 0 }
  expect "{NoSuchLine { line: 4 }}" == "the layout has no line at index 4"
}

test "a caret that's moved up from the first line is refused" {
  layout = paragraph()
  first = layout.line_at(0) else panic("the paragraph has lines")
  expect layout.selection(caret(first, 30), caret(first - 1, 30)) fails NoSuchLine { line: -1 }
}

// These are plain Ints, since a generated Caret would only have what its type accepts.
test "any numbers give a selection, or name a missing line" (a: (Int, Int), b: (Int, Int)) {
  missing = [a.0, b.0].filter(line => line is not 0..=3)
  rects = paragraph().selection(caret(a.0, a.1), caret(b.0, b.1)) catch e {
    expect e.line == missing.max()
    return
  }

  expect missing.is_empty() and rects.size == (a.0 - b.0).abs() + 1
}

test "every y belongs to a line, unless there are none" {
  layout = paragraph()
  expect [-99, 0, 15, 18, 19, 55, 56, 75, 999].map(y => layout.line_at(y))
    == [0, 0, 0, 0, 1, 1, 2, 3, 3]
  expect lay_out([], small_font).line_at(0) is none
}

test "a line with no height gets no pointer, and an empty rectangle in a selection" {
  metrics = Metrics { ascent: 10 }
  lines = lines_of([[Run.leaf(1, metrics, 50)], [], [Run.leaf(2, metrics, 40)]])
  layout = lay_out(lines, Metrics { ascent: 0 })
  expect layout.lines.map(line => y_span(line.bounds)) == [(0, 10), (10, 10), (10, 20)]
  expect layout.line_at(9) == 0 and layout.line_at(10) == 2
  expect layout.selection(caret(0, 20), caret(2, 30))
    == [rect(20, 0, 50, 10), rect(0, 10, 0, 10), rect(0, 10, 30, 20)]
}
