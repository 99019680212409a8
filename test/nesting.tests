import baselines { Line, Padding, Run, lay_out }
import ./helpers { font, leaf, levels, one_line, rect, small_font, y_span }

test "a box comes before its contents, and is as wide as they are" {
  inner = Run.box(3, small_font, [Run.leaf(4, small_font, 5), Run.leaf(5, small_font, 7)])
  line = one_line([
    Run.leaf(1, small_font, 10),
    Run.box(2, small_font, [inner, Run.leaf(6, small_font, 1)]),
    Run.leaf(7, small_font, 2),
  ])
  expect line.runs.map(run => run.id) == [1, 2, 3, 4, 5, 6, 7]
  expect line.runs.map(run => run.parent) == [none, none, 1, 2, 2, 1, none]
  expect line.runs.map(run => run.bounds.left) == [0, 10, 10, 10, 15, 22, 23]
  expect line.runs.map(run => run.bounds.right) == [10, 23, 22, 15, 22, 23, 25]
  expect line.bounds.right == 25
}

test "a tall run enlarges its line, but not the box that it's in" {
  line = one_line([Run.box(1, small_font, [leaf(30, 9)])])
  expect levels(line) == (0, 30, 39)
  expect line.runs[0].bounds == rect(0, 18, 10, 33)
}

test "an empty box has no width, but still needs its height" {
  line = one_line([Run.box(1, leaf(20, 5).metrics, [])])
  expect line.bounds == rect(0, 0, 0, 25)
  expect line.runs[0].bounds == line.bounds
}

test "a box's padding is the way to cover a taller run inside it" {
  (padding, top) = each((Padding {}, 25), (Padding { top: 25 }, 0))
  layout = lay_out([Line { runs: [Run.box(1, font, [leaf(40, 0)], padding: padding)] }], font)
  expect y_span(layout.lines[0].bounds) == (0, 44)
  expect layout.pieces().map(piece => y_span(piece.bounds)) == [(top, 44), (0, 40)]
}
