import baselines { Metrics, Run }
import ./helpers { font, leaf, levels, one_line, pad, small_font, y_span }

const large = Metrics { ascent: 48, descent: 12, x_height: 30 }

// Returns how far each run's baseline is above the line's.
fn rises(take runs: List<Run>) -> List<Int> {
  line = one_line(runs)
  line.runs.map(run => line.baseline - run.baseline)
}

test "a shifted run enlarges its line only on the side where it sticks out" {
  expect levels(one_line([leaf(8, 2, :raise(4))])) == (0, 12, 15)
  expect levels(one_line([leaf(8, 2, :raise(5))])) == (0, 13, 16)
  expect levels(one_line([leaf(8, 2, :raise(-5))])) == (0, 12, 19)
}

test "superscripts and subscripts move by a share of their parent's height" {
  scripts: List<Run> = [leaf(6, 2, :superscript), leaf(6, 2, :subscript)]
  expect rises(scripts) == [5, -3]
  expect rises([Run.box(1, large, scripts)]) == [0, 20, -12]
}

test "shifts add up through nested boxes" {
  exponent = Run.box(1, large, [leaf(6, 2), leaf(4, 1, :superscript)], :superscript)
  expect rises([exponent, leaf(12, 3)]) == [5, 5, 25, 0]
}

test "shifts that cancel out come back to exactly the same baseline" {
  expect rises([Run.box(1, small_font, [leaf(6, 2, :raise(-7))], :raise(7))]) == [7, 0]
}

test "a middle run is centered on its parent's lowercase letters" {
  expect rises([Run.box(1, large, [leaf(10, 0, :middle), leaf(0, 10, :middle)])]) == [0, 10, 20]

  // The small font has no x-height, so half of its ascent is used.
  expect rises([leaf(10, 0, :middle)]) == [-2]
}

test "a middle run that can't be centered exactly is half a unit low" {
  expect rises([leaf(9, 0, :middle), leaf(3, 0, :middle)]) == [-2, 1]
}

test "text_top and text_bottom follow the parent, and not the line" {
  inside: List<Run> = [leaf(5, 1, :text_top), leaf(5, 1, :text_bottom)]
  line = one_line([leaf(90, 90), Run.box(1, large, inside, :raise(3))])
  expect line.runs[2].bounds.top == line.runs[1].bounds.top
  expect line.runs[3].bounds.bottom == line.runs[1].bounds.bottom
  expect rises(inside) == [7, -2]
}

test "an x-height of 0 centers a middle run on the baseline, and isn't taken for a missing one" {
  icon = leaf(10, 0, :middle)
  with_zero = one_line([icon], Metrics { ..font, x_height: 0 })
  expect levels(with_zero) == (0, 15, 20) and y_span(with_zero.runs[0].bounds) == (10, 20)

  with_none = one_line([icon], font)
  expect levels(with_none) == (0, 15, 19) and y_span(with_none.runs[0].bounds) == (7, 17)
}

test "text_top and text_bottom go by their box's content, and not by its leading or padding" {
  inside: List<Run> = [leaf(8, 2, :text_top), leaf(8, 2, :text_bottom)]
  box = Run.box(1, Metrics { ..font, line_height: 40 }, inside, padding: pad(0, 12, 0, 5))
  line = one_line([box], font)
  expect levels(line) == (0, 27, 42)
  expect line.runs.map(run => y_span(run.bounds)) == [(0, 36), (12, 22), (21, 31)]
  expect y_span(line.runs[0].content) == (12, 31)
}
