import baselines { Align, Run }
import ./helpers { leaf, levels, one_line, small_font, y_span }

// Returns the top and bottom of each run.
fn spans(take runs: List<Run>) -> List<(Int, Int)> {
  one_line(runs).runs.map(run => y_span(run.bounds))
}

test "a tied run that's no taller than the rest combined changes nothing" {
  // Each of these is 20 tall, and together they're 36.
  rest: List<Run> = [leaf(18, 2), leaf(2, 18)]
  tied = leaf(each(0, 21, 36), 0, each(Align.top, Align.bottom))
  expect levels(one_line(rest + [tied])) == (0, 18, 36)
  expect levels(one_line([tied] + rest)) == (0, 18, 36)
}

test "a tied run sits at its edge" {
  expect spans([leaf(30, 10), leaf(4, 1, :top), leaf(4, 1, :bottom)]) == [(0, 40), (0, 5), (35, 40)]
}

test "a taller top run extends its line downward, and a taller bottom run upward" {
  expect levels(one_line([leaf(16, 0, :top)])) == (0, 12, 16)
  expect levels(one_line([leaf(16, 0, :bottom)])) == (0, 13, 16)
}

test "tied runs aren't added together, and the text stays by the taller one" {
  expect levels(one_line([leaf(40, 0, :top), leaf(30, 0, :bottom)])) == (0, 12, 40)
  expect levels(one_line([leaf(30, 0, :top), leaf(40, 0, :bottom)])) == (0, 37, 40)
}

test "the text stays at the top between equal tied runs, in either order" {
  expect levels(one_line([leaf(40, 0, :top), leaf(40, 0, :bottom)])) == (0, 12, 40)
  expect levels(one_line([leaf(40, 0, :bottom), leaf(40, 0, :top)])) == (0, 12, 40)
}

test "a tied box takes its contents with it, and they count toward its height" {
  inside: List<Run> = [leaf(6, 2, :raise(20)), leaf(6, 9)]
  expect spans([leaf(40, 10), Run.box(1, small_font, inside, :top)])
    == [(0, 50), (14, 29), (0, 8), (20, 35)]
  expect levels(one_line([Run.box(1, small_font, inside, :bottom)])) == (0, 32, 35)
}

test "a nested run is tied to the line, and not to its box" {
  box = Run.box(1, small_font, [leaf(4, 1, :bottom)], each(Align.top, Align.raise(28)))
  expect spans([leaf(40, 10), box]) == [(0, 50), (0, 15), (45, 50)]
}
