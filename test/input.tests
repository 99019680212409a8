// The claims start from finished values, and generated inputs only have what their types accept.
// So these tests check that each number a caller may give gets into a run unchanged.

import baselines { Grid, Line, Metrics, Options, Padding, Piece, PlacedRun, Run, lay_out }
import ./helpers { one_line, rect, small_font }

test "a field or argument that's left out has its default" {
  expect Metrics { ascent: 1 }
    == Metrics { ascent: 1, descent: 0, x_height: none, line_height: none }
  expect Padding {} == Padding { left: 0, top: 0, right: 0, bottom: 0 }
  expect Options {} == Options { top: 0, gap: 0, grid: none }
  expect Grid { step: 1 } == Grid { step: 1, origin: 0, tolerance: 0 }
  expect Line { runs: [] } == Line { runs: [], left: 0 }

  by_hand = Run { id: 1, metrics: small_font, content: :leaf(5) }
  for run in [by_hand, Run.leaf(1, small_font, 5), Run.box(1, small_font, [])] {
    expect run.align is :baseline and run.padding == Padding {}
  }
}

test "a placed run can still be built without its content, and a piece without is_inner" {
  bounds = rect(0, 0, 5, 15)
  expect PlacedRun { id: 1, parent: none, bounds, baseline: 12 }.content == rect(0, 0, 0, 0)
  expect lay_out([Line { runs: [Run.leaf(1, small_font, 5)] }], small_font).pieces() == [
    Piece {
      id: 1,
      line: 0,
      bounds,
      baseline: 12,
      is_first: true,
      is_last: true,
      offset: 0,
      whole_width: 5,
    },
  ]
}

test "Run.leaf and Run.box keep all that they're given" (run: Run) {
  rebuilt = match run.content {
    :leaf(width) => Run.leaf(run.id, run.metrics, width, run.align, run.padding)
    :box(runs) => Run.box(run.id, run.metrics, runs, run.align, run.padding)
  }

  expect rebuilt == run
}

test "a run may have any id, and the smallest or largest of every size" {
  id = each(Int.min_value(), Int.max_value())
  size = each(0, 1 << 32)
  metrics = Metrics { ascent: size, descent: size, x_height: size }
  line = one_line([Run.box(id, metrics, [Run.leaf(-1 - id, metrics, size)])])
  bounds = rect(0, line.baseline - size, size, line.baseline + size)
  expect line.runs.map(run => (run.id, run.bounds)) == [(id, bounds), (-1 - id, bounds)]
}
