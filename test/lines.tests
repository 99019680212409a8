import baselines { Line, Metrics, Options, Run, lay_out }
import ./helpers { leaf, levels, one_line, rect, small_font }

test "a line reaches as high as its highest run, and as low as its lowest" {
  line = one_line([leaf(20, 1), leaf(5, 8)])
  expect levels(line) == (0, 20, 28)
  expect line.runs.map(run => run.baseline) == [20, 20]
  expect line.runs.map(run => run.bounds) == [rect(0, 0, 10, 21), rect(10, 15, 20, 28)]
}

test "a line has room for the paragraph's font, even if it's empty" {
  expect levels(one_line([leaf(2, 1)])) == (0, 12, 15)
  expect one_line([]).bounds == rect(0, 0, 0, 15)
}

test "runs start at their line's left, and keep their ids" {
  runs: List<Run> = [Run.leaf(7, small_font, 30), Run.leaf(-2, small_font, 5)]
  line = lay_out([Line { runs, left: -4 }], small_font).lines[0]
  expect line.runs.map(run => (run.id, run.bounds.left)) == [(7, -4), (-2, 26)]
  expect (line.bounds.width(), line.bounds.height()) == (35, 15)
}

test "lines are stacked from the top, with a gap only between them" {
  lines = [Line { runs: [leaf(20, 5)] }, Line { runs: [] }, Line { runs: [leaf(1, 9)] }]
  layout = lay_out(lines, small_font, Options { top: 100, gap: 2 })
  expect layout.lines.map(levels) == [(100, 120, 125), (127, 139, 142), (144, 156, 165)]
}

test "a paragraph may have no lines, and a line may have no height" {
  expect lay_out([], small_font).lines.is_empty()
  expect levels(lay_out([Line { runs: [] }], Metrics { ascent: 0 }).lines[0]) == (0, 0, 0)
}
