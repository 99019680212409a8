import baselines { Line, Metrics, Padding, PlacedLine, Run, lay_out }
import ./helpers { levels, lines_of, spaced, text, y_span }

fn line_with(take run: Run) -> PlacedLine { lay_out([Line { runs: [run] }], spaced).lines[0] }

test "a tied run's padding is part of its room" {
  lines = lay_out(
    lines_of([
      [text(22, 0, :top)],
      [Run.leaf(1, Metrics { ascent: 22, line_height: 30 }, 10, :top)],
      [Run.leaf(2, Metrics { ascent: 22 }, 10, :bottom, Padding { top: 2, bottom: 2 })],
    ]),
    spaced,
  ).lines
  expect lines.map(levels) == [(0, 17, 24), (24, 41, 54), (54, 73, 80)]
  expect lines.map(line => y_span(line.runs[0].bounds)) == [(0, 22), (28, 50), (54, 80)]
  expect lines.map(line => y_span(line.runs[0].content)) == [(0, 22), (28, 50), (56, 78)]
}

test "a room has the larger of leading and padding on each side, and neither moves a superscript" {
  metrics = Metrics { ..spaced, line_height: 40 }
  padding = Padding { top: 12, bottom: 5 }
  line = line_with(Run.box(1, metrics, [text(11, 3, :superscript)], padding: padding))
  expect levels(line) == (0, 27, 42)
  expect y_span(line.runs[0].bounds) == (0, 36) and y_span(line.runs[0].content) == (12, 31)
  expect line.runs[1].baseline == 21
}
