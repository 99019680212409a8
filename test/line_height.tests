import baselines { Grid, Line, Metrics, Options, Run, lay_out }
import ./helpers { leaf, levels, lines_of, one_line, spaced_font, y_span }

fn lines_with_scripts() -> List<Line> {
  word = leaf(15, 4, line_height: 24)
  lines_of([[word], [word, leaf(11, 3, :superscript)], [word, leaf(11, 3, :subscript)]])
}

test "a superscript or a subscript that fits in the font's leading moves no line" {
  lines = lay_out(lines_with_scripts(), spaced_font).lines
  expect lines.map(levels) == [(0, 17, 24), (24, 41, 48), (48, 65, 72)]
  expect y_span(lines[0].runs[0].bounds) == (2, 21)
  expect y_span(lines[1].runs[1].bounds) == (24, 38)
  expect y_span(lines[2].runs[1].bounds) == (57, 71)
}

test "on a grid of the line height, a superscript or a subscript skips no grid line" {
  lines = lay_out(lines_with_scripts(), spaced_font, Options { grid: Grid { step: 24 } }).lines
  expect lines.map(levels) == [(7, 24, 31), (31, 48, 55), (55, 72, 79)]
}

test "an odd leading has its larger half below, and a small line height takes nothing away" {
  layout = lay_out(
    lines_of([[leaf(30, 8, line_height: 45)], [leaf(30, 8, line_height: 20)], []]),
    spaced_font,
    Options { gap: 2 },
  )
  expect layout.lines.map(levels) == [(0, 33, 45), (47, 77, 85), (87, 104, 111)]
  expect [46, 47, 86, 87].map(y => layout.line_at(y)) == [0, 1, 1, 2]
}

test "a tied run's room is what touches the edge, and what enlarges the line" {
  lines = lay_out(
    lines_of([[leaf(22, 0, :top)], [leaf(22, 0, :top, line_height: 30)]]),
    spaced_font,
  ).lines
  expect lines.map(levels) == [(0, 17, 24), (24, 41, 54)]
  expect lines.map(line => y_span(line.runs[0].bounds)) == [(0, 22), (28, 50)]
  expect lines.map(line => y_span(line.runs[0].content)) == [(0, 22), (28, 50)]
}

test "the text stays by the tied run with the taller room" {
  expect levels(one_line([leaf(30, 0, :top), leaf(10, 0, :bottom, line_height: 40)])) == (0, 37, 40)
}

test "a line height isn't inherited" {
  box = Run.box(1, Metrics { ascent: 12, descent: 3, line_height: 41 }, [leaf(8, 2, :raise(17))])
  expect levels(one_line([box])) == (0, 25, 41)
}
