import baselines { Caret, Line, Metrics, Padding, Run, lay_out }
import ./helpers { font, leaf, levels, lines_of, one_line, pad, rect, spaced_font, x_span, y_span }

test "a tied run's padding is part of its room" {
  icon = Run.leaf(2, Metrics { ascent: 22 }, 10, :bottom, Padding { top: 2, bottom: 2 })
  line = one_line([icon], spaced_font)
  expect levels(line) == (0, 19, 26)
  expect y_span(line.runs[0].bounds) == (0, 26) and y_span(line.runs[0].content) == (2, 24)
}

test "a room has the larger of leading and padding on each side, and neither moves a superscript" {
  metrics = Metrics { ..spaced_font, line_height: 40 }
  padding = Padding { top: 12, bottom: 5 }
  line = one_line([Run.box(1, metrics, [leaf(11, 3, :superscript)], padding: padding)], spaced_font)
  expect levels(line) == (0, 27, 42)
  expect y_span(line.runs[0].bounds) == (0, 36) and y_span(line.runs[0].content) == (12, 31)
  expect line.runs[1].baseline == 21
}

test "a padded run is aligned by its content, and its line grows to hold the padding" {
  line = one_line(
    [Run.leaf(1, Metrics { ascent: 8, descent: 2 }, 10, :text_top, pad(1, 3, 2, 0))],
    spaced_font,
  )
  expect line.bounds == rect(0, 0, 13, 25) and line.baseline == 18
  expect line.runs[0].baseline == 11
  expect line.runs[0].bounds == rect(0, 0, 13, 13) and line.runs[0].content == rect(1, 3, 11, 13)
}

fn padded_box(take runs: List<Run>) -> Run {
  Run.box(9, spaced_font, runs, padding: pad(4, 2, 6, 2))
}

test "a broken run is padded at its start and its end, and not at the breaks" {
  lines = lines_of([
    [Run.leaf(1, spaced_font, 50), padded_box([Run.leaf(2, spaced_font, 30)])],
    [padded_box([Run.leaf(3, spaced_font, 70)])],
    [padded_box([Run.leaf(4, spaced_font, 20)]), Run.leaf(5, spaced_font, 10)],
  ])
  layout = lay_out(lines, spaced_font)
  expect layout.lines.map(line => line.baseline) == [17, 41, 65]

  boxes = layout.pieces().filter(piece => piece.id == 9)
  expect boxes.map(piece => piece.bounds)
    == [rect(50, 0, 84, 23), rect(0, 24, 70, 47), rect(0, 48, 26, 71)]
  expect boxes.map(piece => (piece.offset, piece.whole_width)) == [(0, 130), (34, 130), (104, 130)]

  leaves = layout.pieces().filter(piece => piece.id is 2..=5)
  expect leaves.map(piece => piece.bounds.left) == [54, 0, 0, 26]
  expect layout.selection(Caret { line: 0, x: 60 }, Caret { line: 2, x: 100 })
    == [rect(60, 0, 84, 24), rect(0, 24, 70, 48), rect(0, 48, 36, 72)]
}

test "an inner run has no padding at its sides, and an empty box has both" {
  empty = Run.box(5, spaced_font, [], padding: pad(1, 0, 2, 0))
  layout = lay_out(
    lines_of([[padded_box([Run.leaf(9, spaced_font, 30, padding: pad(4, 2, 6, 2)), empty])]]),
    spaced_font,
  )
  runs = layout.lines[0].runs
  expect runs.map(run => x_span(run.bounds)) == [(0, 43), (4, 34), (34, 37)]
  expect runs.map(run => x_span(run.content)) == [(4, 37), (4, 34), (35, 35)]

  pieces = layout.pieces()
  expect pieces.map(piece => piece.is_inner) == [false, true, false]
  expect pieces[1].bounds == rect(4, 0, 34, 23)
  expect pieces[1].offset == 4 and pieces[1].whole_width == 43
}

test "a start or an end that has no padding doesn't pass its turn to another part" {
  lines = lines_of([
    [Run.leaf(1, spaced_font, 10)],
    [Run.leaf(1, spaced_font, 10, padding: pad(4, 0, 6, 0))],
    [],
    [Run.leaf(1, spaced_font, 0)],
  ])
  expect lay_out(lines, spaced_font).lines.map(line => line.bounds.right) == [10, 10, 0, 0]
}

test "a paragraph's only padding may be on one side, deep in its last line" {
  deep = Run.leaf(1, spaced_font, 10, padding: each(Padding { left: 3 }, Padding { right: 3 }))
  nest = Run.box(2, spaced_font, [
    Run.leaf(3, spaced_font, 0),
    Run.box(4, spaced_font, [deep]),
    Run.box(5, spaced_font, []),
  ])
  expect lay_out(
    lines_of([[Run.leaf(6, spaced_font, 10)], [nest]]),
    spaced_font,
  ).lines[1].bounds.right == 13
}

test "a line height and all four paddings can be the largest size" {
  n = 1 << 32
  metrics = Metrics { ascent: n, descent: n, line_height: n }
  part = Run.leaf(1, metrics, n, padding: pad(n, n, n, n))
  layout = lay_out(List.filled(3, Line { runs: [part] }), spaced_font)
  expect layout.lines.map(levels)
    == [(0, 2 * n, 4 * n), (4 * n, 6 * n, 8 * n), (8 * n, 10 * n, 12 * n)]
  expect layout.pieces().map(piece => (piece.bounds.width(), piece.offset, piece.whole_width))
    == [(2 * n, 0, 5 * n), (n, 2 * n, 5 * n), (2 * n, 3 * n, 5 * n)]
}

test "runs with one id are one run, however far apart, so separate ones need different ids" {
  padding = pad(4, 0, 4, 0)
  spans = [7, 8].map(id => {
    line = Line {
      runs: [
        Run.leaf(7, font, 30, padding: padding),
        Run.leaf(1, font, 100),
        Run.leaf(id, font, 30, padding: padding),
      ],
    }

    runs = lay_out([line], font).lines[0].runs
    (x_span(runs[0].bounds), x_span(runs[2].bounds))
  })

  expect spans == [((0, 34), (134, 168)), ((0, 38), (138, 176))]
}
