import baselines { Caret, Grid, Layout, Line, Metrics, Options, Run, lay_out }
import ./helpers { font, leaf, levels, lines_of, pad, rect, small_font, spaced_font, y_span }

const empty_line = Line { runs: [] }

fn baselines_of(lines: [Line], options: Options) -> List<Int> {
  lay_out(lines, small_font, options).lines.map(line => line.baseline)
}

test "a tall line skips grid lines, and keeps its height" {
  layout = lay_out([empty_line, Line { runs: [leaf(25, 3)] }, empty_line], small_font, Options {
    grid: Grid { step: 20 },
  })

  expect layout.lines.map(levels) == [(8, 20, 23), (35, 60, 63), (68, 80, 83)]
}

test "a baseline that's already on the grid stays, unless the gap pushes it off" {
  grid = Grid { step: 15, origin: 12 }
  expect baselines_of([empty_line, empty_line], Options { grid }) == [12, 27]
  expect baselines_of([empty_line, empty_line], Options { grid, gap: 1 }) == [12, 42]
}

test "the grid goes on above its origin, and above zero" {
  grid = Grid { step: 20, origin: 1005 }
  expect baselines_of([empty_line, empty_line], Options { top: -50, grid }) == [-35, -15]
}

test "only the line's own baseline snaps, and tied runs move with their line" {
  runs: List<Run> = [leaf(30, 0, :bottom), leaf(4, 1, :top), leaf(4, 1, :raise(3))]
  line = lay_out([Line { runs }], small_font, Options { grid: Grid { step: 20 } }).lines[0]
  expect levels(line) == (13, 40, 43)
  expect line.runs.map(run => run.baseline) == [43, 17, 37]
}

test "a paragraph may be as far from the grid's origin as their types allow" {
  top = each(1 << 60, -(1 << 60))
  grid = Grid { step: 1 << 32, origin: -top }
  expect baselines_of([empty_line], Options { top, grid }) == [top + (1 << 32)]
}

// The rest are about a grid's tolerance.

const word = Run.leaf(1, font, 100)
const code_span = Run.leaf(2, font, 100, padding: pad(0, 3, 0, 3))

fn options_with(tolerance: Int) -> Options {
  Options { gap: 5, grid: Grid { step: 24, tolerance } }
}

// Gives each run a line of its own.
fn stack(runs: [Run], options: Options) -> Layout {
  lay_out(runs.map(run => Line { runs: [run] }), font, options)
}

test "a line that misses the grid by no more than the tolerance moves up to it" {
  layout = stack([word, code_span, word], options_with(3))
  expect layout.lines.map(levels) == [(9, 24, 28), (30, 48, 55), (57, 72, 76)]
  expect layout.pieces().map(piece => y_span(piece.bounds)) == [(9, 28), (30, 55), (57, 76)]
}

test "selecting and pointing go by where the grid moves the lines" {
  layout = stack([word, code_span, word], options_with(3))
  expect layout.selection(Caret { line: 0, x: 10 }, Caret { line: 2, x: 20 })
    == [rect(10, 9, 100, 30), rect(0, 30, 100, 57), rect(0, 57, 20, 76)]
  expect [29, 30, 56, 57].map(y => layout.line_at(y)) == [0, 1, 1, 2]
}

test "a line that misses by more than the tolerance moves down" {
  grid = each(Grid { step: 24, tolerance: 2 }, Grid { step: 24 })
  expect stack([word, code_span, word], Options { gap: 5, grid }).lines.map(levels)
    == [(9, 24, 28), (54, 72, 79), (105, 120, 124)]
}

test "a paragraph's first line never moves up" {
  expect stack([word, word], Options { ..options_with(3), top: 10 }).lines.map(levels)
    == [(33, 48, 52), (57, 72, 76)]
}

test "a line above the grid's origin moves up or down by its miss, as one below it does" {
  options = Options { top: -100, gap: 5, grid: Grid { step: 24, origin: -7, tolerance: 4 } }
  expect stack([leaf(15, 4), leaf(19, 4), leaf(20, 4)], options).lines.map(levels)
    == [(-94, -79, -75), (-74, -55, -51), (-27, -7, -3)]
}

test "a tolerance of more than a step only reaches the nearest grid line" {
  options = Options { gap: 10, grid: Grid { step: 4, tolerance: 10 } }
  expect stack([leaf(15, 4), leaf(15, 4), leaf(18, 4)], options).lines.map(levels)
    == [(1, 16, 20), (29, 44, 48), (58, 76, 80)]
}

test "shifted and tied runs move up with their line" {
  superscript = Run.leaf(3, Metrics { ascent: 11, descent: 3 }, 10, :superscript)
  icon = Run.leaf(4, Metrics { ascent: 22 }, 22, :bottom)
  line = lay_out(lines_of([[word], [word, superscript, icon]]), font, options_with(3)).lines[1]
  expect levels(line) == (30, 48, 52)
  expect line.runs[1].baseline == 42
  expect y_span(line.runs[2].bounds) == (30, 52)
}

test "a line may move up until it touches the one before, but moves down rather than overlap it" {
  options = options_with(each(6, 1 << 32))
  expect stack([word, leaf(20, 4)], options).lines.map(levels) == [(9, 24, 28), (28, 48, 52)]
  expect stack([word, leaf(21, 4)], options).lines.map(levels) == [(9, 24, 28), (51, 72, 76)]
}

test "with a line height in place of the gap, there's no room to move up into" {
  options = Options { grid: Grid { step: 24, tolerance: 3 } }
  expect lay_out(lines_of([[word], [code_span], [word]]), spaced_font, options).lines.map(levels)
    == [(7, 24, 31), (54, 72, 79), (79, 96, 103)]
}

test "no tolerance moves a line up into empty leading" {
  runs = [word, code_span, word].map(run => Run { ..run, metrics: spaced_font })
  options = Options { grid: Grid { step: 24, tolerance: each(0, 3, 1 << 32) } }
  layout = lay_out(runs.map(run => Line { runs: [run] }), spaced_font, options)
  expect layout.lines.map(line => line.baseline) == [24, 72, 96]
}

test "a line can move up if some of the font's line height is given to the gap" {
  options = Options { gap: 3, grid: Grid { step: 24, tolerance: 3 } }
  layout =
    lay_out(lines_of([[word], [code_span], [word]]), Metrics { ..font, line_height: 21 }, options)
  expect layout.lines.map(levels) == [(8, 24, 29), (30, 48, 55), (56, 72, 77)]
}

test "the largest tolerance covers the largest miss, at either end of the coordinates" {
  top = each(1 << 60, -(1 << 60))
  step = 1 << 32
  options = Options { top, gap: step, grid: Grid { step, origin: -top, tolerance: step } }
  expect stack([word, leaf(step - 5, 4)], options).lines.map(line => line.baseline - top)
    == [step, 2 * step]
}

test "a top run inside a bottom box keeps to its own edge when its line moves up" {
  icon = Run.leaf(4, Metrics { ascent: 6 }, 10, :top)
  box = Run.box(3, font, [icon], :bottom, pad(0, 2, 0, 1))
  lines = lay_out(lines_of([[word], [Run.leaf(2, font, 100), box]]), font, options_with(3)).lines
  expect lines.map(levels) == [(9, 24, 28), (30, 48, 52)]
  expect y_span(lines[1].runs[1].bounds) == (30, 52) and lines[1].runs[1].baseline == 47
  expect y_span(lines[1].runs[2].bounds) == (30, 36)
}

test "a line that moves up in a whole paragraph moves down if a separate call starts with it" {
  lines = lines_of([[word], [code_span], [Run.leaf(3, font, 100)]])
  options = options_with(3)
  expect lay_out(lines, font, options).lines.map(line => line.baseline) == [24, 48, 72]
  expect lay_out(lines[1..], font, Options { ..options, top: 33 }).lines.map(line => line.baseline)
    == [72, 96]
}
