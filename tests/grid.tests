import baselines { Grid, Line, Options, Run, lay_out }
import ./helpers { leaf, levels, small_font }

const empty_line = Line { runs: [] }

fn baselines_of(lines: [Line], options: Options) -> List<Int> {
  lay_out(lines, small_font, options).lines.map(line => line.baseline)
}

test "a tall line skips grid lines, and keeps its height" {
  layout = lay_out([empty_line, Line { runs: [leaf(25, 3)] }, empty_line], small_font, Options {
    grid: Grid { step: 20 },
  })

  expect layout.lines.map(levels) == [(8, 20, 23), (35, 60, 63), (68, 80, 83)]
}

test "a baseline that's already on the grid stays, unless the gap pushes it off" {
  grid = Grid { step: 15, origin: 12 }
  expect baselines_of([empty_line, empty_line], Options { grid }) == [12, 27]
  expect baselines_of([empty_line, empty_line], Options { grid, gap: 1 }) == [12, 42]
}

test "the grid goes on above its origin, and above zero" {
  grid = Grid { step: 20, origin: 1005 }
  expect baselines_of([empty_line, empty_line], Options { top: -50, grid }) == [-35, -15]
}

test "only the line's own baseline snaps, and tied runs move with their line" {
  runs: List<Run> = [leaf(30, 0, :bottom), leaf(4, 1, :top), leaf(4, 1, :raise(3))]
  line = lay_out([Line { runs }], small_font, Options { grid: Grid { step: 20 } }).lines[0]
  expect levels(line) == (13, 40, 43)
  expect line.runs.map(run => run.baseline) == [43, 17, 37]
}

test "a paragraph may be as far from the grid's origin as their types allow" {
  top = each(1 << 60, -(1 << 60))
  grid = Grid { step: 1 << 32, origin: -top }
  expect baselines_of([empty_line], Options { top, grid }) == [top + (1 << 32)]
}
