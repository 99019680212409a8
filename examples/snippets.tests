// Runs the code in README.md that isn't a whole program.

import baselines { Grid, Line, Metrics, Options, Padding, Run, lay_out }
import ../test/helpers { font }

test "the snippet of a line height and padding gives a span that fits in the leading" {
  body = Metrics { ascent: 15, descent: 4, line_height: 24 }
  padding = Padding { left: 4, top: 2, right: 6, bottom: 2 }
  code_span = Run.box(9, body, [Run.leaf(2, body, width: 30)], padding: padding)

  bounds = lay_out([Line { runs: [code_span] }], body).lines[0].bounds
  expect bounds.width() == 40 and bounds.height() == 24
}

test "the snippet of a tolerance gives the baselines that README.md says" {
  options = Options { gap: 5, grid: Grid { step: 24, tolerance: 3 } }

  unpadded = Line { runs: [Run.leaf(1, font, 100)] }
  padded = Line { runs: [Run.leaf(2, font, 100, padding: Padding { top: 3, bottom: 3 })] }
  lines = [unpadded, padded, unpadded]
  strict = Options { ..options, grid: Grid { step: 24 } }
  expect lay_out(lines, font, strict).lines.map(line => line.baseline) == [24, 72, 120]
  expect lay_out(lines, font, options).lines.map(line => line.baseline) == [24, 48, 72]
}
