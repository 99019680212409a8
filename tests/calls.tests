// Each call is one whole paragraph, and knows nothing of the one before.

import baselines { Grid, Options, Run, lay_out }
import ./helpers { font, lines_of, link_of, pad }

test "a link is one run within a call, and a whole run in each of two" {
  link = Run.leaf(9, font, 30, padding: pad(4, 0, 4, 0))
  lines = lines_of([[link], [link]])
  together = lay_out(lines, font).pieces()
  expect together.map(piece => piece.bounds.width()) == [34, 34]
  expect together.map(link_of) == [(9, :start, 0, 68), (9, :end, 34, 68)]

  apart = lay_out(each(lines[..1], lines[1..]), font).pieces()
  expect apart.map(piece => (piece.bounds.width(), link_of(piece))) == [(38, (9, :both, 0, 38))]
}

test "a line that moved up doesn't when it's the first of a call" {
  code_span = Run.leaf(2, font, 100, padding: pad(0, 3, 0, 3))
  lines = lines_of([[Run.leaf(1, font, 100)], [code_span], [Run.leaf(3, font, 100)]])
  options = Options { gap: 5, grid: Grid { step: 24, tolerance: 3 } }
  expect lay_out(lines, font, options).lines.map(line => line.baseline) == [24, 48, 72]
  expect lay_out(lines[1..], font, Options { ..options, top: 33 }).lines.map(line => line.baseline)
    == [72, 96]
}
