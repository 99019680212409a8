// Each call is one whole paragraph, and knows nothing of the one before.

import baselines { Grid, Options, Piece, Run, lay_out }
import ./helpers { font, lines_of, pad }

// Returns a piece's width, whether it's a start and an end, its offset and its whole width.
fn link_of(piece: Piece) -> (Int, Bool, Bool, Int, Int) {
  (piece.bounds.width(), piece.is_first, piece.is_last, piece.offset, piece.whole_width)
}

test "a link is one run within a call, and a whole run in each of two" {
  link = Run.leaf(9, font, 30, padding: pad(4, 0, 4, 0))
  lines = lines_of([[link], [link]])
  expect lay_out(lines, font).pieces().map(link_of)
    == [(34, true, false, 0, 68), (34, false, true, 34, 68)]
  expect lay_out(each(lines[..1], lines[1..]), font).pieces().map(link_of)
    == [(38, true, true, 0, 38)]
}

test "a line that moved up doesn't when it's the first of a call" {
  code_span = Run.leaf(2, font, 100, padding: pad(0, 3, 0, 3))
  lines = lines_of([[Run.leaf(1, font, 100)], [code_span], [Run.leaf(3, font, 100)]])
  options = Options { gap: 5, grid: Grid { step: 24, tolerance: 3 } }
  expect lay_out(lines, font, options).lines.map(line => line.baseline) == [24, 48, 72]
  expect lay_out(lines[1..], font, Options { ..options, top: 33 }).lines.map(line => line.baseline)
    == [72, 96]
}
