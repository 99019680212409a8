import baselines { Line, Piece, PlacedRun, Run, lay_out }
import ./helpers { leaf, rect, small_font }

const link = 1

fn link_around(take run: Run) -> Run { Run.box(link, small_font, [run]) }

fn link_pieces(lines: [Line]) -> List<Piece> {
  lay_out(lines, small_font).pieces().filter(piece => piece.id == link)
}

test "a run that crosses three lines has one start, one end, and a running offset" {
  pieces = link_pieces([
    Line { runs: [Run.leaf(2, small_font, 40), link_around(Run.leaf(3, small_font, 20))] },
    Line { runs: [link_around(leaf(30, 3))] },
    Line { runs: [link_around(Run.leaf(4, small_font, 5)), Run.leaf(5, small_font, 9)] },
  ])

  expect pieces.map(piece => piece.bounds)
    == [rect(40, 0, 60, 15), rect(0, 33, 10, 48), rect(0, 48, 5, 63)]
  expect pieces.map(piece => (piece.line, piece.baseline)) == [(0, 12), (1, 45), (2, 60)]
  expect pieces.map(piece => (piece.is_first, piece.is_last))
    == [(true, false), (false, false), (false, true)]
  expect pieces.map(piece => (piece.offset, piece.whole_width)) == [(0, 35), (20, 35), (30, 35)]
}

test "a run that isn't broken is one piece with both ends" {
  [piece] = link_pieces([Line { runs: [link_around(leaf(1, 1))] }]) else panic("not one piece")
  expect piece.is_first and piece.is_last and piece.offset == 0 and piece.whole_width == 10
}

test "a run carries on past an empty part, an empty line or another run" {
  part = link_around(leaf(1, 1))
  pieces = link_pieces([
    Line { runs: [Run.box(link, small_font, [])] },
    Line { runs: [] },
    Line { runs: [part, leaf(1, 1), part] },
  ])
  expect pieces.map(piece => (piece.is_first, piece.is_last, piece.offset))
    == [(true, false, 0), (false, false, 0), (false, true, 10)]
}

fn is_inner(run: PlacedRun, runs: [PlacedRun]) -> Bool {
  var parent = run.parent
  while parent is some(box) {
    if runs[box].id == run.id { return true }
    parent = runs[box].parent
  }

  false
}

test "each piece agrees with a search of the others" (lines: List<Line>) {
  layout = lay_out(lines, small_font)
  pieces = layout.pieces()
  runs = layout.lines.flat_map(line => line.runs)
  expect pieces.map(piece => (piece.id, piece.bounds, piece.baseline))
    == runs.map(run => (run.id, run.bounds, run.baseline))
  for at, line in layout.lines {
    expect pieces.count(piece => piece.line == at) == line.runs.size
  }

  expect pieces.map(piece => piece.line).is_sorted()

  // The parts are linked as if the inner runs weren't there.
  is_part = layout.lines.flat_map(line => line.runs.map(run => not is_inner(run, line.runs)))
  part_indexes = List.filled_by(runs.size, at => at).filter(at => is_part[at])
  parts = part_indexes.map(at => runs[at])
  for at, piece in part_indexes.map(index => pieces[index]) {
    earlier = parts[..at].filter(run => run.id == piece.id)
    onward = parts[at..].filter(run => run.id == piece.id)
    expect piece.is_first == earlier.is_empty() and piece.is_last == (onward.size == 1)
    expect piece.offset == earlier.sum(run => run.bounds.right - run.bounds.left)
    expect piece.whole_width == piece.offset + onward.sum(run => run.bounds.right - run.bounds.left)
  }
}
