// Examples of how runs that share an id are linked. pieces_model.tests has the generated ones.

import baselines { Line, Piece, Run, lay_out }
import ./helpers { font, leaf, lines_of, link_of, pad, rect, small_font, x_span }

const link = 1

fn link_around(take run: Run) -> Run { Run.box(link, small_font, [run]) }

fn link_pieces(lines: [Line]) -> List<Piece> {
  lay_out(lines, small_font).pieces().filter(piece => piece.id == link)
}

test "a run that crosses three lines has one start, one end, and a running offset" {
  pieces = link_pieces([
    Line { runs: [Run.leaf(2, small_font, 40), link_around(Run.leaf(3, small_font, 20))] },
    Line { runs: [link_around(leaf(30, 3))] },
    Line { runs: [link_around(Run.leaf(4, small_font, 5)), Run.leaf(5, small_font, 9)] },
  ])

  expect pieces.map(piece => piece.bounds)
    == [rect(40, 0, 60, 15), rect(0, 33, 10, 48), rect(0, 48, 5, 63)]
  expect pieces.map(piece => (piece.line, piece.baseline)) == [(0, 12), (1, 45), (2, 60)]
  expect pieces.map(piece => (piece.is_first, piece.is_last))
    == [(true, false), (false, false), (false, true)]
  expect pieces.map(piece => (piece.offset, piece.whole_width)) == [(0, 35), (20, 35), (30, 35)]
}

test "a run that isn't broken is one piece with both ends" {
  [piece] = link_pieces([Line { runs: [link_around(leaf(1, 1))] }]) else panic("not one piece")
  expect piece.is_first and piece.is_last and piece.offset == 0 and piece.whole_width == 10
}

test "a run carries on past an empty part, an empty line or another run" {
  part = link_around(leaf(1, 1))
  pieces = link_pieces([
    Line { runs: [Run.box(link, small_font, [])] },
    Line { runs: [] },
    Line { runs: [part, leaf(1, 1), part] },
  ])
  expect pieces.map(piece => (piece.is_first, piece.is_last, piece.offset))
    == [(true, false, 0), (false, false, 0), (false, true, 10)]
}

test "a link is one run within a call, and a whole run in each of two" {
  part = Run.leaf(9, font, 30, padding: pad(4, 0, 4, 0))
  lines = lines_of([[part], [part]])
  together = lay_out(lines, font).pieces()
  expect together.map(piece => piece.bounds.width()) == [34, 34]
  expect together.map(link_of) == [(9, :start, 0, 68), (9, :end, 34, 68)]

  apart = lay_out(each(lines[..1], lines[1..]), font).pieces()
  expect apart.map(piece => (piece.bounds.width(), link_of(piece))) == [(38, (9, :both, 0, 38))]
}

// The rest are about inner runs, which are inside a box with their own id.

fn pieces_of(take runs: List<Run>, left: Int = 0) -> List<Piece> {
  lay_out([Line { runs, left }], font).pieces()
}

test "a link that shares its id with its own text keeps both ends" {
  pieces = pieces_of([Run.box(9, font, [Run.leaf(9, font, 30), Run.leaf(2, font, 20)])])
  expect pieces.map(link_of) == [(9, :both, 0, 50), (9, :neither, 0, 50), (2, :both, 0, 20)]
  expect pieces.map(piece => x_span(piece.bounds)) == [(0, 50), (0, 30), (30, 50)]
}

test "an inner run's offset carries on from that of its part, on any line" {
  lines = [
    Line { runs: [Run.leaf(1, font, 50), Run.box(9, font, [Run.leaf(9, font, 30)])] },
    Line { runs: [Run.box(9, font, [Run.leaf(3, font, 20), Run.leaf(9, font, 6)])] },
  ]
  expect lay_out(lines, font).pieces().filter(piece => piece.id == 9).map(link_of)
    == [(9, :start, 0, 56), (9, :neither, 0, 56), (9, :end, 30, 56), (9, :neither, 50, 56)]
}

test "a run is an inner one at any depth, whatever its alignment and the boxes between" {
  between = Run.box(5, font, [Run.leaf(2, font, 4), Run.box(9, font, [Run.leaf(9, font, 7)], :top)])
  pieces =
    pieces_of([Run.box(9, font, [Run.leaf(1, font, 10), between, Run.leaf(3, font, 9)])], left: 100)
  nines = pieces.filter(piece => piece.id == 9)
  expect nines.map(link_of) == [(9, :both, 0, 30), (9, :neither, 14, 30), (9, :neither, 14, 30)]
  expect nines.map(piece => x_span(piece.bounds)) == [(100, 130), (114, 121), (114, 121)]
  expect link_of(pieces[2]) == (5, :both, 0, 11)
}

test "a run that follows a box with its id is the next part" {
  expect pieces_of([Run.box(9, font, [Run.leaf(9, font, 30)]), Run.leaf(9, font, 5)]).map(link_of)
    == [(9, :start, 0, 35), (9, :neither, 0, 35), (9, :end, 30, 35)]
}

test "a run in a box with another id is a part" {
  expect pieces_of([
    Run.box(5, font, [Run.leaf(9, font, 10)]),
    Run.box(9, font, [Run.leaf(5, font, 20)]),
  ]).map(link_of) == [(5, :start, 0, 30), (9, :start, 0, 30), (9, :end, 10, 30), (5, :end, 10, 30)]
}

test "of two runs with the same bounds, only the one in the box is an inner run" {
  pieces = pieces_of([
    Run.box(9, font, [Run.leaf(1, font, 8), Run.leaf(9, font, 0)]),
    Run.leaf(9, font, 0),
  ])
  expect pieces.map(link_of)
    == [(9, :start, 0, 8), (1, :both, 0, 8), (9, :neither, 8, 8), (9, :end, 8, 8)]
  expect pieces[2].bounds == pieces[3].bounds
}

test "a piece says whether it's an inner run or a middle part" {
  pieces = pieces_of([
    Run.leaf(9, font, 1),
    Run.box(9, font, [Run.box(5, font, [Run.leaf(9, font, 2)])]),
    Run.leaf(9, font, 3),
  ])
  expect pieces.map(piece => piece.is_inner) == [false, false, false, true, false]
}

test "65,536 nested boxes with one id count the widest leaves once" {
  var nest = Run.box(1, font, List.filled(32_768, Run.leaf(2, font, 1 << 32)))
  for _ in 1..65_536 { nest = Run.box(1, font, [nest]) }
  pieces = pieces_of([nest])
  expect pieces.size == 65_536 + 32_768
  expect pieces.all(piece => piece.whole_width == 1 << 47)
  expect link_of(pieces[0]) == (1, :both, 0, 1 << 47)
  expect pieces[1..65_536].all(piece => link_of(piece) == (1, :neither, 0, 1 << 47))
}

test "two ids that take turns as the outer box each have their own parts and inner runs" {
  inner = pad(8, 0, 8, 0)
  words: List<Run> = [Run.leaf(5, font, 20, padding: inner), Run.leaf(9, font, 10, padding: inner)]
  first = Run.box(9, font, [Run.leaf(9, font, 30, padding: inner)], padding: pad(4, 0, 6, 0))
  second = Run.box(9, font, words, padding: pad(3, 0, 7, 0))
  lines = lines_of([
    [Run.leaf(1, font, 50), first],
    [],
    [Run.box(5, font, [second], padding: pad(1, 0, 2, 0))],
  ])

  pieces = lay_out(lines, font).pieces()[1..]
  expect pieces.map(piece => (piece.line, x_span(piece.bounds), link_of(piece))) == [
    (0, (50, 84), (9, :start, 0, 71)),
    (0, (54, 84), (9, :neither, 4, 71)),
    (2, (0, 40), (5, :both, 0, 40)),
    (2, (1, 38), (9, :end, 34, 71)),
    (2, (1, 21), (5, :neither, 1, 40)),
    (2, (21, 31), (9, :neither, 54, 71)),
  ]
  expect pieces.map(piece => piece.is_inner) == [false, true, false, false, true, true]
}

test "an empty box can be a run's end, and is as wide as its right padding" {
  padding = pad(4, 0, 6, 0)
  lines = lines_of([
    [Run.leaf(9, font, 30, padding: padding)],
    [Run.box(9, font, [], padding: padding), Run.leaf(1, font, 50)],
  ])
  layout = lay_out(lines, font)
  expect layout.pieces().map(piece => x_span(piece.bounds)) == [(0, 34), (0, 6), (6, 56)]
  expect layout.pieces().map(link_of) == [(9, :start, 0, 40), (9, :end, 34, 40), (1, :both, 0, 50)]
  expect x_span(layout.lines[1].runs[0].content) == (0, 0)
}
