// Links the parts of runs that cross lines, for drawing their backgrounds, borders and underlines.

part of baselines

pub data Piece {
  id: Int,
  line: Size,
  // This has the run's own reach, whatever is inside it.
  bounds: Rect,
  baseline: Int,
  // Whether the run really starts or ends here. A border or a rounded corner goes only on those
  // sides.
  is_first: Bool,
  is_last: Bool,
  // The width of the run's earlier pieces, and of all of them, so that a gradient or a dashed line
  // can carry on across a break.
  offset: Int,
  whole_width: Int,
}

// Returns a piece for each placed run, in the order to paint them, with a box before its contents.
// Runs that share an id are taken to be parts of one run.
pub fn Layout.pieces(self) -> List<Piece> {
  var pieces = List<Piece>()
  for line_index, line in @lines {
    for run in line.runs { pieces.push(run.as_whole_piece(line_index)) }
  }

  link_parts(edit pieces)
  pieces
}

fn PlacedRun.as_whole_piece(self, line: Size) -> Piece {
  Piece {
    id: @id,
    line,
    bounds: @bounds,
    baseline: @baseline,
    is_first: true,
    is_last: true,
    offset: 0,
    whole_width: @bounds.width(),
  }
}

fn link_parts(edit pieces: [Piece]) {
  var widths = Map<Int, Int>()
  for edit piece in pieces {
    earlier = widths.get(piece.id)
    piece.is_first = earlier is none
    piece.offset = earlier else 0
    widths[piece.id] = piece.offset + piece.bounds.width()
  }

  var seen = Set<Int>()
  for edit piece in reverse pieces {
    piece.is_last = seen.add(piece.id)
    piece.whole_width = widths[piece.id]
  }
}
