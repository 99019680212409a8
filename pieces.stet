// Links the parts of runs that cross lines, for drawing their backgrounds, borders and underlines.

part of baselines

pub data Piece {
  id: Int,
  line: Size,
  // This has the run's own reach, whatever is inside it.
  bounds: Rect,
  baseline: Int,
  // Whether the run really starts or ends here. A border or a rounded corner goes only on those
  // sides.
  is_first: Bool,
  is_last: Bool,
  // How far along the whole run this piece begins, and the width of all the run's parts, so that a
  // gradient or a dashed line can carry on across a break.
  offset: Int,
  whole_width: Int,
}

// Returns a piece for each placed run, in the order to paint them, with a box before its contents.
// Runs that share an id are taken to be parts of one run. But one that's inside a box with its id
// is an inner run, which is never a start or an end, and adds no width.
pub fn Layout.pieces(self) -> List<Piece> {
  spec runs = nodes_in(@lines)

  claim never panics except [too_large]
  claim if @lines.sum(line => line.runs.size) <= safe_count { too_large never called }
  claim result.size == @lines.sum(line => line.runs.size)
  claim are_pieces_of(result, runs)
  claim every at, piece in result {
    starts_right(piece, runs, at) and ends_right(piece, runs, at)
  }

  // Whichever runs count as parts, no border is lost or doubled, no gradient runs out, and no
  // stretch of a line has two places in one run.
  claim every piece in result { has_both_ends(result, piece.id) }
  claim every piece in result {
    0 <= piece.offset and piece.offset + width_of(piece.bounds) <= piece.whole_width
  }

  claim every at, piece in result {
    every earlier in 0..at { agree_where_they_overlap(result[earlier], piece) }
  }

  var pieces = List<Piece>(), parents = List<Size?>()
  for line_index, line in @lines {
    start = pieces.size
    for run in line.runs {
      pieces.push(run.as_whole_piece(line_index))
      parents.push(run.parent.map(box => start + box))
    }
  }

  link_parts(edit pieces, last_inside(parents))
  pieces
}

fn PlacedRun.as_whole_piece(self, line: Size) -> Piece {
  Piece {
    id: @id,
    line,
    bounds: @bounds,
    baseline: @baseline,
    is_first: true,
    is_last: true,
    offset: 0,
    whole_width: @bounds.width(),
  }
}

// Returns the index of the last run inside each run, at any depth, or its own if there's none. A
// box's contents come right after it, so they're just the runs from there to that index.
fn last_inside(parents: [Size?]) -> List<Size> {
  var last = List<Size>.filled_by(parents.size, at => at)
  for at, parent in reverse parents {
    if parent is some(box) { last[box] = max(last[box], last[at]) }
  }

  last
}

// The index of an id's latest part, and the width of all its parts so far.
data Tally { part: Size, width: Int }

fn link_parts(edit pieces: [Piece], last_inside: [Size]) {
  var tallies = Map<Int, Tally>()
  for at in 0..pieces.size {
    Piece { id, bounds, .. } = pieces[at]
    earlier = tallies.get(id)
    pieces[at].is_first = earlier is none

    // No part is inside another with its id, so only the latest one can be around this run.
    if earlier is some(Tally { part, .. }) and at <= last_inside[part] {
      pieces[at].offset = pieces[part].offset + (bounds.left - pieces[part].bounds.left)
    } else {
      offset = earlier?.width else 0
      pieces[at].offset = offset
      tallies[id] = Tally { part: at, width: offset.checked_add(bounds.width()) else too_large() }
    }
  }

  for at, edit piece in pieces {
    tally = tallies[piece.id]
    piece.is_last = at == tally.part
    piece.whole_width = tally.width
  }
}
