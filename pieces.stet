// Links the parts of runs that cross lines, for drawing their backgrounds, borders and underlines.

part of baselines

pub data Piece {
  id: Int,
  line: Size,
  // This has the run's own reach and padding, whatever is inside it.
  bounds: Rect,
  baseline: Int,
  // Whether the run really starts or ends here. A border or a rounded corner goes only on those
  // sides.
  is_first: Bool,
  is_last: Bool,
  // Whether the run is inside a box with its id, whose piece already spans this stretch of the
  // line.
  is_inner: Bool = false,
  // How far along the whole run this piece begins, and the width of all the run's parts, so that a
  // gradient or a dashed line can carry on across a break.
  offset: Int,
  whole_width: Int,
}

// Returns a piece for each placed run, in the order to paint them, with a box before its contents.
// Runs that share an id are taken to be parts of one run. But one that's inside a box with its id
// is an inner run, which is never a start or an end, and adds no width.
pub fn Layout.pieces(self) -> List<Piece> {
  spec runs = nodes_in(@lines)

  claim never panics except [too_large]
  claim if @lines.sum(line => line.runs.size) <= safe_count { too_large never called }
  claim result.size == @lines.sum(line => line.runs.size)
  claim are_linked(result, runs)

  // Whichever runs count as parts, no border is lost or doubled, no gradient runs out, and no
  // stretch of a line has two places in one run.
  claim every at, piece in result { has_both_ends(result, piece.id) } by {
    has_one_of_each_end(result, runs, at)
  }

  claim every at, piece in result {
    0 <= piece.offset and piece.offset + width_of(piece.bounds) <= piece.whole_width
  } by {
    is_within_its_run(result, runs, at)
  }

  claim every at, piece in result {
    every earlier in 0..at { agree_where_they_overlap(result[earlier], piece) }
  } by {
    overlaps_agree(result, runs, at, earlier)
  }

  var pieces = List<Piece>(), parents = List<Size?>()
  for line_index, line in @lines {
    invariant are_pieces_of(pieces, nodes_in(@lines[..line_index]))
    invariant are_parents_of(parents, nodes_in(@lines[..line_index]))

    start = pieces.size
    spec earlier = @lines[..line_index]
    for at, run in line.runs {
      invariant are_pieces_of(pieces, nodes_in(earlier) + nodes_on(line, earlier)[..at])
      invariant are_parents_of(parents, nodes_in(earlier) + nodes_on(line, earlier)[..at])

      pieces.push(run.as_whole_piece(line_index))
      parents.push(run.parent.map(box => start + box))
    }
  }

  proof nodes_are_orderly(@lines)
  link_parts(edit pieces, last_inside(parents, proof_only(runs)), proof_only(runs))
  pieces
}

fn PlacedRun.as_whole_piece(self, line: Size) -> Piece {
  Piece {
    id: @id,
    line,
    bounds: @bounds,
    baseline: @baseline,
    is_first: true,
    is_last: true,
    offset: 0,
    whole_width: @bounds.width(),
  }
}

// Returns the index of the last run inside each run, at any depth, or its own if there's none. A
// box's contents come right after it, so they're just the runs from there to that index.
fn last_inside(parents: [Size?], runs: ProofOnly<[Node]>) -> List<Size> {
  proved require are_parents_of(parents, runs) and is_nested(runs)
  claim are_last_inside(result, runs)

  var last = List<Size>.filled_by(parents.size, at => at)
  for at, parent in reverse parents {
    // Going backward, a run's entry is final by the time it's passed to its box.
    invariant are_passed_up(last, runs, at)
    invariant every box, end in last { end == box or is_within(runs, end, box) }

    if parent is some(box) {
      prove is_within(runs, last[at], box) by {
        if last[at] != at { within_is_transitive(runs, last[at], at, box) }
      }

      last[box] = max(last[box], last[at])
    }
  }

  prove every box in 0..runs.size {
    every at in box + 1..runs.size { is_within(runs, at, box) == (at <= last[box]) }
  } by {
    if is_within(runs, at, box) { last_is_passed_up(last, runs, at, box) }
    if at <= last[box] { between_is_within(runs, last[box], box, at) }
  }

  last
}

// The index of an id's latest part, and the width of all its parts so far.
data Tally { part: Size, width: Int }

fn link_parts(edit pieces: [Piece], last_inside: [Size], runs: ProofOnly<[Node]>) {
  proved require are_pieces_of(pieces, runs) and are_last_inside(last_inside, runs)
  proved require is_nested(runs) and is_orderly(runs)

  spec is_safe = every run in runs { fits_int(end_of(run)) }

  claim if is_safe { too_large never called }
  claim are_linked(pieces, runs)

  var tallies = Map<Int, Tally>()
  for at in 0..pieces.size {
    invariant are_pieces_of(pieces, runs)
    invariant every i in 0..at { starts_right(pieces[i], runs, i) }
    invariant every id: Int { is_tally_of(tallies.get(id), runs, id, at) }
    invariant every i in 0..at { tallies.has(pieces[i].id) }

    proof has_its_part(runs, at)
    Piece { id, bounds, .. } = pieces[at]
    earlier = tallies.get(id)
    pieces[at].is_first = earlier is none

    // No part is inside another with its id, so only the latest one can be around this run.
    if earlier is some(Tally { part, .. }) and at <= last_inside[part] {
      proof within_is_between_sides(runs, at, part)
      proof width_grows(runs, id, 0, part)
      prove not is_part(runs, at, id)
      pieces[at].is_inner = true
      pieces[at].offset = pieces[part].offset + (bounds.left - pieces[part].bounds.left)
    } else {
      prove is_part(runs, at, id)
      proof parts_fit_before(runs, id, at, at)
      proof width_grows(runs, id, 0, at)
      offset = earlier?.width else 0
      pieces[at].is_inner = false
      pieces[at].offset = offset
      tallies[id] = Tally { part: at, width: offset.checked_add(bounds.width()) else too_large() }
    }
  }

  for at, edit piece in pieces {
    invariant are_pieces_of(pieces, runs)
    invariant every i, each in pieces { starts_right(each, runs, i) and tallies.has(each.id) }
    invariant every i in 0..at { ends_right(pieces[i], runs, i) }

    tally = tallies[piece.id]
    piece.is_last = at == tally.part
    piece.whole_width = tally.width
  }
}
