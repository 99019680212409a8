// Links the parts of runs that cross lines, for drawing their backgrounds, borders and underlines.

part of baselines

pub data Piece {
  id: Int,
  line: Size,
  // This has the run's own reach and padding, whatever is inside it.
  bounds: Rect,
  baseline: Int,
  // Whether the run really starts or ends here. A border or a rounded corner goes only on those
  // sides.
  is_first: Bool,
  is_last: Bool,
  // Whether the run is inside a box with its id, whose piece already spans this stretch of the
  // line.
  is_inner: Bool = false,
  // How far along the whole run this piece begins, and the width of all the run's parts, so that a
  // gradient or a dashed line can carry on across a break.
  offset: Int,
  whole_width: Int,
}

// Returns a piece for each placed run, in the order to paint them, with a box before its contents.
// Runs that share an id are taken to be parts of one run. But one that's inside a box with its id
// is an inner run, which is never a start or an end, and adds no width.
pub fn Layout.pieces(self) -> List<Piece> {
  spec runs = nodes_in(@lines)

  claim never panics except [too_large]
  claim if @lines.sum(line => line.runs.size) <= safe_count { too_large never called }
  claim result.size == @lines.sum(line => line.runs.size)
  claim are_linked(result, runs)

  // Whichever runs count as parts, no border is lost or doubled, no gradient runs out, and no
  // stretch of a line has two places in one run.
  claim every at, piece in result { has_both_ends(result, piece.id) } by {
    has_one_of_each_end(result, runs, at)
  }

  claim every at, piece in result {
    0 <= piece.offset and piece.offset + width_of(piece.bounds) <= piece.whole_width
  } by {
    is_within_its_run(result, runs, at)
  }

  claim every at, piece in result {
    every earlier in 0..at { agree_where_they_overlap(result[earlier], piece) }
  } by {
    overlaps_agree(result, runs, at, earlier)
  }

  proof nodes_are_orderly(@lines)
  var pieces = List<Piece>(), finder = PartFinder {}
  for index, line in @lines {
    invariant pieces.size == finder.count == nodes_in(@lines[..index]).size

    // The pieces so far are those of a paragraph that stops here, apart from some whole widths.
    invariant has_found_parts(finder, runs) and are_linked_so_far(pieces, runs)

    spec start = pieces.size
    proof line_has_its_nodes(@lines, index)
    for at, run in line.runs {
      invariant pieces.size == finder.count == start + at

      role = finder.add(run.id, at, run.parent, proof_only(runs))
      add_piece(edit pieces, run, index, role, proof_only(runs))
    }
  }

  share_whole_widths(edit pieces, finder, proof_only(runs))
  pieces
}

// Adds a run's piece as it would be if the paragraph stopped there.
inline fn add_piece(
  edit pieces: List<Piece>,
  run: PlacedRun,
  line: Size,
  role: Role,
  runs: ProofOnly<[Node]>,
) {
  spec at = (old pieces).size

  proved require is_nested(runs) and is_orderly(runs) and are_linked_so_far(pieces, runs)
  proved require is_role_of(role, runs, at) and is_node_of(runs[at], run, line)
  claim if fits_int(end_of(runs[at])) { too_large never called }
  claim pieces.size == at + 1 and are_linked_so_far(pieces, runs)

  (offset, whole_width) = match role {
    :start => {
      proof no_part_adds_no_width(runs, run.id, at)
      (0, run.bounds.width())
    }
    :part_after(previous) => {
      proof parts_fit_before(runs, run.id, at, at)
      pieces[previous].is_last = false
      so_far = pieces[previous].whole_width
      (so_far, so_far.checked_add(run.bounds.width()) else too_large())
    }
    :inside(index) => {
      proof within_is_between_sides(runs, at, index)
      proof width_grows(runs, run.id, 0, index)
      proof width_grows(runs, run.id, index + 1, at)
      part = pieces[index]
      (part.offset + (run.bounds.left - part.bounds.left), part.whole_width)
    }
  }

  is_inner = role is :inside(_)
  pieces.push(Piece {
    id: run.id,
    line,
    bounds: run.bounds,
    baseline: run.baseline,
    is_first: role is :start,
    is_last: not is_inner,
    is_inner,
    offset,
    whole_width,
  })
}

// Only a run's end has counted all its parts, so its other pieces get their whole width from there.
inline fn share_whole_widths(edit pieces: [Piece], finder: PartFinder, runs: ProofOnly<[Node]>) {
  proved require is_nested(runs) and has_found_parts(finder, runs)
  proved require pieces.size == finder.count == runs.size and are_linked_so_far(pieces, runs)
  claim are_linked(pieces, runs)

  for at in 0..pieces.size {
    invariant pieces.size == runs.size and are_linked_so_far(pieces, runs)
    invariant every done in 0..at { ends_right(pieces[done], runs, done) }

    proof has_its_part(runs, at)
    if not pieces[at].is_last {
      pieces[at].whole_width = pieces[finder.latest_part(pieces[at].id)].whole_width
    }
  }
}
