// Aligns text runs, icons and nested inline boxes vertically, within lines that are already broken.
//
// Every distance is a whole number of a unit that the caller chooses, such as 1/64 of a pixel, so
// that equal positions are exactly equal. y grows downward, and x grows the way that the text is
// read. So a right-to-left paragraph is passed in reading order, and drawn mirrored.

pub module

must only panic explicitly
must terminate

part input, limits, walk, parts, sides, flatten, groups, line, pieces, selection

// What the claims mean.
part terms/input, terms/limits, terms/lines, terms/pieces, terms/selection

// Why they hold.
part proofs/outline, proofs/parts, proofs/sides, proofs/flatten, proofs/groups, proofs/even_spacing
part proofs/moves, proofs/pieces, proofs/pieces_form_whole_runs, proofs/ends

pub data Options {
  // Where the paragraph starts, such as the bottom of the one before it.
  top: Coordinate = 0,
  // The space between one line and the next. A grid may add to it, or take from it.
  gap: Length = 0,
  // Each line moves down until its baseline is on this grid, or up if that's within its tolerance.
  grid: Grid? = none,
}

// A paragraph that has been laid out. It has one line for each that was passed in.
pub type Layout { pub readonly lines: List<PlacedLine> }
  claim every line in @lines { holds_its_runs(line) }
  claim every line in @lines { never_collide(line.runs) }
  claim every line in @lines { keeps_contents_together(line.runs) }
  claim every line in @lines { has_possible_width(line) }
  claim never_overlap(@lines)

// Works out how tall each line is, and where each run goes. `font` is the paragraph's own font.
// Every line has room for it, even an empty one.
//
// `lines` is one whole paragraph, even if it crosses pages or only some of it has changed, since
// its runs start and end within the call.
pub fn lay_out(lines: [Line], font: Metrics, options: Options = Options {}) -> Layout {
  claim terminates
  claim never panics except [too_large]
  claim if lines_and_runs(lines) <= safe_count { too_large never called }
  claim result.lines.size == lines.size
  claim is_stacked(result.lines, options)
  claim every at, line in lines { spans_its_runs(result.lines[at], line, sides_on(lines, at)) }
  claim every at in 0..lines.size { is_aligned(result.lines[at], entries_on(lines, at), font) }
  claim every at in 0..lines.size { holds_its_rooms(result.lines[at], entries_on(lines, at)) }
  claim every at in 0..lines.size {
    keeps_its_ties(result.lines[at], entries_on(lines, at), font)
  }

  claim every at in 0..lines.size { is_tight(result.lines[at], entries_on(lines, at), font) }
  claim every at in 0..lines.size {
    stays_by_tallest(result.lines[at], entries_on(lines, at), font)
  }

  // Whatever fits in the font's leading leaves the lines evenly spaced.
  claim if options.grid is none {
    every at in 1..lines.size {
      (above, below) = (result.lines[at - 1], result.lines[at])
      if fits_the_font(above, entries_on(lines, at - 1), font)
          and fits_the_font(below, entries_on(lines, at), font) {
        below.baseline - above.baseline
          == max(font.line_height else 0, font.ascent + font.descent) + options.gap
      }
    }
  }

  // The paragraph never reaches above its top, and no gap loses more than the tolerance. So with
  // none, no line moves up.
  claim every line in result.lines { line.bounds.top >= options.top }
  claim every at in 1..lines.size {
    result.lines[at].bounds.top - result.lines[at - 1].bounds.bottom
      >= options.gap - (options.grid?.tolerance else 0)
  }

  sides = side_padding(lines)
  var placed = List<PlacedLine>(), free_from: Int = options.top
  for at, line in lines {
    invariant free_from
      == if at == 0 { options.top } else { placed[at - 1].bounds.bottom + options.gap }
    invariant options.top <= free_from <= options.top + lines_and_runs(lines[..at]) * (1 << 34)

    proof line_has_its_entries(lines, at)
    line_sides = sides.on_line(at)
    proof line_gets_its_sides(lines, at, line_sides.listed())
    top = LineTop.of(free_from) else too_large()
    above: Above = if at == 0 { :paragraph_top } else { :gap(options.gap) }
    next = place_line(line, line_sides, font, top, above, options.grid)
    free_from = next.bounds.bottom + options.gap
    placed.push(next)
  }

  prove every at, line in placed {
    if fits_the_font(line, entries_on(lines, at), font) { is_the_fonts_room(line, font) }
  } by {
    fitting_runs_add_no_height(line, entries_on(lines, at), font)
  }

  Layout { lines: placed }
}

// No option, such as a grid's tolerance, changes a line's height or a run's place within its line.
pub proof fn options_only_move_lines(lines: [Line], font: Metrics, a: Options, b: Options) {
  claim if lay_out(lines, font, a) returns one and lay_out(lines, font, b) returns other {
    every at in 0..lines.size { is_only_moved(one.lines[at], other.lines[at]) }
  }

  if lay_out(lines, font, a) returns one and lay_out(lines, font, b) returns other {
    prove every at in 0..lines.size { is_only_moved(one.lines[at], other.lines[at]) } by {
      rules_fix_the_shape(one.lines[at], other.lines[at], entries_on(lines, at), font)
    }
  }
}

// However a run is broken, it's padded just where `pieces` says that it starts and ends. Since each
// id has one start and one end, that's once on each side.
pub proof fn padding_agrees_with_pieces(lines: [Line], font: Metrics, options: Options) {
  claim if lay_out(lines, font, options) returns layout and layout.pieces() returns pieces {
    is_padded_at_its_ends(layout.lines, lines, pieces)
  }

  if lay_out(lines, font, options) returns layout and layout.pieces() returns pieces {
    ends_are_padded(layout.lines, lines, font, pieces)
  }
}
