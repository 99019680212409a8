// A line whose runs all fit in the font's room is just that tall, so such lines are evenly spaced.

part of baselines

spec fn is_the_fonts_room(line: PlacedLine, font: Metrics) -> Bool {
  line.bounds.top == line.baseline - room_above(font, 0)
    and line.bounds.bottom == line.baseline + room_below(font, 0)
}

proof fn fitting_runs_add_no_height(line: PlacedLine, entries: [Entry], font: Metrics) {
  require is_tight(line, entries, font), fits_the_font(line, entries, font)
  claim is_the_fonts_room(line, font)
}
