// A line whose runs all fit in the font's room is just that tall, so such lines are evenly spaced.

part of baselines

spec fn is_the_fonts_room(line: PlacedLine, font: Metrics) -> Bool {
  line.bounds.top == line.baseline - room_above(font, 0)
    and line.bounds.bottom == line.baseline + room_below(font, 0)
}

proof fn fitting_runs_add_no_height(line: PlacedLine, items: [Entry], font: Metrics) {
  require is_tight(line, items, font), fits_the_font(line, items, font)
  claim is_the_fonts_room(line, font)
}
