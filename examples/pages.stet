import baselines { Grid, Line, Metrics, Options, Padding, Run }

fn main() {
  body = Metrics { ascent: 15, descent: 4 }
  link = Run.leaf(9, body, width: 30, padding: Padding { left: 4, right: 4 })
  code_span = Run.leaf(2, body, width: 100, padding: Padding { top: 3, bottom: 3 })
  lines = [
    Line { runs: [Run.leaf(1, body, width: 100), link] },
    Line { runs: [link, code_span] },
    Line { runs: [Run.leaf(3, body, width: 100)] },
  ]

  // The page begins with the second line, in the middle of the link.
  grid = Grid { step: 24, tolerance: 3 }
  layout = baselines.lay_out(lines[1..], body, Options { gap: 5, grid })
  for line in layout.lines {
    Console.print("line: y {line.bounds.top} to {line.bounds.bottom}, baseline {line.baseline}")
  }

  for piece in layout.pieces().filter(piece => piece.id == link.id) {
    Console.print("link: {piece.bounds.width()} wide, starts here: {piece.is_first}")
  }
}
