import baselines { Grid, Line, Metrics, Options, Padding, PlacedLine, Run }

// Returns how far to move up a page that begins with this line, and whose top is at y 0.
fn move_up_by(first: PlacedLine, grid: Grid) -> Int {
  first.bounds.top.floor_div(grid.step) * grid.step
}

fn main() {
  body = Metrics { ascent: 15, descent: 4 }
  link = Run.leaf(9, body, width: 30, padding: Padding { left: 4, right: 4 })
  code_span = Run.leaf(2, body, width: 100, padding: Padding { top: 3, bottom: 3 })
  lines = [
    Line { runs: [Run.leaf(1, body, width: 100), link] },
    Line { runs: [link, code_span] },
    Line { runs: [Run.leaf(3, body, width: 100)] },
  ]

  grid = Grid { step: 24, tolerance: 3 }
  layout = baselines.lay_out(lines, body, Options { gap: 5, grid })

  // The page begins with the second line, in the middle of the link.
  first = 1
  up = move_up_by(layout.lines[first], grid)
  for line in layout.lines[first..] {
    (top, bottom) = (line.bounds.top - up, line.bounds.bottom - up)
    Console.print("line: y {top} to {bottom}, baseline {line.baseline - up}")
  }

  for piece in layout.pieces().filter(piece => piece.id == link.id and piece.line >= first) {
    Console.print("link: {piece.bounds.width()} wide, starts here: {piece.is_first}")
  }
}
