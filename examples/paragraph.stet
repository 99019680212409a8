import baselines { Caret, Grid, Line, Metrics, Options, Run }

fn main() {
  body = Metrics { ascent: 12, descent: 4 }
  small = Metrics { ascent: 8, descent: 2 }
  icon = Metrics { ascent: 24 }

  // The link is one run on two lines, so its parts share an id. Every other run has its own.
  link = 9
  lines = [
    Line {
      runs: [Run.leaf(1, body, width: 50), Run.box(link, body, [Run.leaf(2, body, width: 30)])],
    },
    Line {
      runs: [
        Run.box(link, body, [
          Run.leaf(3, body, width: 20),
          Run.leaf(4, small, width: 6, align: :superscript),
        ]),
        Run.leaf(5, icon, width: 24, align: :top),
      ],
    },
  ]

  layout = baselines.lay_out(lines, body, Options { grid: Grid { step: 20 } })
  for line in layout.lines {
    Console.print(
      "line: {line.bounds.height()} tall, baselines {line.runs.map(run => run.baseline)}"
    )
  }

  for piece in layout.pieces().filter(piece => piece.id == link) {
    Console.print(
      "link: x {piece.bounds.left} to {piece.bounds.right}, starts here: {piece.is_first}"
    )
  }

  for rect in layout.selection(Caret { line: 0, x: 60 }, Caret { line: 1, x: 10 }) {
    Console.print("selected: x {rect.left} to {rect.right}, y {rect.top} to {rect.bottom}")
  }
}
