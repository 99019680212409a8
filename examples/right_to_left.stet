import baselines { Caret, Line, Metrics, Padding, Run }

// Puts each line's runs in visual order, against the right margin.
fn in_visual_order(lines: [Line], font: Metrics, margin: Int) -> List<Line> {
  var visual = lines.map(line => Line { runs: reversed(line.runs) })
  for at, placed in baselines.lay_out(visual, font).lines {
    visual[at].left = margin - lines[at].left - placed.bounds.width()
  }

  visual
}

fn reversed(runs: [Run]) -> List<Run> {
  runs.reversed().map(run => match run.content {
    :leaf(_) => run
    :box(inside) => Run { ..run, content: :box(reversed(inside)) }
  })
}

fn main() {
  margin = 134
  body = Metrics { ascent: 15, descent: 4 }
  link = Run.leaf(9, body, width: 30, padding: Padding { left: 4, right: 4 })

  // The link starts at the end of the first line, and ends at the start of the second.
  lines = [
    Line { runs: [Run.leaf(1, body, width: 100), link] },
    Line { runs: [link, Run.leaf(2, body, width: 100)] },
  ]

  layout = baselines.lay_out(in_visual_order(lines, body, margin), body)
  for run in layout.lines.flat_map(line => line.runs).filter(run => run.id == link.id) {
    (bounds, letters) = (run.bounds, run.content)
    Console.print(
      "link: x {bounds.left} to {bounds.right}, letters {letters.left} to {letters.right}"
    )
  }

  for rect in layout.selection(Caret { line: 0, x: 20 }, Caret { line: 1, x: 120 }) {
    Console.print("selected: x {rect.left} to {rect.right}, y {rect.top} to {rect.bottom}")
  }
}
