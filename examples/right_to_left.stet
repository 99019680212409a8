import baselines { Caret, Line, Metrics, Padding, Rect, Run }

// Returns where to draw a rectangle from the layout.
fn on_page(rect: Rect, margin: Int) -> Rect {
  Rect { ..rect, left: margin - rect.right, right: margin - rect.left }
}

// Returns the caret for a pointer that's at x on the page.
fn caret_at(line: Int, x: Int, margin: Int) -> Caret { Caret { line, x: margin - x } }

fn main() {
  margin = 134
  body = Metrics { ascent: 15, descent: 4 }
  link = Run.leaf(9, body, width: 30, padding: Padding { left: 4, right: 4 })

  // The link starts at the end of the first line, and ends at the start of the second.
  lines = [
    Line { runs: [Run.leaf(1, body, width: 100), link] },
    Line { runs: [link, Run.leaf(2, body, width: 100)] },
  ]

  layout = baselines.lay_out(lines, body)
  for run in layout.lines.flat_map(line => line.runs).filter(run => run.id == link.id) {
    (bounds, letters) = (on_page(run.bounds, margin), on_page(run.content, margin))
    Console.print(
      "link: x {bounds.left} to {bounds.right}, letters {letters.left} to {letters.right}"
    )
  }

  selection = layout.selection(caret_at(0, 20, margin), caret_at(1, 120, margin))
  for rect in selection.map(rect => on_page(rect, margin)) {
    Console.print("selected: x {rect.left} to {rect.right}, y {rect.top} to {rect.bottom}")
  }
}
