// Lays out a million of the largest runs in each of five shapes, to show that none of them
// overflows a position or the stack, or takes quadratic time.

import baselines { Caret, Grid, Line, Metrics, Options, Run, lay_out }

const count = 1_000_000
const largest = 1 << 32
const huge = Metrics { ascent: largest, descent: largest }

fn check(name: Str, lines: [Line], expected_height: Int, whole_width: Int) {
  start = Clock.monotonic()
  layout = lay_out(lines, huge, Options { top: 1 << 60, grid: Grid { step: largest } })
  laid_out = Clock.monotonic()
  pieces = layout.pieces()
  last = lines.size - 1
  selection = layout.selection(Caret { line: 0, x: 0 }, Caret { line: last, x: 0 })
  Console.print(
    "{name}: {laid_out - start} to lay out, and {Clock.monotonic() - laid_out} for the rest"
  )

  if pieces.size != count { panic("a piece is missing") }
  if pieces.any(piece => piece.bounds.width() != largest) { panic("a piece's width is wrong") }
  if pieces.any(piece => piece.whole_width != whole_width) { panic("a run's width is wrong") }
  if selection.sum(rect => rect.height()) != expected_height { panic("the height is wrong") }
  if layout.line_at(Int.max_value()) != last { panic("the last line wasn't found") }
}

// Returns a line of boxes within boxes, whose ids repeat after so many levels.
fn nested(period: Int) -> Line {
  var nest = Run.leaf(0, huge, largest)
  for level in 1..count { nest = Run.box(level % period, huge, [nest]) }
  Line { runs: [nest] }
}

fn main() {
  tied = List.filled_by(
    count,
    id => Run.leaf(id, huge, largest, if id % 2 == 0 { :top } else { :bottom }),
  )
  check("one long line", [Line { runs: tied }], 2 * largest, largest)

  broken = List.filled(count, Line { runs: [Run.leaf(0, huge, largest)] })
  check("one run across many lines", broken, count * 2 * largest, count * largest)

  var nest = Run.leaf(0, huge, largest, :raise(largest))
  for id in 1..count { nest = Run.box(id, huge, [nest], :raise(largest)) }
  check("boxes within boxes", [Line { runs: [nest] }], (count + 2) * largest, largest)

  check("boxes with one id", [nested(1)], 2 * largest, largest)
  check("boxes far inside one with their id", [nested(count / 2)], 2 * largest, largest)
}
