// Lays out a million of the largest runs in each of nine shapes, to show that none of them
// overflows a position or the stack, or takes quadratic time.

import baselines { Caret, Grid, Line, Metrics, Options, Padding, Run, lay_out }

const count = 1_000_000
const largest = 1 << 32
const huge = Metrics { ascent: largest, descent: largest }
const padding = Padding { left: largest, top: largest, right: largest, bottom: largest }
const on_grid = Options { top: 1 << 60, grid: Grid { step: largest } }

// Checks a paragraph that has no padding.
fn check(
  name: Str,
  lines: [Line],
  expected_height: Int,
  whole_width: Int,
  options: Options = on_grid,
) {
  check_each(name, lines, expected_height, _ => (largest, whole_width), options)
}

// `widths` gives the width and the whole width of the piece at an index.
fn check_each(
  name: Str,
  lines: [Line],
  expected_height: Int,
  widths: fn(Int) -> (Int, Int),
  options: Options = on_grid,
) {
  start = Clock.monotonic()
  layout = lay_out(lines, huge, options)
  laid_out = Clock.monotonic()
  pieces = layout.pieces()
  last = lines.size - 1
  selection = layout.selection(Caret { line: 0, x: 0 }, Caret { line: last, x: 0 })
  Console.print(
    "{name}: {laid_out - start} to lay out, and {Clock.monotonic() - laid_out} for the rest"
  )

  if pieces.size != count { panic("a piece is missing") }
  for at, piece in pieces {
    if (piece.bounds.width(), piece.whole_width) != widths(at) { panic("a width is wrong") }
  }

  if selection.sum(rect => rect.height()) != expected_height { panic("the height is wrong") }
  if layout.line_at(Int.max_value()) != last { panic("the last line wasn't found") }
}

// Returns a line of boxes within boxes, whose ids repeat after so many levels.
fn nested(period: Int) -> Line {
  var nest = Run.leaf(0, huge, largest)
  for level in 1..count { nest = Run.box(level % period, huge, [nest]) }
  Line { runs: [nest] }
}

fn check_padded() {
  metrics = Metrics { ..huge, line_height: largest }
  leaf = Run.leaf(0, metrics, largest, :raise(largest), padding)

  row = Line { runs: List.filled_by(count, id => Run { ..leaf, id }) }
  check_each("one long padded line", [row], 4 * largest, _ => (3 * largest, 3 * largest))

  broken = List.filled(count, Line { runs: [leaf] })
  check_each("one padded run across many lines", broken, count * 4 * largest, at => {
    (if at == 0 or at == count - 1 { 2 * largest } else { largest }, (count + 2) * largest)
  })

  var nest = leaf
  for id in 1..count {
    nest = Run.box(id, metrics, [nest], :raise(largest), padding)
  }

  check_each("padded boxes within boxes", [Line { runs: [nest] }], (count + 3) * largest, at => {
    width = (2 * (count - at) + 1) * largest
    (width, width)
  })
}

fn main() {
  tied = List.filled_by(
    count,
    id => Run.leaf(id, huge, largest, if id % 2 == 0 { :top } else { :bottom }),
  )
  check("one long line", [Line { runs: tied }], 2 * largest, largest)

  broken = List.filled(count, Line { runs: [Run.leaf(0, huge, largest)] })
  check("one run across many lines", broken, count * 2 * largest, count * largest)

  // Each line but the first moves up by the whole gap, which is the largest miss there can be.
  tolerant = Options {
    ..on_grid,
    gap: largest - 1,
    grid: Grid { step: largest, tolerance: largest },
  }

  check("many lines that move up", broken, count * 2 * largest, count * largest, tolerant)

  var nest = Run.leaf(0, huge, largest, :raise(largest))
  for id in 1..count { nest = Run.box(id, huge, [nest], :raise(largest)) }
  check("boxes within boxes", [Line { runs: [nest] }], (count + 2) * largest, largest)

  check("boxes with one id", [nested(1)], 2 * largest, largest)
  check("boxes far inside one with their id", [nested(count / 2)], 2 * largest, largest)
  check_padded()
}
