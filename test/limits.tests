// Generated inputs shrink along with a type's range, so the ranges that README.md gives are written
// out here.

import baselines { Coordinate, Grid, Length, Line, Metrics, Options, Run, Shift, Step, lay_out }
import sim
import tasks
import ./helpers { font, leaf, levels, one_line, rect, small_font }

const largest = 1 << 32
const farthest = 1 << 60

// Returns two numbers that are just outside a range, with its two ends between them.
fn around(low: Int, high: Int) -> List<Int> { [low - 1, low, high, high + 1] }

test "each kind of number is accepted to both ends of its range, and no further" {
  inside = [false, true, true, false]
  expect around(0, largest).map(n => Length.of(n) is not none) == inside
  expect around(1, largest).map(n => Step.of(n) is not none) == inside
  expect around(-largest, largest).map(n => Shift.of(n) is not none) == inside
  expect around(-farthest, farthest).map(n => Coordinate.of(n) is not none) == inside
}

test "a run can be raised or lowered by the largest shift" {
  expect levels(one_line([leaf(8, 2, :raise(largest))])) == (0, largest + 8, largest + 11)
  expect levels(one_line([leaf(8, 2, :raise(-largest))])) == (0, 12, largest + 14)
}

test "nested shifts can add up to more than the largest one" {
  shift = each(largest, -largest)
  line = one_line([Run.box(1, small_font, [leaf(8, 2, :raise(shift))], :raise(shift))])
  expect line.runs.map(run => line.baseline - run.baseline) == [shift, 2 * shift]
}

test "every size can be the largest at once, at either end of the coordinates" {
  start = each(farthest, -farthest)
  huge = Metrics { ascent: largest, descent: largest, x_height: largest }
  line = Line { runs: [Run.leaf(1, huge, largest, :middle)], left: start }
  options = Options { top: start, gap: largest, grid: Grid { step: largest, origin: start } }

  // The run is raised by half the largest size, and the grid moves each line down by as much.
  half = largest / 2
  expect lay_out([line, line], huge, options).lines.map(placed => placed.bounds) == [
    rect(start, start + half, start + largest, start + 6 * half),
    rect(start, start + 9 * half, start + largest, start + 14 * half),
  ]
}

test "a line with the largest bottom run snaps to a grid whose origin is farthest above" {
  options = Options { top: farthest, grid: Grid { step: largest, origin: -farthest } }
  line = lay_out([Line { runs: [leaf(largest, largest, :bottom)] }], font, options).lines[0]
  expect levels(line) == (farthest + 4, farthest + 2 * largest, farthest + 2 * largest + 4)
}

test "a line with the largest top run snaps to a grid whose origin is farthest below" {
  options = Options { top: -farthest, grid: Grid { step: largest, origin: farthest } }
  line = lay_out([Line { runs: [leaf(largest, largest, :top)] }], font, options).lines[0]
  baseline = -farthest + largest
  expect levels(line) == (baseline - 15, baseline, baseline - 15 + 2 * largest)
}

test "a run may have 1,001 parts of the largest width on one line" {
  runs = List.filled(1_001, Run.leaf(1, font, largest))
  last = lay_out([Line { runs }], font).pieces()[1_000]
  expect last.is_last and not last.is_first
  expect last.offset == 1_000 * largest and last.whole_width == 1_001 * largest
}

// Returns whether the work panicked.
fn panics(work: concurrent fn() -> Int) -> Bool {
  sim.allow_panics(2)
  _ = tasks.isolated(work) catch _ { return true }
  false
}

test "a rectangle that's too large to measure panics, and doesn't wrap around" {
  most = Int.max_value()
  expect rect(0, 1, most, most).width() == most and rect(1, 0, most, most).height() == most
  expect panics(() => rect(-1, 0, most, 0).width())
  expect panics(() => rect(0, -1, 0, most).height())
}
