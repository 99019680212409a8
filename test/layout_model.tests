// Compares the package with a slow, recursive model that's written from the rules, and calls none
// of its code.

import baselines {
  Align, Grid, Line, Metrics, Options, Padding, PlacedLine, PlacedRun, Run, lay_out,
}
import ./helpers { lines_of, pad, rect }

// Returns the ids of the parts among some runs, which are inside boxes with the ids `around`.
fn part_ids(runs: [Run], around: [Int]) -> List<Int> {
  var ids = List<Int>()
  for run in runs {
    if not around.has(run.id) { ids.push(run.id) }
    ids.append(part_ids(runs_in(run), around + [run.id]))
  }

  ids
}

// Takes away the side padding that doesn't apply. `passed` counts the parts before these runs.
fn trim_padding(edit runs: [Run], around: [Int], parts: [Int], edit passed: Int) {
  for edit run in runs {
    is_inner = around.has(run.id)
    if is_inner or parts[..passed].has(run.id) { run.padding.left = 0 }
    if not is_inner { passed += 1 }
    if is_inner or parts[passed..].has(run.id) { run.padding.right = 0 }

    boxes = around + [run.id]
    if edit run.content is :box(inside) { trim_padding(edit inside, boxes, parts, edit passed) }
  }
}

fn trimmed(take lines: List<Line>) -> List<Line> {
  parts = lines.flat_map(line => part_ids(line.runs, []))
  var passed = 0
  for edit line in lines { trim_padding(edit line.runs, [], parts, edit passed) }
  lines
}

fn width_of(run: Run) -> Int {
  content = match run.content {
    :leaf(width) => width
    :box(runs) => runs.sum(width_of)
  }

  run.padding.left + content + run.padding.right
}

fn runs_in(run: Run) -> [Run] {
  if run.content is :box(runs) { runs } else { [] }
}

fn is_tied(run: Run) -> Bool { run.align is :top | :bottom }

// Returns the baseline of a run that isn't tied, if its parent's is at y.
fn baseline_of(run: Run, parent: Metrics, y: Int) -> Int {
  Metrics { ascent, descent, .. } = run.metrics
  match run.align {
    :baseline => y
    :raise(shift) => y - shift
    :superscript => y - (parent.ascent + parent.descent) / 3
    :subscript => y + (parent.ascent + parent.descent) / 5
    :middle => {
      twice_center = 2 * y - (parent.x_height else { parent.ascent / 2 })
      (twice_center - ascent - descent).ceil_div(2) + ascent
    }
    :text_top => y - parent.ascent + ascent
    :text_bottom => y + parent.descent - descent
    :top | :bottom => panic("a tied run doesn't follow its parent")
  }
}

// Returns the leading above and below.
fn leading_of(metrics: Metrics) -> (Int, Int) {
  line_height = metrics.line_height else return (0, 0)
  leading = line_height - (metrics.ascent + metrics.descent)
  if leading < 0 { (0, 0) } else { (leading.floor_div(2), leading.ceil_div(2)) }
}

// Returns the top and bottom of the room of a box whose baseline is at y, together with the rooms
// of all that moves with it.
fn extent(box: Metrics, padding: Padding, runs: [Run], y: Int) -> (Int, Int) {
  (upper, lower) = leading_of(box)
  var top = y - box.ascent - max(upper, padding.top)
  var bottom = y + box.descent + max(lower, padding.bottom)
  for run in runs {
    if is_tied(run) { continue }
    (high, low) = extent(run.metrics, run.padding, runs_in(run), baseline_of(run, box, y))
    top = min(top, high)
    bottom = max(bottom, low)
  }

  (top, bottom)
}

fn tallest_tied(runs: [Run], edge: Align) -> Int {
  var height = 0
  for run in runs {
    (top, bottom) = extent(run.metrics, run.padding, runs_in(run), 0)
    if run.align == edge { height = max(height, bottom - top) }
    height = max(height, tallest_tied(runs_in(run), edge))
  }

  height
}

data Parent { index: Size?, metrics: Metrics, left: Int, baseline: Int }

fn add_runs(edit line: PlacedLine, runs: [Run], parent: Parent) {
  for at, run in runs {
    (high, low) = extent(run.metrics, run.padding, runs_in(run), 0)
    baseline = match run.align {
      :top => line.bounds.top - high
      :bottom => line.bounds.bottom - low
      else => baseline_of(run, parent.metrics, parent.baseline)
    }

    left = parent.left + runs[..at].sum(width_of)
    right = left + width_of(run)
    content = rect(
      left + run.padding.left,
      baseline - run.metrics.ascent,
      right - run.padding.right,
      baseline + run.metrics.descent,
    )
    bounds = rect(left, content.top - run.padding.top, right, content.bottom + run.padding.bottom)
    index = line.runs.size
    line.runs.push(PlacedRun { id: run.id, parent: parent.index, bounds, baseline, content })
    add_runs(edit line, runs_in(run), Parent {
      index,
      metrics: run.metrics,
      left: content.left,
      baseline,
    })
  }
}

// `ceiling` is the bottom of the line before this one, or none for a paragraph's first line.
fn model_line(line: Line, font: Metrics, ceiling: Int?, options: Options) -> PlacedLine {
  (high, low) = extent(font, Padding {}, line.runs, 0)
  var above = -high, below = low
  top_height = tallest_tied(line.runs, :top)
  bottom_height = tallest_tied(line.runs, :bottom)
  if bottom_height > max(top_height, above + below) { above = bottom_height - below }
  if top_height > above + below { below = top_height - above }

  var baseline = above + if ceiling is some(bottom) { bottom + options.gap } else { options.top }
  if options.grid is some(rules) {
    upper = rules.origin + (baseline - rules.origin).floor_div(rules.step) * rules.step
    lower = rules.origin + (baseline - rules.origin).ceil_div(rules.step) * rules.step
    would_be_clear = ceiling is some(bottom) and upper - above >= bottom
    baseline = if baseline - upper <= rules.tolerance and would_be_clear { upper } else { lower }
  }

  bounds = rect(line.left, baseline - above, line.left + line.runs.sum(width_of), baseline + below)
  var placed = PlacedLine { bounds, baseline, runs: [] }
  add_runs(edit placed, line.runs, Parent { index: none, metrics: font, left: line.left, baseline })
  placed
}

fn expect_model(lines: [Line], font: Metrics, options: Options) {
  layout = lay_out(lines, font, options)
  expect layout.lines.size == lines.size

  var ceiling: Int? = none
  for at, line in trimmed(lines) {
    expected = model_line(line, font, ceiling, options)
    expect layout.lines[at] == expected
    ceiling = expected.bounds.bottom
  }
}

test "any paragraph matches the model" (lines: List<Line>, font: Metrics, options: Options) {
  expect_model(lines, font, options)
}

const aligns: List<Align> = [
  :baseline,
  :raise(2),
  :raise(-3),
  :superscript,
  :subscript,
  :middle,
  :text_top,
  :text_bottom,
  :top,
  :bottom,
]

// These are close in size, so that heights often tie or differ by one.
const sizes: List<Metrics> = [
  Metrics { ascent: 1, descent: 1 },
  Metrics { ascent: 4, descent: 1, x_height: 3 },
  Metrics { ascent: 2, descent: 4 },
]

test "every small line of three runs matches the model" {
  leaves = aligns.flat_map(align => sizes.map(size => Run.leaf(0, size, 1, align)))
  expect_model_of_any_three(leaves, sizes[1])
}

test "every small line of three runs with line heights and padding matches the model" {
  padded: List<Run> = [
    Run.leaf(0, Metrics { ..sizes[0], line_height: 7 }, 1, padding: pad(1, 3, 2, 1)),
    Run.leaf(0, Metrics { ..sizes[1], line_height: 8 }, 1, padding: pad(0, 0, 4, 3)),
    Run.leaf(1, Metrics { ..sizes[2], line_height: 5 }, 1, padding: pad(8, 2, 0, 0)),
  ]
  leaves = aligns.flat_map(align => padded.map(run => Run { ..run, align }))
  expect_model_of_any_three(leaves, padded[1].metrics)
}

fn expect_model_of_any_three(leaves: [Run], font: Metrics) {
  for a in leaves {
    for b in leaves {
      for c in leaves {
        nested = Line { runs: [holding(a, [holding(b, [c])])] }
        lines = [Line { runs: [a, b, c] }, Line { runs: [holding(a, [b]), c] }, nested]
        expect_model(lines, font, Options {})
      }
    }
  }
}

fn holding(run: Run, take runs: List<Run>) -> Run { Run { ..run, content: :box(runs) } }

test "every small grid matches the model, with any small gap and tolerance" {
  leaves =
    sizes.map(size => Run.leaf(0, size, 1)) + [Run.leaf(0, Metrics { ascent: 9 }, 1, :bottom)]
  lines = leaves.flat_map(a => leaves.flat_map(b => lines_of([[a], [b]])))
  for step in 1..=8 {
    for tolerance in 0..=9 {
      for gap in 0..=9 {
        for top in -4..4 {
          expect_model(lines, sizes[0], Options {
            top,
            gap,
            grid: Grid { step, origin: 3, tolerance },
          })
        }
      }
    }
  }
}

// Generated boxes are seldom more than a few deep, so this nests them by hand.
test "deeply nested boxes match the model, with runs before and after each" {
  first_align = each(0..aligns.size)
  var nest = Run.leaf(0, sizes[0], 5)
  for depth in 1..=40 {
    align = aligns[(first_align + depth) % aligns.size]
    before = Run.leaf(-depth, sizes[0], depth)
    after = Run.leaf(100 + depth, sizes[2], 3, :subscript)
    nest = Run.box(depth, sizes[depth % sizes.size], [before, nest, after], align)
  }

  expect_model([Line { runs: [nest, nest], left: -7 }], sizes[1], Options {})
}
