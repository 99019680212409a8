# baselines

A Stet package that aligns text runs, icons and nested inline boxes vertically, within lines that are already broken. It returns each line's height, each run's position, background pieces for runs that cross lines, and selection rectangles. You measure the text and break the lines, and you do the drawing.

Add it with `stet add PATH_TO_THIS_FOLDER local/baselines`.

```stet
import local/baselines { Caret, Grid, Line, Metrics, Options, Run }

fn main() {
  body = Metrics { ascent: 12, descent: 4 }
  small = Metrics { ascent: 8, descent: 2 }
  icon = Metrics { ascent: 24 }

  // Each run has an id of your choice. The link is on both lines, so its two parts share one.
  link = 9
  lines = [
    Line {
      runs: [Run.leaf(1, body, width: 50), Run.box(link, body, [Run.leaf(2, body, width: 30)])],
    },
    Line {
      runs: [
        Run.box(link, body, [
          Run.leaf(3, body, width: 20),
          Run.leaf(4, small, width: 6, align: :superscript),
        ]),
        Run.leaf(5, icon, width: 24, align: :top),
      ],
    },
  ]

  layout = baselines.lay_out(lines, body, Options { grid: Grid { step: 20 } })
  for line in layout.lines {
    Console.print(
      "line: {line.bounds.height()} tall, baselines {line.runs.map(run => run.baseline)}"
    )
  }

  for piece in layout.pieces().filter(piece => piece.id == link) {
    Console.print(
      "link: x {piece.bounds.left} to {piece.bounds.right}, starts here: {piece.is_first}"
    )
  }

  for rect in layout.selection(Caret { line: 0, x: 60 }, Caret { line: 1, x: 10 }) {
    Console.print("selected: x {rect.left} to {rect.right}, y {rect.top} to {rect.bottom}")
  }
}
```

It prints:

```text
line: 16 tall, baselines [20, 20, 20]
line: 24 tall, baselines [40, 40, 35, 51]
link: x 50 to 80, starts here: true
link: x 0 to 26, starts here: false
selected: x 60 to 80, y 8 to 27
selected: x 0 to 10, y 27 to 51
```

demo/main.stet is a longer program that draws a paragraph. Build it with `stet build demo/main.stet -o tmp/demo`, and run `tmp/demo > tmp/demo.svg`.

## Using it
Distances are whole numbers of a unit that you choose, such as 1/64 of a pixel, and y grows downward. A size or a shift may be up to 2^32, and only a shift may be negative. Check a number from outside with `Length.of(n)` or `Shift.of(n)`, since passing one that's out of range panics.

| Call | What it returns |
|-|-|
| `lay_out(lines, font, options)` | A Layout. Every line has room for `font`. The options are the paragraph's `top`, a `gap` between lines, and a `grid` that lines move down to. |
| `layout.lines` | Each line's `bounds`, `baseline` and `runs`. Those include nested runs, with a box before its contents. |
| `layout.pieces()` | A piece for each run, in the order to paint them. It says whether the run starts or ends there, and how far along the whole run it is. |
| `layout.selection(a, b)` | A rectangle for each line between two carets. It fails with NoSuchLine if a caret's line doesn't exist. |
| `layout.line_at(y)` | The index of the line under a pointer. |

A run's parent is the box that it's in, or else the paragraph's font.

| `align` | Where the run goes |
|-|-|
| `:baseline`, the default | On its parent's baseline |
| `:raise(n)` | n above its parent's baseline, or below if n is negative |
| `:superscript`, `:subscript` | Up by a third of its parent's height, or down by a fifth. Use `:raise` for a font's own numbers |
| `:middle` | Centered on its parent's lowercase letters, whose height is `x_height`, or else half the ascent |
| `:text_top`, `:text_bottom` | Level with its parent's top or bottom |
| `:top`, `:bottom` | Tied to the line's top or bottom, together with what's inside it |

Runs are set from left to right, so put right-to-left text in visual order first. To pad a box, put a blank leaf at its start or end.

## What's proved
For any input, if the call returns:
- Every run is placed once, with its own id, ascent and descent, and lies inside its line.
- Lines never overlap. Each starts right after the gap, or with a grid, as soon as its baseline can be on the grid.
- A `:baseline` run has exactly its parent's baseline, and a run with any other rule in the table is where that rule puts it.
- A line is exactly as tall as its tallest tied run (with its contents), or as the untied runs and the font combined, whichever is more.
- Among the pieces that share an id, only the first is marked as the start and only the last as the end, and their offsets and whole width add up.
- A selection covers just what's between its carets, at the lines' full height, with no stripes or overlaps. `line_at` finds the right line.

## What's only tested
- Where runs go from left to right, and which edge the text stays by when a tied run enlarges its line. Whole layouts are compared with a separate model, on generated paragraphs and on 81,000 small lines.
- That each piece has its run's id, line and position.
- Size. A million runs take about 0.15 s to lay out, whether they're side by side, on a line each, or nested a million deep.

Overflow and indexes are checked at run time. It would take hundreds of millions of the largest runs to overflow a position, and that would panic.
