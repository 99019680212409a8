# baselines

A Stet package that aligns text runs, icons and nested inline boxes vertically, within lines that are already broken. It returns each line's height, each run's position, background pieces for runs that cross lines, and selection rectangles. You measure the text and break the lines, and you do the drawing.

Add it with `stet add PATH_TO_THIS_FOLDER local/baselines`.

Each run has an id of your choice. **Runs with one id are one run, however far apart they are, so separate runs need different ids.** If two code spans in a paragraph share an id for their style, they lose their padding on the sides that face each other, and have one start and one end between them.

```stet
import local/baselines { Caret, Grid, Line, Metrics, Options, Run }

fn main() {
  body = Metrics { ascent: 12, descent: 4 }
  small = Metrics { ascent: 8, descent: 2 }
  icon = Metrics { ascent: 24 }

  // The link is one run on two lines, so its parts share an id. Every other run has its own.
  link = 9
  lines = [
    Line {
      runs: [Run.leaf(1, body, width: 50), Run.box(link, body, [Run.leaf(2, body, width: 30)])],
    },
    Line {
      runs: [
        Run.box(link, body, [
          Run.leaf(3, body, width: 20),
          Run.leaf(4, small, width: 6, align: :superscript),
        ]),
        Run.leaf(5, icon, width: 24, align: :top),
      ],
    },
  ]

  layout = baselines.lay_out(lines, body, Options { grid: Grid { step: 20 } })
  for line in layout.lines {
    Console.print(
      "line: {line.bounds.height()} tall, baselines {line.runs.map(run => run.baseline)}"
    )
  }

  for piece in layout.pieces().filter(piece => piece.id == link) {
    Console.print(
      "link: x {piece.bounds.left} to {piece.bounds.right}, starts here: {piece.is_first}"
    )
  }

  for rect in layout.selection(Caret { line: 0, x: 60 }, Caret { line: 1, x: 10 }) {
    Console.print("selected: x {rect.left} to {rect.right}, y {rect.top} to {rect.bottom}")
  }
}
```

It prints:

```text
line: 16 tall, baselines [20, 20, 20]
line: 24 tall, baselines [40, 40, 35, 51]
link: x 50 to 80, starts here: true
link: x 0 to 26, starts here: false
selected: x 60 to 80, y 8 to 27
selected: x 0 to 10, y 27 to 51
```

demo/main.stet is a longer program that draws a paragraph, with a line height and padding. Build it with `stet build demo/main.stet -o tmp/demo`, and run `tmp/demo > tmp/demo.svg`.

## Using it
Distances are whole numbers of a unit that you choose, such as 1/64 of a pixel, and y grows downward. A size, such as a width, a line height, a padding or a tolerance, may be from 0 to 2^32, a grid's step from 1 to 2^32, a shift from -2^32 to 2^32, and a starting coordinate from -2^60 to 2^60. Check a number from outside with `Length.of(n)`, `Step.of(n)`, `Shift.of(n)` or `Coordinate.of(n)`, since passing one that's out of range panics.

| Call | What it returns |
|-|-|
| `lay_out(lines, font, options)` | A Layout of one whole paragraph. Every line has room for `font`. The options are the paragraph's `top`, a `gap` between lines, and a `grid` that lines move down to, or up to within its `tolerance`. |
| `layout.lines` | Each line's `bounds`, `baseline` and `runs`. Those include nested runs, with a box before its contents. A run's `bounds` include its padding, and its `content` is where to draw the letters or the icon. |
| `layout.pieces()` | A piece for each run, in the order to paint them. It says whether the run starts or ends there, whether it `is_inner`, and how far along the whole run it is. |
| `layout.selection(a, b)` | A rectangle for each line between two carets. It fails with NoSuchLine if a caret's line doesn't exist. |
| `layout.line_at(y)` | The index of the line under a pointer. |

`pieces` links the runs that share an id, so a link's box and the words inside it can all have the link's id:
- A run is an *inner* run if some box around it, at any depth, has its id. That's so whatever its alignment, and whatever other boxes lie between them. Every other run is a *part*.
- Parts that share an id make up one whole run. The first is its start and the last is its end, and only their widths count toward `offset` and `whole_width`.
- An inner run gets its piece too, with the same whole width, but it's never a start or an end. Its offset is that of the part with its id that it's inside, plus the distance from that part's left side to its own.

A run's parent is the box that it's in, or else the paragraph's font.

| `align` | Where the run goes |
|-|-|
| `:baseline`, the default | On its parent's baseline |
| `:raise(n)` | n above its parent's baseline, or below if n is negative |
| `:superscript`, `:subscript` | Up by a third of its parent's height, or down by a fifth. Use `:raise` for a font's own numbers |
| `:middle` | Centered on its parent's lowercase letters, whose height is `x_height`, or else half the ascent |
| `:text_top`, `:text_bottom` | Level with its parent's top or bottom |
| `:top`, `:bottom` | Tied to the line's top or bottom, together with what's inside it. A tied run inside it goes to its own edge |

### Line height and padding
```stet
body = Metrics { ascent: 15, descent: 4, line_height: 24 }
padding = Padding { left: 4, top: 2, right: 6, bottom: 2 }
code_span = Run.box(9, body, [Run.leaf(2, body, width: 30)], padding: padding)
```

The paragraph's font and any run may have a `line_height`, which isn't inherited. The *leading* is the line height less the ascent and descent, or 0 if that's negative or there's no line height. Half of it, rounded down, goes above, and the rest below.

Any run may have `padding`. The top and bottom always apply. The left applies only to its id's start in the paragraph, and the right only to its end, so you can give every part of a broken run the same padding, and get none at the breaks. An inner run gets none at its sides. Padding at the sides takes up width, and a run's bounds and its piece's include all that applies.

A box's background covers its own ascent, descent and padding, even if runs inside it are taller. Padding is the way to cover them: a box with an ascent of 15 needs 25 above to cover an icon with an ascent of 40.

A run's *room* above its baseline is its ascent, plus the larger of its upper leading and its top padding, and likewise below. The font has room too, with no padding. Rooms decide how tall a line is, so a superscript or padding that fits in the font's leading moves no line. They're also what a `:top` or `:bottom` run touches its edge with. Every other alignment goes by ascent, descent and x-height alone.

### A grid's tolerance
```stet
options = Options { gap: 5, grid: Grid { step: 24, tolerance: 3 } }
```

Text that's 19 tall fits that grid exactly. A code span that's padded by 3 above and below makes its line miss the grid by 3, and the next line too. With no tolerance, each of them drops to the next grid line, which leaves baselines at 24, 72 and 120. With this one, they're at 24, 48 and 72.

A line's *miss* is how far its baseline would be below the nearest grid line at or above it, if the line began right after the gap.
- If the miss is at most the `tolerance`, which is 0 by default, and also at most the `gap`, the line moves up by the miss. Otherwise it moves down to the next grid line. A line whose miss is 0 stays where it is.
- A paragraph's first line never moves up.
- A line moves as a whole, with its runs and their pieces. The next line is placed from where it ends up, and selecting and pointing go by the new places.

**A tolerance needs a gap.** Lines never overlap, so a line can only move up into the gap above it, and never into the leading of the line before. If you space your lines by a line height, give some of it to the gap: a line height of 21 and a gap of 3, say, in place of a line height of 24.

### Pages and edits
**Each call of `lay_out` is one whole paragraph.** If you split one between calls, a run that crosses the split is padded there and gets a second start and end, so it looks like two. On a grid, baselines can move too, since a call's first line never moves up.

So for pages or columns, lay the paragraph out once, and draw each page's lines moved up, by a whole number of steps if there's a grid. Move its pieces and selections up with them, and add the same distance to a pointer's y for `line_at`. After an edit, lay out the whole paragraph again.

```stet
import local/baselines { Grid, Line, Metrics, Options, Padding, PlacedLine, Run }

// Returns how far to move up a page that begins with this line, and whose top is at y 0.
fn move_up_by(first: PlacedLine, grid: Grid) -> Int {
  first.bounds.top.floor_div(grid.step) * grid.step
}

fn main() {
  body = Metrics { ascent: 15, descent: 4 }
  link = Run.leaf(9, body, width: 30, padding: Padding { left: 4, right: 4 })
  code_span = Run.leaf(2, body, width: 100, padding: Padding { top: 3, bottom: 3 })
  lines = [
    Line { runs: [Run.leaf(1, body, width: 100), link] },
    Line { runs: [link, code_span] },
    Line { runs: [Run.leaf(3, body, width: 100)] },
  ]

  grid = Grid { step: 24, tolerance: 3 }
  layout = baselines.lay_out(lines, body, Options { gap: 5, grid })

  // The page begins with the second line, in the middle of the link.
  first = 1
  up = move_up_by(layout.lines[first], grid)
  for line in layout.lines[first..] {
    (top, bottom) = (line.bounds.top - up, line.bounds.bottom - up)
    Console.print("line: y {top} to {bottom}, baseline {line.baseline - up}")
  }

  for piece in layout.pieces().filter(piece => piece.id == link.id and piece.line >= first) {
    Console.print("link: {piece.bounds.width()} wide, starts here: {piece.is_first}")
  }
}
```

It prints:

```text
line: y 6 to 31, baseline 24
line: y 33 to 52, baseline 48
link: 34 wide, starts here: false
```

### Right-to-left text
A line is read from its first run to its last, toward larger x. So pass a right-to-left paragraph in reading order, and draw it mirrored about its right margin, with x at `margin - x`. Mirror the carets the same way. That only moves rectangles: the letters inside them are drawn as usual.

A line's `left` and a run's left padding are on the side where reading starts, which is then the page's right. So are a run's start, and the point that its offsets count from.

```stet
import local/baselines { Caret, Line, Metrics, Padding, Rect, Run }

// Returns where to draw a rectangle from the layout.
fn on_page(rect: Rect, margin: Int) -> Rect {
  Rect { ..rect, left: margin - rect.right, right: margin - rect.left }
}

// Returns the caret for a pointer that's at x on the page.
fn caret_at(line: Int, x: Int, margin: Int) -> Caret { Caret { line, x: margin - x } }

fn main() {
  margin = 134
  body = Metrics { ascent: 15, descent: 4 }
  link = Run.leaf(9, body, width: 30, padding: Padding { left: 4, right: 4 })

  // The link starts at the end of the first line, and ends at the start of the second.
  lines = [
    Line { runs: [Run.leaf(1, body, width: 100), link] },
    Line { runs: [link, Run.leaf(2, body, width: 100)] },
  ]

  layout = baselines.lay_out(lines, body)
  for run in layout.lines.flat_map(line => line.runs).filter(run => run.id == link.id) {
    (bounds, letters) = (on_page(run.bounds, margin), on_page(run.content, margin))
    Console.print(
      "link: x {bounds.left} to {bounds.right}, letters {letters.left} to {letters.right}"
    )
  }

  selection = layout.selection(caret_at(0, 20, margin), caret_at(1, 120, margin))
  for rect in selection.map(rect => on_page(rect, margin)) {
    Console.print("selected: x {rect.left} to {rect.right}, y {rect.top} to {rect.bottom}")
  }
}
```

It prints:

```text
link: x 0 to 34, letters 0 to 30
link: x 100 to 134, letters 104 to 134
selected: x 0 to 20, y 0 to 19
selected: x 120 to 134, y 19 to 38
```

**A paragraph has only one direction.** Where one mixes directions, a selection or a broken run that starts or ends in text going the other way can come out wrong.

## What's proved
Every call returns, as long as memory lasts and no distance overflows:
- `lay_out` never panics on a paragraph of up to 100 million lines and runs, counted together, whatever their sizes, line heights and padding, and however deeply they nest.
- `pieces` never panics on up to 100 million runs, whatever their ids and widths.
- `selection` and `line_at` never panic.
- `Rect.width` and `Rect.height` return the exact distance between two sides, whenever it fits an Int.
- Past those limits, the only possible panic is the one that says a distance is too large. No loop runs forever, no index is out of range, and no number wraps around.

Whenever a call returns, at any size:
- Every run is placed once, with its own id and parent. Its content has its ascent and descent, and its bounds add the padding that applies. Its bounds and its room lie inside its line, and so does the font's room.
- Runs stand side by side from their line's `left`. A leaf's content has its own width, and a box's content or a line is exactly as wide as the runs in it. No run passes the sides of its box, or overlaps another that's directly in the same box or line.
- However a run is broken, its start gets its left padding and its end gets its right padding. No other run with its id is padded at those sides.
- Lines never overlap, and none starts above the paragraph's `top`. With no grid, each starts right after the gap.
- With a grid, every line's baseline is on it, whatever the tolerance. Any line but the first moves up by its miss if that's within both the tolerance and the gap. Every other line moves down just far enough to be on the grid.
- No gap loses more than the tolerance, so with a tolerance of 0, no line moves up.
- No option, such as the tolerance, changes a line's height or a run's place within its line.
- A `:baseline` run has exactly its parent's baseline. Every run that isn't tied to an edge is where its rule puts it relative to its parent, whatever its line height and padding.
- A tied run, which is a `:top` or `:bottom` one, is measured by its room, together with the rooms of the contents that move with it. That's what touches the line's edge.
- A line is exactly as tall as its tallest tied run, or as the rooms of the font and all the other runs combined, whichever is more. If a tied run enlarges it, the text stays by the tallest one's edge, and by the top if a top and a bottom run are equally tall.
- With no grid, if every room on two neighboring lines lies within the font's, their baselines are exactly the font's room plus the gap apart.
- There's one piece for each placed run, in order, with that run's id, line, bounds and baseline. Its ends, `is_inner`, offset and whole width follow the rule above for parts and inner runs.
- Each id has exactly one start and one end, and its whole width counts no stretch of a line twice. Every piece lies within its whole run: its offset is at least 0, and its offset plus its width is at most its whole width.
- A selection covers just what's between its carets, at the lines' full height, with no stripes or overlaps. It starts and ends at its carets, and a caret that's past an end of its line counts as being at that end. So two equal carets give the place for a cursor. A selection is refused only if a caret's line doesn't exist.
- `line_at` gives the line that y is in, and a gap belongs to the line above it. Above the paragraph it gives the first line, and below it the last. It gives none only if there are no lines.

Most of the claims are in baselines.stet, or at the top of `pieces`, `selection` and `line_at`. `stet prove --list-claims` prints them.

## What's only tested
- The ranges of the four kinds of number. The proofs hold for whatever the types accept, and tests try both ends of each.
- The default values, `Run.leaf` and `Run.box`.
- That the limit in the claims is the 100 million given here.
- The examples on this page, which are run from examples/.
- Mirroring. Generated right-to-left paragraphs are drawn as in the example, and their selections and padding are compared with a model that sets text from the right.
- Pages. Generated paragraphs are split as in the example, and keep their runs' ends, their spacing and their grid.
- Speed. A million runs take about 0.15 s to lay out, whether they're side by side, on a line each, or nested a million deep, and up to twice that if any has padding at its sides. Their pieces take about 0.1 s more, whatever ids they share.

As a check on the claims themselves, whole layouts are also compared with a separate model: on generated paragraphs, on 81,000 small lines, on as many again with line heights and padding, on 6,400 small choices of grid, tolerance, gap and top, and on boxes nested 40 deep. Pieces have a model of their own, which is also tried on 117,000 small paragraphs whose runs share ids, with and without padding.

## What's checked at run time
- Passing a number that's outside its range panics.
- A distance that grows too large panics. That's the one call of `panic` that `stet add` reports. It takes over a hundred million of the largest runs, or a Rect that you make yourself and that's too large to measure.
