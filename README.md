# baselines

This Stet package works out where text and icons go within the lines of a paragraph. When a line mixes type sizes, superscripts and icons, it decides how tall the line is and how high each thing sits. It also gives you the rectangles for backgrounds and selections. You measure the text, break it into lines and do the drawing.

Add it with `stet add PATH_TO_THIS_FOLDER local/baselines`.

## Laying out a paragraph
The *baseline* is the line that letters sit on. A font's *ascent* is how far it reaches above the baseline, and its *descent* is how far it reaches below. You give both in a `Metrics`.

A *run* is one thing in a line. It's either a *leaf*, such as a word or an icon, whose width you give, or a *box*, such as a link, which holds other runs.

Each run has an id of your choice, which comes back with its position. When a link is broken across lines, you give its parts one id, so that they're treated as a whole. **Runs with one id are one run, however far apart they are, so separate runs need different ids.** If two code spans share an id for their style, they lose their padding on the sides that face each other, and have one start and one end between them.

Pass your lines of runs to `lay_out`, with the paragraph's own font:

```stet
import local/baselines { Caret, Grid, Line, Metrics, Options, Run }

fn main() {
  body = Metrics { ascent: 12, descent: 4 }
  small = Metrics { ascent: 8, descent: 2 }
  icon = Metrics { ascent: 24 }

  // The link is one run on two lines, so its parts share an id. Every other run has its own.
  link = 9
  lines = [
    Line {
      runs: [Run.leaf(1, body, width: 50), Run.box(link, body, [Run.leaf(2, body, width: 30)])],
    },
    Line {
      runs: [
        Run.box(link, body, [
          Run.leaf(3, body, width: 20),
          Run.leaf(4, small, width: 6, align: :superscript),
        ]),
        Run.leaf(5, icon, width: 24, align: :top),
      ],
    },
  ]

  layout = baselines.lay_out(lines, body, Options { grid: Grid { step: 20 } })
  for line in layout.lines {
    Console.print(
      "line: {line.bounds.height()} tall, baselines {line.runs.map(run => run.baseline)}"
    )
  }

  for piece in layout.pieces().filter(piece => piece.id == link) {
    Console.print(
      "link: x {piece.bounds.left} to {piece.bounds.right}, starts here: {piece.is_first}"
    )
  }

  for rect in layout.selection(Caret { line: 0, x: 60 }, Caret { line: 1, x: 10 }) {
    Console.print("selected: x {rect.left} to {rect.right}, y {rect.top} to {rect.bottom}")
  }
}
```

It prints:

```text
line: 16 tall, baselines [20, 20, 20]
line: 24 tall, baselines [40, 40, 35, 51]
link: x 50 to 80, starts here: true
link: x 0 to 26, starts here: false
selected: x 60 to 80, y 8 to 27
selected: x 0 to 10, y 27 to 51
```

demo/main.stet is a longer program that draws a paragraph. Build it with `stet build demo/main.stet -o tmp/demo`, and run `tmp/demo > tmp/demo.svg`.

## What you get back
- `layout.lines` has each line's `bounds`, `baseline` and placed `runs`, with each box before the runs inside it.
- `layout.pieces()` gives a *piece* of background for each run, in the order to paint them.
- `layout.selection(a, b)` gives a rectangle for each line between two *carets*, each of which is a line's index and an x. A caret that's past an end of its line counts as being at that end, and two equal carets give the place for a cursor. The call fails with NoSuchLine if a caret's line doesn't exist.
- `layout.line_at(y)` gives the index of the line under a pointer. A gap belongs to the line above it, and the first and last lines extend forever. It gives none if there are no lines.

Two things are called content. The type `Content` is what you put in a run, which is a leaf's width or a box's runs. A placed run's `content` is a rectangle that you get back. It's where to draw the letters or the icon, and the run's `bounds` add its padding to that.

Distances are whole numbers of a unit that you choose, such as 1/64 of a pixel, and y grows downward. A size may be from 0 to 2^32, a grid's step from 1 to 2^32, a shift up to 2^32 either way, and a starting coordinate up to 2^60 either way. Any other number panics, so check one from outside with `Length.of`, `Step.of`, `Shift.of` or `Coordinate.of`.

## Alignment
A run's `align` says how high it sits. Its *parent* is the box that it's in, or else the paragraph's font.

| `align` | Where the run goes |
|-|-|
| `:baseline`, the default | It sits on its parent's baseline. |
| `:raise(n)` | It's n above that, or below if n is negative. |
| `:superscript`, `:subscript` | It goes up by a third of its parent's height, or down by a fifth. |
| `:middle` | It's centered on its parent's lowercase letters, whose height is `x_height`, or else half the ascent. |
| `:text_top`, `:text_bottom` | It's level with its parent's top or bottom. |
| `:top`, `:bottom` | It's *tied* to the line's top or bottom, with what's inside it. A tied run inside it goes to its own edge. |

A line is as tall as its tallest tied run, or as the font and all its other runs combined, whichever is more. If a tied run enlarges it, the text stays by the tallest one's edge, or by the top if both edges have one as tall.

## Line height and padding
```stet
body = Metrics { ascent: 15, descent: 4, line_height: 24 }
padding = Padding { left: 4, top: 2, right: 6, bottom: 2 }
code_span = Run.box(9, body, [Run.leaf(2, body, width: 30)], padding: padding)
```

The font and any run may have a `line_height`, which isn't inherited. Whatever it adds to the ascent and descent is the *leading*. Half of that, rounded down, goes above, and the rest below.

A run's *room* is its ascent and descent, plus the larger of its leading and its padding above, and likewise below. Rooms decide how tall a line is, and a tied run touches its edge with its room. The other alignments ignore leading and padding.

Top and bottom padding always apply. Left padding applies only at a run's start, and right padding only at its end, so you can give every part of a broken run the same. A box's background covers its own ascent, descent and padding, so add padding to cover taller runs inside it.

## Runs that cross lines
A run that's inside a box with its id, at any depth, is an *inner* run, so a link and its words can share an id. Every other run with that id is a *part*. The first part is the start, and the last is the end.

A piece says whether it's the start or the end, where you'd round a corner. Its `offset` says how far along the parts it begins, and `whole_width` is their total width, so a gradient can carry on across a break. An inner run's piece `is_inner`. It's never a start or an end, and adds no width or side padding. Its offset carries on from that of the part that it's inside.

## Gaps and grids
The options give the paragraph's `top`, a `gap` between lines, and a `grid` of horizontal lines that are `step` apart. With a grid, each line moves down as a whole until its baseline is on a grid line.

```stet
options = Options { gap: 5, grid: Grid { step: 24, tolerance: 3 } }
```

A line that would be just below a grid line moves up to it instead, if that distance is at most the `tolerance` and at most the `gap`. The first line never moves up. Take three lines that are 19 tall, and pad the second by 3 above and below. These options put their baselines at 24, 48 and 72, and with no tolerance they'd be at 24, 72 and 120.

**A tolerance needs a gap,** since a line never moves into the leading of the one before. So use a line height of 21 and a gap of 3, say, in place of a line height of 24.

## Pages and edits
**Each call of `lay_out` is one whole paragraph.** If you split one between calls, a run that crosses the split looks like two, and baselines on a grid can move. So after an edit, lay out the whole paragraph again.

For pages or columns, lay it out once, and draw each page's lines, pieces and selections moved up, by whole steps if there's a grid. Add the same distance to a pointer's y for `line_at`. examples/pages.stet is a whole program that uses this:

```stet
// Returns how far to move up a page that begins with this line, and whose top is at y 0.
fn move_up_by(first: PlacedLine, grid: Grid) -> Int {
  first.bounds.top.floor_div(grid.step) * grid.step
}
```

## Right-to-left text
Pass a right-to-left paragraph in reading order, and mirror its rectangles and carets about its right margin. Draw the letters inside the rectangles as usual. A line's `left`, a run's left padding, its start and its offsets are then on the page's right, where reading starts. examples/right_to_left.stet is a whole program that uses these:

```stet
// Returns where to draw a rectangle from the layout.
fn on_page(rect: Rect, margin: Int) -> Rect {
  Rect { ..rect, left: margin - rect.right, right: margin - rect.left }
}

// Returns the caret for a pointer that's at x on the page.
fn caret_at(line: Int, x: Int, margin: Int) -> Caret { Caret { line, x: margin - x } }
```

**A paragraph has only one direction.** If it mixes them, a selection or a broken run that starts or ends in text going the other way can come out wrong.

## What's proved
The compiler proves these for every input:
- **Nothing sticks out of its line, and lines never overlap.**
- **Runs that are aligned to one baseline get exactly the same coordinate.**
- **A tied run enlarges its line only when it's taller than the rest combined.**
- **A broken run has one start and one end,** and only those are padded at the sides.
- **A selection covers just what's between its carets,** with no stripes or overlaps.
- **A paragraph of up to 100 million lines and runs, counted together, never causes a panic,** as long as memory lasts.

It also proves the detailed rules above for alignment, rooms, padding, grids, pieces and `line_at`. Runs stand side by side without overlapping, and options only move whole lines. Without a grid, lines whose runs fit in the font's room are evenly spaced. `stet prove --list-claims` prints every claim.

Two things are checked as the program runs, and panic: a number that's outside its range, and a distance that's too large for an Int. The second takes over 100 million of the largest runs, or a huge Rect of your own. No number ever wraps around.

## What's only tested
- The ranges of the numbers, the default values, `Run.leaf` and `Run.box` are tested, and so is the figure of 100 million in the claims.
- The package is added to a new program, and its claims are proved again there.
- The examples on this page are run, and its advice on pages and right-to-left text is tried on generated paragraphs.
- Speed is measured. A million runs take about 0.15 s to lay out, or up to twice that with padding at their sides, and their pieces take about 0.1 s more.

As a check on the claims themselves, the tests also compare layouts and pieces with separate, slow models.
