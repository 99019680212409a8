// Checks what's on the page when right-to-left text is passed and drawn as README.md says.

import system { FakeStdout }
import ../test/helpers { font, x_span }
import ../test/readme { expect_named }

test "the right-to-left example pads its link's ends, and selects what's between its carets"
    with Console = FakeStdout.new() {
  expect main() == 0
  expect Console.out.utf8_lossy().lines() == [
    "link: x 0 to 34, letters 0 to 30",
    "link: x 100 to 134, letters 104 to 134",
    "selected: x 0 to 20, y 0 to 19",
    "selected: x 120 to 134, y 19 to 38",
  ]
  expect_named("right_to_left.stet")
}

// What's on the page: each run's bounds and content, and the selection.
data Picture { bounds: List<Rect>, contents: List<Rect>, selection: List<Rect> }

// Draws a paragraph as the example does. Its runs are given in reading order, and each pointer is a
// line and an x on the page.
fn draw(lines: [Line], margin: Int, a: (Int, Int), b: (Int, Int)) -> Picture {
  layout = baselines.lay_out(lines, font)
  runs = layout.lines.flat_map(line => line.runs)
  selection = layout.selection(caret_at(a.0, a.1, margin), caret_at(b.0, b.1, margin))
  Picture {
    bounds: runs.map(run => on_page(run.bounds, margin)),
    contents: runs.map(run => on_page(run.content, margin)),
    selection: selection.map(rect => on_page(rect, margin)),
  }
}

test "a line's `left` and a run's left padding are on the side where reading starts" {
  link = Run.leaf(9, font, 30, padding: Padding { left: 2, right: 6 })
  lines = [
    Line { runs: [Run.leaf(1, font, 100), link], left: 10 },
    Line { runs: [link, Run.leaf(2, font, 100)] },
  ]
  picture = draw(lines, 200, (0, 0), (0, 0))
  expect picture.bounds[1..3].map(x_span) == [(58, 90), (164, 200)]
  expect picture.contents[1..3].map(x_span) == [(58, 88), (170, 200)]

  pieces = baselines.lay_out(lines, font).pieces()[1..3]
  expect pieces.map(piece => (x_span(on_page(piece.bounds, 200)), piece.is_first, piece.is_last))
    == [((58, 90), true, false), ((164, 200), false, true)]
}

type Small = Int where 0 <= it <= 3

// Words with one id are parts of one run. A boxed word has its letters in a leaf of their own.
data Word { id: Small, letters: Small, is_boxed: Bool }
data Row { indent: i8, words: List<Word> }

// One unit of a line's width, at x to x + 1 on the page.
data Cell { line: Int, x: Int, is_padding: Bool }

// Sets the paragraph a cell at a time, leftward from the margin, and so in the order it's read.
fn typeset(rows: [Row], margin: Int, before: Small, after: Small) -> List<Cell> {
  ids = rows.flat_map(row => row.words).map(word => word.id)
  var cells = List<Cell>(), count = 0
  for line, row in rows {
    var x = margin - row.indent
    for word in row.words {
      leading = if ids[..count].has(word.id) { 0 } else { before }
      trailing = if ids[count + 1..].has(word.id) { 0 } else { after }
      for at in 0..leading + word.letters + trailing {
        x -= 1
        cells.push(Cell { line, x, is_padding: not (leading <= at < leading + word.letters) })
      }

      count += 1
    }
  }

  cells
}

fn lines_from(rows: [Row], before: Small, after: Small) -> List<Line> {
  padding = Padding { left: before, right: after }
  rows.map(row => Line {
    left: row.indent,
    runs: row.words.map(word => if word.is_boxed {
      Run.box(word.id, font, [Run.leaf(-1, font, word.letters)], padding: padding)
    } else {
      Run.leaf(word.id, font, word.letters, padding: padding)
    }),
  })
}

// Lists the line and the x of each cell that a rectangle covers, once for each that does.
fn covered(rects: [Rect]) -> List<(Int, Int)> {
  rects
    .flat_map(rect => List.filled_by(rect.width(), at => (rect.top / 19, rect.left + at)))
    .sorted()
}

fn places(cells: [Cell]) -> List<(Int, Int)> { cells.map(cell => (cell.line, cell.x)).sorted() }

test "any right-to-left run is padded only where its reading starts and ends" (
  first: Row,
  rest: List<Row>,
  margin: i16,
  before: Small,
  after: Small,
) {
  rows = [first] + rest
  cells = typeset(rows, margin, before, after)
  picture = draw(lines_from(rows, before, after), margin, (0, 0), (0, 0))
  expect Set.of(covered(picture.bounds)) == Set.of(places(cells))
  expect Set.of(covered(picture.contents))
    == Set.of(places(cells.filter(cell => not cell.is_padding)))
}

// A pointer's line, and how far it is to the left of where that line starts.
data Pointer { line: u8, along: Int where -2 <= it <= 20 }

test "any right-to-left selection is just what's read between its carets" (
  first: Row,
  rest: List<Row>,
  margin: i16,
  before: Small,
  after: Small,
  pointers: [Pointer; 2],
) {
  rows = [first] + rest
  cells = typeset(rows, margin, before, after)
  carets = pointers.map(pointer => {
    line = pointer.line % rows.size
    (line, Int(margin) - rows[line].indent - pointer.along)
  })

  // Before a caret, a reader passes the lines above it, and then the cells to its right.
  passed = carets
    .map(
      ((line, x)) => cells.count(cell => cell.line < line or (cell.line == line and cell.x >= x))
    )
    .sorted()
  picture = draw(lines_from(rows, before, after), margin, carets[0], carets[1])
  expect covered(picture.selection) == places(cells[passed[0]..passed[1]])
}
