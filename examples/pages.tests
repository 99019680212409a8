// Checks what's on each page when a paragraph that crosses pages is drawn as README.md says.

import baselines { Piece }
import system { FakeStdout }
import ../test/helpers { font, pad }
import ../test/readme { expect_named }

test "the example's page is on the grid, and carries on the link" with Console = FakeStdout.new() {
  main()
  expect Console.out.utf8_lossy().lines() == [
    "line: y 6 to 31, baseline 24",
    "line: y 33 to 52, baseline 48",
    "link: 34 wide, starts here: false",
  ]
  expect_named("pages.stet")
}

// The y of each line's top, baseline and bottom on a page, and the page's pieces.
data Page { lines: List<(Int, Int, Int)>, pieces: List<Piece> }

// Draws the lines from `first` up to `end` as the example does.
fn draw(lines: [Line], options: Options, first: Int, end: Int) -> Page {
  layout = baselines.lay_out(lines, font, options)
  up = move_up_by(layout.lines[first], options.grid else Grid { step: 1 })
  Page {
    lines: layout.lines[first..end].map(line => {
      (line.bounds.top - up, line.baseline - up, line.bounds.bottom - up)
    }),
    pieces: layout.pieces().filter(piece => first <= piece.line < end),
  }
}

type Small = Int where 0 <= it <= 5

// With so few ids, runs often cross the page break.
data Word { id: Small, padding: Small }

fn lines_from(rows: [List<Word>]) -> List<Line> {
  rows.map(words => Line {
    runs: words.map(word => {
      Run.leaf(word.id, font, 30, padding: pad(4, word.padding, 4, word.padding))
    }),
  })
}

test "wherever a page breaks, each run has one start and one end, and is padded once" (
  rows: List<List<Word>>,
  before: List<Word>,
  after: List<Word>,
  cut: u8,
) {
  lines = lines_from([before] + rows + [after])
  at = 1 + cut % (lines.size - 1)
  pieces = draw(lines, Options {}, 0, at).pieces + draw(lines, Options {}, at, lines.size).pieces
  for _, parts in pieces.group_by(piece => piece.id) {
    expect parts.count(part => part.is_first) == 1 and parts.count(part => part.is_last) == 1
    expect parts.sum(part => part.bounds.width()) == 30 * parts.size + 8
  }
}

test "any page starts within a step of its top, on the grid, with the paragraph's spacing" (
  rows: List<List<Word>>,
  last: List<Word>,
  cut: u8,
  top: i8,
  gap: Small,
  grid: Grid,
) {
  lines = lines_from(rows + [last])
  options = Options { top, gap, grid }
  first = cut % lines.size
  page = draw(lines, options, first, lines.size).lines
  whole = baselines.lay_out(lines, font, options).lines[first..]
  expect 0 <= page[0].0 < grid.step
  for at, (_, baseline, _) in page {
    expect (baseline - grid.origin) % grid.step == 0
    expect baseline - page[0].1 == whole[at].baseline - whole[0].baseline
  }
}
