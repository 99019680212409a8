// Lays out a paragraph, and prints it as an SVG picture, with its grid, its backgrounds and a
// selection.

import baselines {
  Align, Caret, Grid, Layout, Line, Metrics, Options, Padding, Piece, PlacedRun, Rect, Run,
}
import markup

// The unit here is a pixel.
const body_size = 20
const line_height = 36
const grid_step = line_height
const margin = 24
const page_width = 640

// Both parts of the highlight are given this, and neither is padded at the break.
const padding = Padding { left: 8, top: 3, right: 8, bottom: 3 }

// What a run's id stands for.
type Paint = letters(Text, Int) | icon(Text) | background(Text) | unpainted

// A run's id is its index in `paints`.
type Document { paints: List<Paint> = [] }

fn Document.new_id(edit self, take paint: Paint) -> Int {
  @paints.push(paint)
  @paints.size - 1
}

// A real program would get these metrics, and the widths below, from its fonts.
fn monospace(size: Int) -> Metrics {
  Metrics { ascent: size * 9 / 10, descent: size / 4, x_height: size * 11 / 20 }
}

fn Document.text(edit self, letters: Str, size: Int = body_size, align: Align = :baseline) -> Run {
  Run.leaf(
    @new_id(:letters(letters, size)),
    monospace(size),
    letters.char_count() * size * 3 / 5,
    align,
  )
}

fn Document.icon(edit self, color: Str, width: Int, height: Int, align: Align) -> Run {
  Run.leaf(@new_id(:icon(color)), Metrics { ascent: height }, width, align)
}

fn Document.badge(edit self, letters: Str) -> Run {
  Run.box(@new_id(:background("#c8ecd0")), monospace(15), [@text(letters, 15)], :middle, padding)
}

fn Document.sample(edit self) -> List<Line> {
  body = monospace(body_size)
  highlight = @new_id(:background("#ffe08a"))
  exponent = Run.box(
    @new_id(:unpainted),
    monospace(14),
    [@text("x", 14), @text("2", 10, :superscript)],
    :superscript,
  )
  rows: List<List<Run>> = [
    [
      @text("Mixed", 44),
      @text(" sizes share "),
      Run.box(highlight, body, [@text("one baseline, and a")], padding: padding),
    ],
    [
      Run.box(
        highlight,
        body,
        [@text("highlight "), @text("crosses", 26), @text(" lines")],
        padding: padding,
      ),
      @text(" with H"),
      @text("2", 14, :subscript),
      @text("O and e"),
      exponent,
      @text("."),
    ],
    [
      @text("Icons sit "),
      @icon("#e4572e", 14, 14, :middle),
      @text(" mid-letter, or "),
      @icon("#7b5ea7", 20, 52, :top),
      @text(" hang from the top"),
    ],
    [
      @text("or stand "),
      @icon("#17a398", 20, 52, :bottom),
      @text(" on the bottom. A selection covers"),
    ],
    [@text("whole lines, with no stripes between them. "), @badge("new")],
  ]

  rows.map(runs => Line { runs, left: margin })
}

fn fill(rect: Rect, color: Str, radius: Int = 0) -> Html {
  "<rect x='{rect.left}' y='{rect.top}' width='{rect.width()}' height='{rect.height()}' rx='{radius}' fill='{color}'/>"
}

// A background is rounded where its run starts and ends, and square where a line break cuts it.
fn background(piece: Piece, color: Str) -> Html {
  bounds = piece.bounds
  middle = bounds.left + bounds.width() / 2
  var shapes: List<Html> = [fill(bounds, color, radius: 8)]
  if not piece.is_first { shapes.push(fill(Rect { ..bounds, right: middle }, color)) }
  if not piece.is_last { shapes.push(fill(Rect { ..bounds, left: middle }, color)) }
  "{shapes}"
}

fn lettering(run: PlacedRun, letters: Str, size: Int) -> Html {
  "<text x='{run.content.left}' y='{run.baseline}' font-size='{size}' xml:space='preserve'>{letters}</text>"
}

fn Document.draw(self, layout: Layout, selection: [Rect]) -> Html {
  height = layout.lines[layout.lines.size - 1].bounds.bottom + margin
  var shapes: List<Html> = [
    fill(Rect { left: 0, top: 0, right: page_width, bottom: height }, "white"),
  ]
  for piece in layout.pieces() {
    if @paints[piece.id] is :background(color) { shapes.push(background(piece, color)) }
  }

  for rect in selection { shapes.push(fill(rect, "#cfe3ff")) }
  for y in grid_step..height by grid_step {
    shapes.push(fill(Rect { left: 0, top: y, right: page_width, bottom: y + 1 }, "#dddddd"))
  }

  for line in layout.lines {
    for run in line.runs {
      match @paints[run.id] {
        :letters(letters, size) => shapes.push(lettering(run, letters, size))
        :icon(color) => shapes.push(fill(run.content, color, radius: 7))
        :background(_) | :unpainted => {}
      }
    }
  }

  "<svg xmlns='http://www.w3.org/2000/svg' width='{page_width}' height='{height}' font-family='monospace'>{shapes}</svg>"
}

fn main() {
  var document = Document {}
  options = Options { top: margin, grid: Grid { step: grid_step } }
  font = Metrics { ..monospace(body_size), line_height }
  layout = baselines.lay_out(document.sample(), font, options)
  selection = layout.selection(Caret { line: 3, x: 368 }, Caret { line: 4, x: 456 })
  Console.print(document.draw(layout, selection).xml())
}
