// Checks how pieces are linked, on paragraphs that have so few ids that they often share one. The
// model is written from the rules, and works on the nested input.

import baselines { Align, Layout, Line, Padding, Piece, PlacedRun, Run, lay_out }
import ./helpers { small_font }

type Id = Int where 0 <= it <= 2
type Width = Int where 0 <= it <= 3

// A paragraph is written as a list of these. A line's end closes any boxes that are still open.
type Token = leaf(Id, Width) | open(Id, Align) | close | new_line(i8)

fn read_runs(tokens: [Token], padding: Padding, edit at: Int) -> List<Run> {
  var runs = List<Run>()
  while tokens.get(at) is some(token) and token is not :new_line(_) {
    at += 1
    match token {
      :leaf(id, width) => runs.push(Run.leaf(id, small_font, width, padding: padding))
      :open(id, align) =>
        runs.push(Run.box(id, small_font, read_runs(tokens, padding, edit at), align, padding))
      else => break
    }
  }

  runs
}

fn read_lines(tokens: [Token], padding: Padding = Padding {}) -> List<Line> {
  var lines: List<Line> = [Line { runs: [] }], at = 0
  while tokens.get(at) is some(token) {
    if token is :new_line(left) {
      lines.push(Line { runs: [], left })
      at += 1
    }

    lines[lines.size - 1].runs.append(read_runs(tokens, padding, edit at))
  }

  lines
}

// `part` is the index of the outermost box with this run's id that it's in, or else its own.
data Listed { id: Int, part: Int }

fn list_runs(edit listed: List<Listed>, runs: [Run], boxes: [Listed]) {
  for run in runs {
    own = boxes.first_where(box => box.id == run.id) else Listed { id: run.id, part: listed.size }
    listed.push(own)
    if run.content is :box(inside) { list_runs(edit listed, inside, boxes + [own]) }
  }
}

fn expect_linked_as_in_model(lines: [Line], pieces: [Piece]) {
  var listed = List<Listed>()
  for line in lines { list_runs(edit listed, line.runs, []) }
  expect pieces.map(piece => piece.id) == listed.map(run => run.id)

  for at, piece in pieces {
    own = listed[at].part
    parts = Set.of(listed.filter(run => run.id == piece.id).map(run => run.part)).keys()
    earlier = parts.filter(part => part < own).sum(part => pieces[part].bounds.width())
    expect piece.is_first == (at == parts.min()) and piece.is_last == (at == parts.max())
    expect piece.is_inner == (at != own)
    expect piece.offset == earlier + piece.bounds.left - pieces[own].bounds.left
    expect piece.whole_width == parts.sum(part => pieces[part].bounds.width())
  }
}

// This doesn't know which runs are parts. It paints each id's pieces, and counts what's covered.
fn expect_whole_runs(pieces: [Piece]) {
  for _, run in pieces.group_by(piece => piece.id) {
    var painted = Set<(Int, Int)>()
    for piece in run {
      for x in piece.bounds.left..piece.bounds.right { painted.add((piece.line, x)) }
    }

    expect run.count(piece => piece.is_first) == 1 and run.count(piece => piece.is_last) == 1
    for piece in run {
      expect piece.whole_width == painted.size
      expect 0 <= piece.offset <= piece.whole_width - piece.bounds.width()
    }
  }
}

// Every run in the layout was given this padding.
fn expect_padded_once(layout: Layout, padding: Padding) {
  runs = layout.lines.flat_map(line => line.runs)
  for at, piece in layout.pieces() {
    content = runs[at].content
    expect content.left - piece.bounds.left == if piece.is_first { padding.left } else { 0 }
    expect piece.bounds.right - content.right == if piece.is_last { padding.right } else { 0 }
  }
}

test "a run is padded just where its pieces start and end" (tokens: List<Token>, padding: Padding) {
  expect_padded_once(lay_out(read_lines(tokens, padding), small_font), padding)
}

test "a whole width is just what its id's pieces cover" (tokens: List<Token>) {
  expect_whole_runs(lay_out(read_lines(tokens), small_font).pieces())
}

test "pieces that often share ids are linked as in the model" (tokens: List<Token>) {
  lines = read_lines(tokens)
  expect_linked_as_in_model(lines, lay_out(lines, small_font).pieces())
}

test "pieces of any size, with any ids, are linked as in the model" (lines: List<Line>) {
  expect_linked_as_in_model(lines, lay_out(lines, small_font).pieces())
}

const alphabet: List<Token> = [
  :leaf(0, 0),
  :leaf(0, 1),
  :leaf(1, 2),
  :open(0, :baseline),
  :open(1, :top),
  :close,
  :new_line(-1),
]

test "every paragraph of six tokens is linked as in the model, in whole runs that are padded once" {
  padding = each(Padding {}, Padding { left: 1, right: 2 })
  for number in 0..alphabet.size.pow(6) {
    tokens = List.filled_by(6, at => alphabet[number / alphabet.size.pow(at) % alphabet.size])
    lines = read_lines(tokens, padding)
    layout = lay_out(lines, small_font)
    pieces = layout.pieces()
    expect_linked_as_in_model(lines, pieces)
    expect_whole_runs(pieces)
    expect_padded_once(layout, padding)
  }
}

fn is_inner(run: PlacedRun, runs: [PlacedRun]) -> Bool {
  var parent = run.parent
  while parent is some(box) {
    if runs[box].id == run.id { return true }
    parent = runs[box].parent
  }

  false
}

test "each part's ends, offset and whole width agree with a search of its id's other parts" (
  lines: List<Line>,
) {
  layout = lay_out(lines, small_font)
  pieces = layout.pieces()
  runs = layout.lines.flat_map(line => line.runs)
  expect pieces.map(piece => (piece.id, piece.bounds, piece.baseline))
    == runs.map(run => (run.id, run.bounds, run.baseline))
  for at, line in layout.lines {
    expect pieces.count(piece => piece.line == at) == line.runs.size
  }

  expect pieces.map(piece => piece.line).is_sorted()

  // The parts are linked as if the inner runs weren't there.
  is_part = layout.lines.flat_map(line => line.runs.map(run => not is_inner(run, line.runs)))
  part_indexes = List.filled_by(runs.size, at => at).filter(at => is_part[at])
  parts = part_indexes.map(at => runs[at])
  for at, piece in part_indexes.map(index => pieces[index]) {
    earlier = parts[..at].filter(run => run.id == piece.id)
    onward = parts[at..].filter(run => run.id == piece.id)
    expect piece.is_first == earlier.is_empty() and piece.is_last == (onward.size == 1)
    expect piece.offset == earlier.sum(run => run.bounds.right - run.bounds.left)
    expect piece.whole_width == piece.offset + onward.sum(run => run.bounds.right - run.bounds.left)
  }
}
