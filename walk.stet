// Goes through a line's nested runs in reading order, with each box before its contents.

part of baselines

// The runs that remain in a box, or in the line itself if `box` is none.
data Level { box: Size?, rest: [Run] }

// This keeps a stack of its own in place of recursing, so that boxes can nest to any depth. `count`
// is the number of runs that it has reached.
type Walk { levels: List<Level>, count: Size }

// `at` is a run's index among all those of its line, and `parent` is that of the box that it's
// directly inside.
data Reached { run: read Run, at: Size, parent: Size? }

type Visit = run(Reached) | end_of_box(Size)

inline fn Walk.new(line: Line) -> Walk {
  Walk { levels: [Level { box: none, rest: line.runs }], count: 0 }
}

// Returns none at the end of the line.
inline fn Walk.next(edit self) -> Visit? {
  proved require @count < Size.largest()

  Level { box, rest } = try @levels.last()
  if rest.is_empty() {
    _ = @levels.pop()
    return :end_of_box(try box)
  }

  run = rest[0]
  at = @count
  @count += 1
  @levels[@levels.size - 1].rest = rest[1..]
  if run.content is :box(inside) { @levels.push(Level { box: at, rest: inside }) }
  :run(Reached { run, at, parent: box })
}
