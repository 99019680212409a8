// Works out which runs get their padding at the sides. That takes the whole paragraph, since a part
// is only its run's end if no later line has another.

part of baselines

// The padding that applies at a run's sides.
data Sides { left: Length = 0, right: Length = 0 }

// `:unpadded` is for a paragraph in which no run asks for padding at its sides, so that it doesn't
// pay for linking its ids.
type ParagraphSides = unpadded | padded(SidesByLine)

// `sides` has those of each run, with a box before its contents. A line's are from its own entry in
// `line_starts` up to the next, so that has one more entry than there are lines.
data SidesByLine { sides: List<Sides>, line_starts: List<Size> }

// `:padded` has the sides of each of the line's runs, and of no others.
type LineSides = unpadded | padded([Sides])

inline fn ParagraphSides.on_line(self, index: Size) -> LineSides {
  proved require if self is :padded(all) { has_line(all, index) }

  match self {
    :unpadded => :unpadded
    :padded(all) => :padded(all.sides[all.line_starts[index]..all.line_starts[index + 1]])
  }
}

inline fn LineSides.of_run(self, at: Size) -> Sides {
  proved require if self is :padded(sides) { at < sides.size }

  match self {
    :unpadded => Sides {}
    :padded(sides) => sides[at]
  }
}

fn side_padding(lines: [Line]) -> ParagraphSides {
  spec entries = all_entries(lines)

  claim too_large never called
  claim are_sides_of(result, lines)

  if not asks_for_side_padding(lines) {
    proof no_entry_asks(lines)
    return :unpadded
  }

  spec nodes = entries.map(unplaced)
  proof entries_are_nested(lines)
  var sides = List<Sides>(), line_starts: List<Size> = [0], finder = PartFinder {}
  for index, line in lines {
    invariant sides.size == finder.count == runs_in(lines[..index])
    invariant line_starts.size == index + 1 and are_line_starts(line_starts, lines)
    invariant has_found_parts(finder, nodes) and are_sides_so_far(sides, entries)

    spec start = sides.size
    spec listed = entries_in(line, [])
    spec var x: Int = line.left
    proof line_has_its_entries(lines, index)
    var walk = Walk(line)
    while walk.next() is some(visit) {
      decreases steps_left(walk.levels)
      invariant starts_at_the_line(walk.levels) and walk.count <= listed.size
      invariant remaining(walk.levels, [], walk.count, x) == listed[walk.count..]
      invariant sides.size == finder.count == start + walk.count
      invariant has_found_parts(finder, nodes) and are_sides_so_far(sides, entries)

      if visit is :run(Reached { run, at, parent }) {
        prove listed[at] == entry_at(run, [], parent else -1, at, x)
        spec x += if run.content is :leaf(width) { width } else { 0 }
        role = finder.add(run.id, at, parent, proof_only(nodes))
        add_sides(edit sides, run.padding, role, proof_only(entries))
      }
    }

    line_starts.push(sides.size)
  }

  :padded(SidesByLine { sides, line_starts })
}

// Adds a run's sides as they would be if the paragraph stopped there.
inline fn add_sides(
  edit sides: List<Sides>,
  padding: Padding,
  role: Role,
  entries: ProofOnly<[Entry]>,
) {
  spec at = (old sides).size

  proved require are_sides_so_far(sides, entries)
  proved require is_role_of(role, entries.map(unplaced), at) and entries[at].padding == padding
  claim sides.size == at + 1 and are_sides_so_far(sides, entries)

  match role {
    :start => sides.push(Sides { left: padding.left, right: padding.right })
    :part_after(previous) => {
      sides[previous].right = 0
      sides.push(Sides { right: padding.right })
    }
    :inside(_) => sides.push(Sides {})
  }
}

fn asks_for_side_padding(lines: [Line]) -> Bool {
  claim result or every line in lines { side_padding_in(line.runs) == 0 }

  var pending = List<[Run]>()
  for line in lines {
    invariant pending.is_empty()

    pending.push(line.runs)
    while pending.pop() is some(runs) {
      decreases pending.sum(each => 1 + run_count(each))
      invariant pending.sum(each => side_padding_in(each)) == side_padding_in(line.runs)

      spec left_to_visit = pending.sum(each => 1 + run_count(each)) + run_count(runs)
      for at, run in runs {
        invariant pending.sum(each => 1 + run_count(each)) + run_count(runs[at..]) <= left_to_visit
        invariant pending.sum(each => side_padding_in(each)) + side_padding_in(runs[at..])
          == side_padding_in(line.runs)

        if run.padding.left > 0 or run.padding.right > 0 { return true }
        if run.content is :box(inside) { pending.push(inside) }
      }
    }
  }

  false
}
