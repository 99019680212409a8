// Works out which runs get their padding at the sides. That takes the whole paragraph, since a part
// is only its run's end if no later line has another.

part of baselines

// The padding that applies at a run's sides.
data Sides { left: Length = 0, right: Length = 0 }

// Returns the sides of each run in the paragraph, with a box before its contents. If no run asks
// for padding there, it returns an empty list, so that such a paragraph doesn't pay for linking its
// ids.
fn side_padding(lines: [Line]) -> List<Sides> {
  if not asks_for_side_padding(lines) { return [] }

  var runs = List<read Run>(), parents = List<Size?>()
  for line in lines {
    start = runs.size
    for item in flatten(line, []).items {
      runs.push(item.run)
      parents.push(item.parent.map(box => start + box))
    }
  }

  pad_ends(runs, last_inside(parents, proof_only([])))
}

fn asks_for_side_padding(lines: [Line]) -> Bool {
  var pending = List<[Run]>()
  for line in lines {
    pending.push(line.runs)
    while pending.pop() is some(runs) {
      decreases pending.sum(each => 1 + run_count(each))

      for run in runs {
        if run.padding.left > 0 or run.padding.right > 0 { return true }
        if run.content is :box(inside) { pending.push(inside) }
      }
    }
  }

  false
}

fn pad_ends(runs: [read Run], last_inside: [Size]) -> List<Sides> {
  var sides = List.filled(runs.size, Sides {}), latest_parts = Map<Int, Size>()
  for at, run in runs {
    if latest_parts.get(run.id) is some(part) {
      is_inner = at <= last_inside[part]
      if is_inner { continue }
      sides[part].right = 0
    } else {
      sides[at].left = run.padding.left
    }

    // This part is the end, until another comes after it.
    sides[at].right = run.padding.right
    latest_parts[run.id] = at
  }

  sides
}
