// Works out which runs get their padding at the sides. That takes the whole paragraph, since a part
// is only its run's end if no later line has another.

part of baselines

// The padding that applies at a run's sides.
data Sides { left: Length = 0, right: Length = 0 }

// Returns the sides of each run in the paragraph, with a box before its contents. If no run asks
// for padding there, it returns an empty list, so that such a paragraph doesn't pay for linking its
// ids.
fn side_padding(lines: [Line]) -> List<Sides> {
  spec entries = all_entries(lines)

  claim if lines_and_runs(lines) <= safe_count { too_large never called }
  claim are_sides_of(result, entries)

  if not asks_for_side_padding(lines) {
    proof no_entry_asks(lines)
    return []
  }

  var runs = List<read Run>(), parents = List<Size?>()
  for index, line in lines {
    invariant are_listed(runs, parents, all_entries(lines[..index]))
    invariant if lines_and_runs(lines) <= safe_count { too_large never called }

    prove run_count(line.runs) <= lines_and_runs(lines)
    start = runs.size
    spec listed = all_entries(lines[..index + 1])
    prove listed
      == all_entries(lines[..index]) + entries_in(line, []).map(entry => renumbered(entry, start))
    for at, item in flatten(line, []).items {
      invariant are_listed(runs, parents, listed[..start + at])

      runs.push(item.run)
      parents.push(item.parent.map(box => start + box))
    }
  }

  proof entries_are_nested(lines)
  pad_ends(
    runs,
    last_inside(parents, proof_only(entries.map(unplaced))),
    proof_only(entries.map(unplaced)),
  )
}

fn asks_for_side_padding(lines: [Line]) -> Bool {
  claim result or every line in lines { side_padding_in(line.runs) == 0 }

  var pending = List<[Run]>()
  for line in lines {
    invariant pending.is_empty()

    pending.push(line.runs)
    while pending.pop() is some(runs) {
      decreases pending.sum(each => 1 + run_count(each))
      invariant pending.sum(each => side_padding_in(each)) == side_padding_in(line.runs)

      spec left_to_visit = pending.sum(each => 1 + run_count(each)) + run_count(runs)
      for at, run in runs {
        invariant pending.sum(each => 1 + run_count(each)) + run_count(runs[at..]) <= left_to_visit
        invariant pending.sum(each => side_padding_in(each)) + side_padding_in(runs[at..])
          == side_padding_in(line.runs)

        if run.padding.left > 0 or run.padding.right > 0 { return true }
        if run.content is :box(inside) { pending.push(inside) }
      }
    }
  }

  false
}

fn pad_ends(runs: [read Run], last_inside: [Size], nodes: ProofOnly<[Node]>) -> List<Sides> {
  proved require is_nested(nodes) and are_last_inside(last_inside, nodes)
  proved require runs.size == nodes.size and every at, run in runs { run.id == nodes[at].id }
  claim are_padded_up_to(result, runs, nodes, runs.size)

  var sides = List.filled(runs.size, Sides {}), latest_parts = Map<Int, Size>()
  for at, run in runs {
    invariant are_padded_up_to(sides, runs, nodes, at)
    invariant every id: Int { is_latest_part(latest_parts.get(id), nodes, id, at) }

    proof has_its_part(nodes, at)
    if latest_parts.get(run.id) is some(part) {
      is_inner = at <= last_inside[part]
      prove is_inner == not is_part(nodes, at, run.id)
      if is_inner { continue }
      sides[part].right = 0
    } else {
      sides[at].left = run.padding.left
    }

    prove is_part(nodes, at, run.id)

    // This part is the end, until another comes after it.
    sides[at].right = run.padding.right
    latest_parts[run.id] = at
  }

  sides
}
