// The facts from which a PartFinder is proved to give each run its role.

part of baselines

// Whether the run at an index has this id, and this place and parent within its line.
spec fn is_next(runs: [Node], index: Int, id: Int, at: Int, parent: Size?) -> Bool {
  0 <= at <= index < runs.size
    and runs[index].id == id
    and runs[index].parent == if parent is some(box) { index - at + box } else { -1 }
}

// Whether `latest` is the last of an id's parts before the index `end`, or none if it has none.
spec fn is_latest_part(latest: Size?, runs: [Node], id: Int, end: Int) -> Bool {
  match latest {
    none => not has_part(runs, id, 0, end)
    some(part) => part < end and is_part(runs, part, id) and not has_part(runs, id, part + 1, end)
  }
}

spec fn is_role_of(role: Role, runs: [Node], at: Int) -> Bool {
  id = runs.get(at)?.id else return false
  match role {
    :start => is_start(runs, at, id)
    :part_after(previous) => is_part(runs, at, id) and is_latest_part(previous, runs, id, at)
    :inside(part) => is_latest_part(part, runs, id, at) and is_within(runs, at, part)
  }
}

// Whether a run would be its id's end if the paragraph stopped before the index `end`.
spec fn is_end_so_far(runs: [Node], at: Int, id: Int, end: Int) -> Bool {
  is_part(runs, at, id) and not has_part(runs, id, at + 1, end)
}

// Whether the first box is in no other, and each of the rest is directly in the one before it.
spec fn is_chain(boxes: [Size], runs: [Node]) -> Bool {
  every depth, box in boxes {
    box < runs.size and runs[box].parent == if depth == 0 { -1 } else { boxes[depth - 1] }
  }
}

spec fn are_depths_of(latest_parts: Map<Int, LatestPart>, boxes: [Size], runs: [Node]) -> Bool {
  every depth, box in boxes {
    box < runs.size
      and if latest_parts.get(runs[box].id) is some(part) and part.index == box {
        part.depth == depth
      }
  }
}

// Whether a finder is right for the runs that it has been given.
spec fn has_found_parts(finder: PartFinder, runs: [Node]) -> Bool {
  count = finder.count
  0 <= count <= runs.size
    and (every id: Int {
      is_latest_part(finder.latest_parts.get(id)?.index, runs, id, count)
    })
    and is_chain(finder.boxes, runs)
    and (every box in finder.boxes { box < count })
    and are_depths_of(finder.latest_parts, finder.boxes, runs)
    and if count == 0 {
      finder.boxes.is_empty()
    } else {
      (finder.boxes.last() else -1) == runs[count - 1].parent
        and if finder.latest_parts.get(runs[count - 1].id) is some(part)
            and part.index == count - 1 {
              part.depth == finder.boxes.size
            }
    }
}

// A run is inside just the boxes of the chain that ends at its parent.
proof fn chain_is_the_boxes_around(boxes: [Size], runs: [Node], at: Int) {
  decreases boxes.size
  require is_nested(runs), is_chain(boxes, runs), 0 <= at < runs.size
  require runs[at].parent == (boxes.last() else -1)
  claim every box in boxes { is_within(runs, at, box) }
  claim every outer in 0..at {
    if is_within(runs, at, outer) {
      any box in boxes { box == outer }
    }
  }

  if boxes.last() is some(last) {
    chain_is_the_boxes_around(boxes[..boxes.size - 1], runs, last)
  }
}
