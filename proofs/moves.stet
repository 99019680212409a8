// The rules leave a line only one shape, so two layouts of it can differ only in how high it is.

part of baselines

spec fn follows_the_rules(line: PlacedLine, items: [Entry], font: Metrics) -> Bool {
  is_aligned(line, items, font)
    and holds_its_rooms(line, items)
    and keeps_its_ties(line, items, font)
    and is_tight(line, items, font)
    and stays_by_tallest(line, items, font)
}

// Returns how much lower a run is in b than in a.
spec fn drop_at(a: PlacedLine, b: PlacedLine, at: Int) -> Int {
  (b.runs.get(at)?.baseline else 0) - (a.runs.get(at)?.baseline else 0)
}

// Whether the runs of each group all drop by as much, and those of group 0 as the line's baseline.
spec fn groups_stay_whole(a: PlacedLine, b: PlacedLine, items: [Entry]) -> Bool {
  every i in 0..items.size {
    (if group_of(items, i) == 0 { drop_at(a, b, i) == b.baseline - a.baseline })
      and every j in 0..items.size {
        if group_of(items, i) == group_of(items, j) { drop_at(a, b, i) == drop_at(a, b, j) }
      }
  }
}

// Returns the index of the tied item that an item moves with, or -1 if it's in group 0.
spec fn leader_of(items: [Entry], at: Int) -> Int {
  decreases max(at, 0)
  claim result == -1 or (0 <= result < items.size and is_tied(items[result]))
  claim group_of(items, at) == if result < 0 { 0 } else { items[..result].count(is_tied) + 1 }

  item = items.get(at) else return -1
  if is_tied(item) { return at }
  if 0 <= item.parent < at { leader_of(items, item.parent) } else { -1 }
}

proof fn drops_with_its_leader(
  a: PlacedLine,
  b: PlacedLine,
  items: [Entry],
  font: Metrics,
  at: Int,
) {
  decreases max(at, 0)
  require is_aligned(a, items, font), is_aligned(b, items, font), 0 <= at < items.size

  spec leader = leader_of(items, at)

  claim drop_at(a, b, at)
    == if leader < 0 { b.baseline - a.baseline } else { drop_at(a, b, leader) }

  if items[at].parent >= 0 { drops_with_its_leader(a, b, items, font, items[at].parent) }
}

proof fn alignment_keeps_groups_whole(a: PlacedLine, b: PlacedLine, items: [Entry], font: Metrics) {
  require is_aligned(a, items, font), is_aligned(b, items, font)
  claim groups_stay_whole(a, b, items)

  prove every i in 0..items.size {
    every j in 0..items.size {
      if group_of(items, i) == group_of(items, j) { drop_at(a, b, i) == drop_at(a, b, j) }
    }
  } by {
    // Two runs in one group have the same leader, and each drops with it.
    drops_with_its_leader(a, b, items, font, i)
    drops_with_its_leader(a, b, items, font, j)
  }
}

// The group that fills a has to fit in b too.
proof fn is_no_taller(a: PlacedLine, b: PlacedLine, items: [Entry], font: Metrics) {
  require a.runs.size == items.size, groups_stay_whole(a, b, items)
  require is_tight(a, items, font), is_tight(b, items, font), holds_its_rooms(b, items)
  claim a.bounds.bottom - a.bounds.top <= b.bounds.bottom - b.bounds.top
}

proof fn rules_fix_the_shape(a: PlacedLine, b: PlacedLine, items: [Entry], font: Metrics) {
  require follows_the_rules(a, items, font), follows_the_rules(b, items, font)
  require a.bounds.left == b.bounds.left, a.bounds.right == b.bounds.right
  claim is_only_moved(a, b)

  spec drop = b.bounds.top - a.bounds.top
  alignment_keeps_groups_whole(a, b, items, font)
  is_no_taller(a, b, items, font)
  is_no_taller(b, a, items, font)
  prove every at, item in items {
    if is_tied(item) { drop_at(a, b, at) == drop }
  }

  prove b.baseline - a.baseline == drop
  prove every at in 0..items.size { drop_at(a, b, at) == drop } by {
    drops_with_its_leader(a, b, items, font, at)
  }
}
