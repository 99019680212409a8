// The rules leave a line only one shape, so two layouts of it can differ only in how high it is.

part of baselines

spec fn follows_the_rules(line: PlacedLine, entries: [Entry], font: Metrics) -> Bool {
  is_aligned(line, entries, font)
    and holds_its_rooms(line, entries)
    and keeps_its_ties(line, entries, font)
    and is_tight(line, entries, font)
    and stays_by_tallest(line, entries, font)
}

// Returns how much lower a run is in b than in a.
spec fn drop_at(a: PlacedLine, b: PlacedLine, at: Int) -> Int {
  (b.runs.get(at)?.baseline else 0) - (a.runs.get(at)?.baseline else 0)
}

// Whether the runs of each group all drop by as much, and those of group 0 as the line's baseline.
spec fn groups_stay_whole(a: PlacedLine, b: PlacedLine, entries: [Entry]) -> Bool {
  every i in 0..entries.size {
    (if group_of(entries, i) == 0 { drop_at(a, b, i) == b.baseline - a.baseline })
      and every j in 0..entries.size {
        if group_of(entries, i) == group_of(entries, j) { drop_at(a, b, i) == drop_at(a, b, j) }
      }
  }
}

// Returns the index of the tied run that a run moves with, or -1 if it's in group 0.
spec fn leader_of(entries: [Entry], at: Int) -> Int {
  decreases max(at, 0)
  claim result == -1 or (0 <= result < entries.size and is_tied(entries[result]))
  claim group_of(entries, at) == if result < 0 { 0 } else { entries[..result].count(is_tied) + 1 }

  entry = entries.get(at) else return -1
  if is_tied(entry) { return at }
  if 0 <= entry.parent < at { leader_of(entries, entry.parent) } else { -1 }
}

proof fn drops_with_its_leader(
  a: PlacedLine,
  b: PlacedLine,
  entries: [Entry],
  font: Metrics,
  at: Int,
) {
  decreases max(at, 0)
  require is_aligned(a, entries, font), is_aligned(b, entries, font), 0 <= at < entries.size

  spec leader = leader_of(entries, at)

  claim drop_at(a, b, at)
    == if leader < 0 { b.baseline - a.baseline } else { drop_at(a, b, leader) }

  if entries[at].parent >= 0 {
    drops_with_its_leader(a, b, entries, font, entries[at].parent)
  }
}

proof fn alignment_keeps_groups_whole(
  a: PlacedLine,
  b: PlacedLine,
  entries: [Entry],
  font: Metrics,
) {
  require is_aligned(a, entries, font), is_aligned(b, entries, font)
  claim groups_stay_whole(a, b, entries)

  prove every i in 0..entries.size {
    every j in 0..entries.size {
      if group_of(entries, i) == group_of(entries, j) { drop_at(a, b, i) == drop_at(a, b, j) }
    }
  } by {
    // Two runs in one group have the same leader, and each drops with it.
    drops_with_its_leader(a, b, entries, font, i)
    drops_with_its_leader(a, b, entries, font, j)
  }
}

// The group that fills a has to fit in b too.
proof fn is_no_taller(a: PlacedLine, b: PlacedLine, entries: [Entry], font: Metrics) {
  require a.runs.size == entries.size, groups_stay_whole(a, b, entries)
  require is_tight(a, entries, font), is_tight(b, entries, font), holds_its_rooms(b, entries)
  claim a.bounds.bottom - a.bounds.top <= b.bounds.bottom - b.bounds.top
}

proof fn rules_fix_the_shape(a: PlacedLine, b: PlacedLine, entries: [Entry], font: Metrics) {
  require follows_the_rules(a, entries, font), follows_the_rules(b, entries, font)
  require a.bounds.left == b.bounds.left, a.bounds.right == b.bounds.right
  claim is_only_moved(a, b)

  spec drop = b.bounds.top - a.bounds.top
  alignment_keeps_groups_whole(a, b, entries, font)
  is_no_taller(a, b, entries, font)
  is_no_taller(b, a, entries, font)
  prove every at, entry in entries {
    if is_tied(entry) { drop_at(a, b, at) == drop }
  }

  prove b.baseline - a.baseline == drop
  prove every at in 0..entries.size { drop_at(a, b, at) == drop } by {
    drops_with_its_leader(a, b, entries, font, at)
  }
}
