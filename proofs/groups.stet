// The facts about a Grouping from which a line's claims are proved.

part of baselines

// Numbers the groups as `group_of` does.
spec fn number_of(group: Group) -> Int {
  if group is :tied(index) { index + 1 } else { 0 }
}

spec fn reach_above(spot: Spot, item: Item) -> Int {
  room_above(item.run.metrics, item.run.padding.top) + spot.rise
}

spec fn reach_below(spot: Spot, item: Item) -> Int {
  room_below(item.run.metrics, item.run.padding.bottom) - spot.rise
}

// Whether a grouping is right for as many of the items as it has spots for.
spec fn is_grouping_of(grouping: Grouping, items: [Item], font: Metrics) -> Bool {
  grouping.spots.size <= items.size
    and covers(grouping, items, font)
    and is_numbered(grouping, items.map(entry_of))
    and has_leaders(grouping, items)
    and is_filled(grouping.text, 0, grouping.spots, items, font)
    and every index, group in grouping.tied {
      is_filled(group.room, index + 1, grouping.spots, items, font)
    }
}

spec fn reaches_at_most(grouping: Grouping, limit: Int) -> Bool {
  max(grouping.text.above, grouping.text.below) <= limit
    and every group in grouping.tied { max(group.room.above, group.room.below) <= limit }
}

// Whether each group reaches at least as far as its members do.
spec fn covers(grouping: Grouping, items: [Item], font: Metrics) -> Bool {
  grouping.spots.size <= items.size
    and grouping.text.above >= room_above(font, 0)
    and grouping.text.below >= room_below(font, 0)
    and every at, spot in grouping.spots {
      match spot.group {
        :text => holds(grouping.text, spot, items[at])
        :tied(index) =>
          index < grouping.tied.size and holds(grouping.tied[index].room, spot, items[at])
      }
    }
}

spec fn holds(room: Room, spot: Spot, item: Item) -> Bool {
  room.above >= reach_above(spot, item) and room.below >= reach_below(spot, item)
}

// Whether an item that follows its parent is in its parent's group, at the right distance from it.
spec fn is_attached(spots: [Spot], items: [Item], font: Metrics, at: Int) -> Bool {
  item = items[at]
  match item.parent {
    some(box) => box < at
      and is_shifted(
        spots[at],
        spots[box],
        attachment(item.run.align, item.run.metrics, items[box].run.metrics),
      )
    none => is_shifted(
      spots[at],
      Spot { group: :text, rise: 0 },
      attachment(item.run.align, item.run.metrics, font),
    )
  }
}

spec fn is_shifted(spot: Spot, parent: Spot, how: Attachment) -> Bool {
  if how is :above_parent(shift) {
    spot.group == parent.group and spot.rise == parent.rise + shift
  }
}

// Whether each item is in the group that the rules give it, and a tied item's group is at its edge.
spec fn is_numbered(grouping: Grouping, entries: [Entry]) -> Bool {
  grouping.spots.size <= entries.size and every at, spot in grouping.spots {
    number_of(spot.group) == group_of(entries, at)
      and if is_tied(entries[at]) {
        spot.group is :tied(index)
          and index < grouping.tied.size
          and (grouping.tied[index].edge is :top) == (entries[at].align is :top)
      }
  }
}

// Whether each group at the top has a run that ties it there.
spec fn has_leaders(grouping: Grouping, items: [Item]) -> Bool {
  grouping.spots.size <= items.size and every index, group in grouping.tied {
    if group.edge is :top {
      any at, spot in grouping.spots {
        number_of(spot.group) == index + 1 and items[at].run.align is :top
      }
    }
  }
}

// Whether some member of the group with this number reaches right to the top of its room, and some
// member to the bottom.
spec fn is_filled(room: Room, number: Int, spots: [Spot], items: [Item], font: Metrics) -> Bool {
  spots.size <= items.size
    and ((number == 0 and room.above == room_above(font, 0)) or any at, spot in spots {
      number_of(spot.group) == number and room.above == reach_above(spot, items[at])
    })
    and ((number == 0 and room.below == room_below(font, 0)) or any at, spot in spots {
      number_of(spot.group) == number and room.below == reach_below(spot, items[at])
    })
}

spec fn is_tallest_at(edge: Edge, height: Int, groups: [TiedGroup]) -> Bool {
  (height == 0 or any group in groups { group.edge == edge and group.room.height() == height })
    and every group in groups {
      if group.edge == edge { group.room.height() <= height }
    }
}

spec fn tied_baseline(line: PlacedLine, group: TiedGroup) -> Int {
  match group.edge {
    :top => line.bounds.top + group.room.above
    :bottom => line.bounds.bottom - group.room.below
  }
}

// Whether each group fits in the line, and each run is at its spot in its group.
spec fn is_placed_by(line: PlacedLine, grouping: Grouping) -> Bool {
  line.runs.size == grouping.spots.size
    and line.bounds.top <= line.baseline - grouping.text.above
    and line.baseline + grouping.text.below <= line.bounds.bottom
    and (every group in grouping.tied {
      group.room.height() <= line.bounds.bottom - line.bounds.top
    })
    and every at, spot in grouping.spots {
      baseline = line.runs[at].baseline + spot.rise
      match spot.group {
        :text => baseline == line.baseline
        :tied(index) =>
          index < grouping.tied.size and baseline == tied_baseline(line, grouping.tied[index])
      }
    }
}

// A group touches an edge of its line just if its room does.
proof fn groups_touch_their_edges(
  line: PlacedLine,
  items: [Item],
  grouping: Grouping,
  font: Metrics,
) {
  spec entries = items.map(entry_of)
  spec top = line.bounds.top
  spec bottom = line.bounds.bottom

  require line.runs.size == items.size,
    is_grouping_of(grouping, items, font),
    is_placed_by(line, grouping)

  claim touches_top(line, entries, font, 0) == (line.baseline - grouping.text.above == top)
  claim touches_bottom(line, entries, font, 0) == (line.baseline + grouping.text.below == bottom)
  claim every index, group in grouping.tied {
    touches_top(line, entries, font, index + 1)
      == (tied_baseline(line, group) - group.room.above == top)
  }

  claim every index, group in grouping.tied {
    touches_bottom(line, entries, font, index + 1)
      == (tied_baseline(line, group) + group.room.below == bottom)
  }
}

proof fn text_stays_by_tallest(line: PlacedLine, items: [Item], grouping: Grouping, font: Metrics) {
  spec height = line.bounds.bottom - line.bounds.top
  spec is_filled_from_top = any group in grouping.tied {
    group.edge is :top and group.room.height() == height
  }

  require line.runs.size == items.size,
    is_grouping_of(grouping, items, font),
    is_placed_by(line, grouping)
  require if is_filled_from_top {
    line.baseline - grouping.text.above == line.bounds.top
  } else {
    line.baseline + grouping.text.below == line.bounds.bottom
  }

  claim stays_by_tallest(line, items.map(entry_of), font)

  groups_touch_their_edges(line, items, grouping, font)
}
