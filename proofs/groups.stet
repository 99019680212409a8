// The facts about a Grouping from which a line's claims are proved.

part of baselines

// Whether each group reaches at least as far as its members do.
spec fn covers(groups: [Group], spots: [Spot], items: [Item], font: Metrics) -> Bool {
  groups.size > 0
    and spots.size <= items.size
    and groups[0].above >= room_above(font, 0)
    and groups[0].below >= room_below(font, 0)
    and every at, spot in spots {
      spot.group < groups.size
        and groups[spot.group].above
          >= room_above(items[at].run.metrics, items[at].run.padding.top) + spot.rise
        and groups[spot.group].below
          >= room_below(items[at].run.metrics, items[at].run.padding.bottom) - spot.rise
    }
}

// Whether an item that follows its parent is in its parent's group, at the right distance from it.
spec fn is_attached(spots: [Spot], items: [Item], font: Metrics, at: Int) -> Bool {
  item = items[at]
  match item.parent {
    some(box) => box < at
      and is_shifted(
        spots[at],
        spots[box],
        attachment(item.run.align, item.run.metrics, items[box].run.metrics),
      )
    none => is_shifted(
      spots[at],
      Spot { group: 0, rise: 0 },
      attachment(item.run.align, item.run.metrics, font),
    )
  }
}

spec fn is_shifted(spot: Spot, parent: Spot, how: Attachment) -> Bool {
  if how is :above_parent(shift) {
    spot.group == parent.group and spot.rise == parent.rise + shift
  }
}

// Whether each item is in the group that the rules give it, and a tied item's group is at its edge.
spec fn is_numbered(groups: [Group], spots: [Spot], items: [Entry]) -> Bool {
  spots.size <= items.size and every at, spot in spots {
    spot.group == group_of(items, at)
      and spot.group < groups.size
      and (if items[at].align is :top { spot.group > 0 and groups[spot.group].edge is :top })
      and (if items[at].align is :bottom { spot.group > 0 and groups[spot.group].edge is :bottom })
  }
}

// Whether each group but the first has a run that ties it to its edge, and the first is at the top.
spec fn has_leaders(groups: [Group], spots: [Spot], items: [Item]) -> Bool {
  spots.size <= items.size and every index, group in groups {
    if group.edge is :top {
      index == 0 or any at, spot in spots { spot.group == index and items[at].run.align is :top }
    } else {
      index > 0
    }
  }
}

// Whether some member of a group reaches exactly this far.
spec fn reaches_above(spots: [Spot], items: [Item], font: Metrics, group: Int, above: Int) -> Bool {
  (group == 0 and above == room_above(font, 0)) or any at, spot in spots {
    spot.group == group
      and above == room_above(items[at].run.metrics, items[at].run.padding.top) + spot.rise
  }
}

spec fn reaches_below(spots: [Spot], items: [Item], font: Metrics, group: Int, below: Int) -> Bool {
  (group == 0 and below == room_below(font, 0)) or any at, spot in spots {
    spot.group == group
      and below == room_below(items[at].run.metrics, items[at].run.padding.bottom) - spot.rise
  }
}

// `is_low` says that the first group was moved to the line's bottom.
proof fn stays_by_tallest_group(
  line: PlacedLine,
  items: [Item],
  spots: [Spot],
  groups: [Group],
  font: Metrics,
  is_low: Bool,
) {
  spec entries = items.map(entry_of)
  spec height = line.bounds.bottom - line.bounds.top

  require spots.size == items.size, line.runs.size == items.size
  require covers(groups, spots, items, font), is_numbered(groups, spots, entries)
  require has_leaders(groups, spots, items)
  require every index, group in groups {
    reaches_above(spots, items, font, index, group.above)
      and reaches_below(spots, items, font, index, group.below)
  }

  require every group in groups { group.above + group.below <= height }
  require is_low
    != any group in groups { group.edge is :top and group.above + group.below == height }
  require line.baseline == baseline_in(line, groups[0], is_low)
  require every at, spot in spots {
    is_at_bottom = if spot.group == 0 { is_low } else { groups[spot.group].edge is :bottom }
    line.runs[at].baseline == baseline_in(line, groups[spot.group], is_at_bottom) - spot.rise
  }

  claim stays_by_tallest(line, entries, font)

  prove if is_low {
    touches_bottom(line, entries, font, 0)
  } else {
    touches_top(line, entries, font, 0)
  }

  prove every index, group in groups {
    if group.above + group.below == height { touches_bottom(line, entries, font, index) }
  }
}

spec fn baseline_in(line: PlacedLine, group: Group, is_at_bottom: Bool) -> Int {
  if is_at_bottom { line.bounds.bottom - group.below } else { line.bounds.top + group.above }
}

spec fn is_the_fonts_room(line: PlacedLine, font: Metrics) -> Bool {
  line.bounds.top == line.baseline - room_above(font, 0)
    and line.bounds.bottom == line.baseline + room_below(font, 0)
}

proof fn fitting_runs_add_no_height(line: PlacedLine, items: [Entry], font: Metrics) {
  require is_tight(line, items, font), fits_the_font(line, items, font)
  claim is_the_fonts_room(line, font)
}
