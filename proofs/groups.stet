// The facts about a Grouping from which a line's claims are proved.

part of baselines

// Whether each group reaches at least as far as its members do.
spec fn covers(groups: [Group], spots: [Spot], items: [Item], font: Metrics) -> Bool {
  groups.size > 0
    and spots.size <= items.size
    and groups[0].above >= room_above(font, 0)
    and groups[0].below >= room_below(font, 0)
    and every at, spot in spots {
      spot.group < groups.size
        and groups[spot.group].above
          >= room_above(items[at].run.metrics, items[at].run.padding.top) + spot.rise
        and groups[spot.group].below
          >= room_below(items[at].run.metrics, items[at].run.padding.bottom) - spot.rise
    }
}

// Whether an item that follows its parent is in its parent's group, at the right distance from it.
spec fn is_attached(spots: [Spot], items: [Item], font: Metrics, at: Int) -> Bool {
  item = items[at]
  match item.parent {
    some(box) => box < at
      and is_shifted(
        spots[at],
        spots[box],
        attachment(item.run.align, item.run.metrics, items[box].run.metrics),
      )
    none => is_shifted(
      spots[at],
      Spot { group: 0, rise: 0 },
      attachment(item.run.align, item.run.metrics, font),
    )
  }
}

spec fn is_shifted(spot: Spot, parent: Spot, how: Attachment) -> Bool {
  if how is :above_parent(shift) {
    spot.group == parent.group and spot.rise == parent.rise + shift
  }
}

// Whether each item is in the group that the rules give it, and a tied item's group is at its edge.
spec fn is_numbered(groups: [Group], spots: [Spot], items: [Entry]) -> Bool {
  spots.size <= items.size and every at, spot in spots {
    spot.group == group_of(items, at)
      and spot.group < groups.size
      and (if items[at].align is :top { spot.group > 0 and groups[spot.group].edge is :top })
      and (if items[at].align is :bottom { spot.group > 0 and groups[spot.group].edge is :bottom })
  }
}

// Whether each group but the first has a run that ties it to its edge, and the first is at the top.
spec fn has_leaders(groups: [Group], spots: [Spot], items: [Item]) -> Bool {
  spots.size <= items.size and every index, group in groups {
    if group.edge is :top {
      index == 0 or any at, spot in spots { spot.group == index and items[at].run.align is :top }
    } else {
      index > 0
    }
  }
}

// Whether some member of a group reaches exactly this far.
spec fn reaches_above(spots: [Spot], items: [Item], font: Metrics, group: Int, above: Int) -> Bool {
  (group == 0 and above == room_above(font, 0)) or any at, spot in spots {
    spot.group == group
      and above == room_above(items[at].run.metrics, items[at].run.padding.top) + spot.rise
  }
}

spec fn reaches_below(spots: [Spot], items: [Item], font: Metrics, group: Int, below: Int) -> Bool {
  (group == 0 and below == room_below(font, 0)) or any at, spot in spots {
    spot.group == group
      and below == room_below(items[at].run.metrics, items[at].run.padding.bottom) - spot.rise
  }
}
