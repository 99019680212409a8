// Resolves each run's alignment, before the line's height is known.
//
// A group is a set of runs that move as one. The first holds the paragraph's font and all that's
// aligned to it, directly or through boxes. Each `:top` or `:bottom` run starts another.

part of baselines

type Edge = top | bottom

// `above` and `below` are how far the group's rooms reach from the baseline of its first member.
data Group { edge: Edge, above: Reach, below: Reach }

// The index of an item's group, and how far the item's baseline is above that group's.
data Spot { group: Size, rise: Rise }

// There is a spot for each item.
data Grouping { groups: List<Group>, spots: List<Spot> }

// How much of its line a run or the font takes up, above and below its own baseline.
data Room { above: Reach, below: Reach }

inline fn room_of(metrics: Metrics, padding: Padding) -> Room {
  leading = max((metrics.line_height else 0) - metrics.ascent - metrics.descent, 0)
  upper = leading / 2
  Room {
    above: metrics.ascent + max(upper, padding.top),
    below: metrics.descent + max(leading - upper, padding.bottom),
  }
}

type Attachment = to_edge(Edge) | above_parent(Shift)

fn attachment(align: Align, own: Metrics, parent: Metrics) -> Attachment {
  match align {
    :baseline => :above_parent(0)
    :raise(shift) => :above_parent(shift)
    :superscript => :above_parent((parent.ascent + parent.descent) / 3)
    :subscript => :above_parent(-((parent.ascent + parent.descent) / 5))
    :middle => {
      x_height = parent.x_height else { parent.ascent / 2 }
      :above_parent((x_height + own.descent - own.ascent).floor_div(2))
    }
    :text_top => :above_parent(parent.ascent - own.ascent)
    :text_bottom => :above_parent(own.descent - parent.descent)
    :top => :to_edge(:top)
    :bottom => :to_edge(:bottom)
  }
}

fn group_items(items: [Item], font: Metrics) -> Grouping {
  proved require boxes_come_first(items)
  claim if items.size <= safe_count { too_large never called }
  claim every group in result.groups {
    max(group.above, group.below) <= (2 * items.size + 1) * (1 << 32)
  }

  claim result.spots.size == items.size
  claim covers(result.groups, result.spots, items, font)
  claim every at in 0..items.size { is_attached(result.spots, items, font, at) }
  claim result.groups.size == items.map(entry_of).count(is_tied) + 1
  claim is_numbered(result.groups, result.spots, items.map(entry_of))
  claim has_leaders(result.groups, result.spots, items)
  claim every index, group in result.groups {
    reaches_above(result.spots, items, font, index, group.above)
  }

  claim every index, group in result.groups {
    reaches_below(result.spots, items, font, index, group.below)
  }

  font_room = room_of(font, Padding {})
  var groups: List<Group> = [Group { edge: :top, above: font_room.above, below: font_room.below }]
  var spots = List<Spot>()
  spots.reserve(items.size)
  for at, item in items {
    invariant spots.size == at and covers(groups, spots, items, font)
    invariant every spot in spots { spot.rise.abs() <= at * (1 << 32) }

    run = item.run
    room = room_of(run.metrics, run.padding)
    (parent, parent_spot) = match item.parent {
      some(box) => (items[box].run.metrics, spots[box])
      none => (font, Spot { group: 0, rise: 0 })
    }

    match attachment(run.align, run.metrics, parent) {
      :to_edge(edge) => {
        spots.push(Spot { group: groups.size, rise: 0 })
        groups.push(Group { edge, above: room.above, below: room.below })
      }
      :above_parent(shift) => {
        rise = Rise.of(parent_spot.rise + shift) else too_large()
        spots.push(Spot { group: parent_spot.group, rise })
        edit group = groups[parent_spot.group]
        group.above = max(group.above, room.above + rise)
        group.below = max(group.below, room.below - rise)
      }
    }
  }

  Grouping { groups, spots }
}

// Returns the height of the tallest group at an edge, or 0 if there are none.
fn Grouping.tallest(self, edge: Edge) -> Int {
  claim result == 0
    or any group in @groups { group.edge == edge and group.above + group.below == result }
  claim every group in @groups {
    if group.edge == edge { group.above + group.below <= result }
  }

  var height = 0
  for group in @groups {
    if group.edge == edge { height = max(height, group.above + group.below) }
  }

  height
}

// Returns how far the group's baseline is below the top of a line of this height.
inline fn Group.depth(self, height: Int) -> Int {
  match @edge {
    :top => @above
    :bottom => height - @below
  }
}
