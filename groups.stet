// Resolves each run's alignment, before the line's height is known.
//
// A group is a set of runs that move as one. The text's group is the paragraph's font and all
// that's aligned to it, directly or through boxes. Each `:top` or `:bottom` run starts a tied
// group.

part of baselines

// How much of its line a run, the font or a whole group takes up, above and below its baseline. A
// group's baseline is the line's own, or that of the run that ties it.
data Room { above: Reach, below: Reach }

inline fn Room.height(self) -> Int { @above + @below }

type Edge = top | bottom

data TiedGroup { edge: Edge, room: Room }

// `:tied` has an index into a Grouping's `tied`.
type Group = text | tied(Size)

// An item's group, and how far the item's baseline is above that group's.
data Spot { group: Group, rise: Rise }

// There is a spot for each item.
data Grouping { text: Room, tied: List<TiedGroup>, spots: List<Spot> }

inline fn room_of(metrics: Metrics, padding: Padding) -> Room {
  leading = max((metrics.line_height else 0) - metrics.ascent - metrics.descent, 0)
  upper = leading / 2
  Room {
    above: metrics.ascent + max(upper, padding.top),
    below: metrics.descent + max(leading - upper, padding.bottom),
  }
}

type Attachment = to_edge(Edge) | above_parent(Shift)

fn attachment(align: Align, own: Metrics, parent: Metrics) -> Attachment {
  match align {
    :baseline => :above_parent(0)
    :raise(shift) => :above_parent(shift)
    :superscript => :above_parent((parent.ascent + parent.descent) / 3)
    :subscript => :above_parent(-((parent.ascent + parent.descent) / 5))
    :middle => {
      x_height = parent.x_height else { parent.ascent / 2 }
      :above_parent((x_height + own.descent - own.ascent).floor_div(2))
    }
    :text_top => :above_parent(parent.ascent - own.ascent)
    :text_bottom => :above_parent(own.descent - parent.descent)
    :top => :to_edge(:top)
    :bottom => :to_edge(:bottom)
  }
}

fn group_items(items: [Item], font: Metrics) -> Grouping {
  proved require boxes_come_first(items)
  claim if items.size <= safe_count { too_large never called }
  claim result.spots.size == items.size

  // The compiler uses this one to drop an index check for each run.
  claim every spot in result.spots {
    if spot.group is :tied(index) { index < result.tied.size }
  }

  claim is_grouping_of(result, items, font)
  claim every at in 0..items.size { is_attached(result.spots, items, font, at) }
  claim result.tied.size == items.map(entry_of).count(is_tied)
  claim reaches_at_most(result, (2 * items.size + 1) * (1 << 32))

  var grouping = Grouping { text: room_of(font, Padding {}), tied: [], spots: [] }
  grouping.spots.reserve(items.size)
  for at, item in items {
    invariant grouping.spots.size == at
    invariant is_grouping_of(grouping, items, font)
    invariant grouping.tied.size == items.map(entry_of)[..at].count(is_tied)
    invariant every spot in grouping.spots { spot.rise.abs() <= at * (1 << 32) }

    run = item.run
    room = room_of(run.metrics, run.padding)
    (parent, parent_spot) = match item.parent {
      some(box) => (items[box].run.metrics, grouping.spots[box])
      none => (font, Spot { group: :text, rise: 0 })
    }

    match attachment(run.align, run.metrics, parent) {
      :to_edge(edge) => {
        grouping.spots.push(Spot { group: :tied(grouping.tied.size), rise: 0 })
        grouping.tied.push(TiedGroup { edge, room })
      }
      :above_parent(shift) => {
        rise = Rise.of(parent_spot.rise + shift) else too_large()
        grouping.spots.push(Spot { group: parent_spot.group, rise })
        edit shared = match parent_spot.group {
          :text => grouping.text
          :tied(index) => grouping.tied[index].room
        }

        shared.above = max(shared.above, room.above + rise)
        shared.below = max(shared.below, room.below - rise)
      }
    }
  }

  grouping
}

// `depth` is how far the line's baseline is below its top.
data LineSize { height: Int, depth: Int }

inline fn Grouping.line_size(self) -> LineSize {
  (top_height, bottom_height) = @tallest_tied()

  // A tied run enlarges its line only when it's taller than the rest combined.
  if max(top_height, bottom_height) <= @text.height() {
    return LineSize { height: @text.height(), depth: @text.above }
  }

  // The text then stays by the taller one's edge, and by the top if they're equal.
  if top_height >= bottom_height {
    LineSize { height: top_height, depth: @text.above }
  } else {
    LineSize { height: bottom_height, depth: bottom_height - @text.below }
  }
}

// Returns the heights of the tallest group at the top and at the bottom, or 0 where there's none.
fn Grouping.tallest_tied(self) -> (Height, Height) {
  claim is_tallest_at(:top, result.0, @tied) and is_tallest_at(:bottom, result.1, @tied)

  var top = 0, bottom = 0
  for group in @tied {
    match group.edge {
      :top => top = max(top, group.room.height())
      :bottom => bottom = max(bottom, group.room.height())
    }
  }

  (top, bottom)
}

// Returns how far a group's baseline is below the top of its line.
inline fn Grouping.depth_of(self, group: Group, line: LineSize) -> Int {
  :tied(index) = group else return line.depth
  TiedGroup { edge, room } = @tied[index]
  match edge {
    :top => room.above
    :bottom => line.height - room.below
  }
}
