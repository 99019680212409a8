// Keeps the package's arithmetic within an Int.
//
// Most sums are proved to fit from these ranges. The few that grow with a paragraph are checked.

part of baselines

// How far an item's baseline is above its group's, and how far a group reaches from its baseline.
type Rise = Int where -(1 << 60) <= it <= 1 << 60
type Reach = Int where 0 <= it <= (1 << 60) + (1 << 33)

// A group's reach above its baseline plus its reach below. `snap`'s sums rely on this bound, and
// `stet add` can't prove that they fit if it's only a claim.
type Height = Int where 0 <= it <= 2 * ((1 << 60) + (1 << 33))

// Where a line can start, and still leave room below for the tallest group.
type LineTop = Int where -(1 << 60) <= it <= 1 << 62

// This is the package's only panic.
fn too_large() -> never { panic("a distance in this layout is too large for an Int") }
