// Keeps the package's arithmetic within an Int.
//
// Most sums are proved to fit from these ranges. The few that grow with a paragraph are checked.

part of baselines

// How far an item's baseline is above its group's, and how far a group reaches from its baseline.
type Rise = Int where -(1 << 60) <= it <= 1 << 60
type Reach = Int where 0 <= it <= (1 << 60) + (1 << 33)

// Where a line can start, and still leave room below for the tallest group.
type LineTop = Int where -(1 << 60) <= it <= 1 << 62

// The most that one run adds to its line's width: a leaf's own, and its padding on both sides.
const widest_run = 3 << 32

// A paragraph is proved not to overflow if it has at most this many lines and runs, taken together.
const safe_count = 100_000_000

// This is the package's only panic.
fn too_large() -> never { panic("a distance in this layout is too large for an Int") }

spec fn fits_int(distance: Int) -> Bool { Int.min_value() <= distance <= Int.max_value() }

spec fn lines_and_runs(lines: [Line]) -> Int { lines.sum(line => 1 + run_count(line.runs)) }
