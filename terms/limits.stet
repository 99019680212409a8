// The terms in which the claims about overflow and panics are written.

part of baselines

// The most that one run adds to its line's width: a leaf's own, and its padding on both sides.
const widest_run = 3 << 32

// A paragraph is proved not to overflow if it has at most this many lines and runs, taken together.
const safe_count = 100_000_000

spec fn fits_int(distance: Int) -> Bool { Int.min_value() <= distance <= Int.max_value() }

spec fn lines_and_runs(lines: [Line]) -> Int { lines.sum(line => 1 + run_count(line.runs)) }
