// What a caller passes in.

part of baselines

// These ranges leave so much of an Int unused that it would take hundreds of millions of the
// largest runs to overflow a position.
pub type Length = Int where 0 <= it <= 1 << 32
pub type Coordinate = Int where -(1 << 62) <= it <= 1 << 62

// How far a run reaches above and below its baseline.
pub data Metrics { ascent: Length, descent: Length = 0 }

pub data Run {
  // The caller's own number for the run, which is handed back with its position.
  id: Int,
  metrics: Metrics,
  width: Length,
}

// Makes a run with nothing inside it, such as a piece of text or an icon.
pub fn Run.leaf(id: Int, metrics: Metrics, width: Length) -> Run { Run { id, metrics, width } }

// The runs are set side by side, from `left` toward the right.
pub data Line { runs: List<Run>, left: Coordinate = 0 }
