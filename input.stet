// What a caller passes in.

part of baselines

// These ranges leave so much of an Int unused that it would take hundreds of millions of the
// largest runs to overflow a position.
pub type Length = Int where 0 <= it <= 1 << 32
pub type Coordinate = Int where -(1 << 62) <= it <= 1 << 62

// How far a run reaches above and below its baseline.
pub data Metrics { ascent: Length, descent: Length = 0 }

pub type Content = leaf(Length) | box(List<Run>)

pub data Run {
  // The caller's own number for the run, which is handed back with its position.
  id: Int,
  metrics: Metrics,
  content: Content,
}

// Makes a run with nothing inside it, such as a piece of text or an icon.
pub fn Run.leaf(id: Int, metrics: Metrics, width: Length) -> Run {
  Run { id, metrics, content: :leaf(width) }
}

// Makes an inline box, such as a link, which is as wide as the runs inside it. `metrics` are those
// of the box's own font, and the runs inside may reach beyond them.
pub fn Run.box(id: Int, metrics: Metrics, take runs: List<Run>) -> Run {
  Run { id, metrics, content: :box(runs) }
}

// The runs are set side by side, from `left` toward the right.
pub data Line { runs: List<Run>, left: Coordinate = 0 }
