// What a caller passes in.

part of baselines

// These ranges leave so much of an Int unused that it would take over a hundred million of the
// largest runs to overflow a position.
pub type Length = Int where 0 <= it <= 1 << 32
pub type Step = Int where 1 <= it <= 1 << 32
pub type Shift = Int where -(1 << 32) <= it <= 1 << 32
pub type Coordinate = Int where -(1 << 60) <= it <= 1 << 60

// How far a run reaches above and below its baseline.
pub data Metrics {
  ascent: Length,
  descent: Length = 0,
  // The height of a lowercase x, for `:middle` runs inside this one. If it's none, half the ascent
  // is used.
  x_height: Length? = none,
  // The least height to take up in a line. What it adds to the ascent and descent is the leading,
  // which is shared between above and below. The runs inside this one don't inherit it.
  line_height: Length? = none,
}

// Where a run goes. Its parent is the box that it's directly inside, or else the paragraph's font
// on the line's baseline.
pub type Align =
  // On its parent's baseline.
  | baseline
  // This far above its parent's baseline, or below it if the number is negative.
  | raise(Shift)
  // Raised by a third of its parent's height.
  | superscript
  // Lowered by a fifth of its parent's height.
  | subscript
  // Centered on its parent's lowercase letters.
  | middle
  // With its top at its parent's top.
  | text_top
  // With its bottom at its parent's bottom.
  | text_bottom
  // At the line's top, together with the runs inside it, however deeply it's nested.
  | top
  // The same, at the line's bottom.
  | bottom

// Space around a run's content, which its bounds include. `left` only applies to the start of the
// run's id in the paragraph, and `right` to its end, so every part can be given the same padding.
pub data Padding { left: Length = 0, top: Length = 0, right: Length = 0, bottom: Length = 0 }

pub type Content = leaf(Length) | box(List<Run>)

pub data Run {
  // The caller's own number for the run, which is handed back with its position. The parts of a run
  // that crosses lines share one, and a box may share its own with runs inside it. Runs with one id
  // are one run, however far apart they are, so separate runs need different ids.
  id: Int,
  metrics: Metrics,
  content: Content,
  align: Align = :baseline,
  padding: Padding = Padding {},
}

// Makes a run with nothing inside it, such as a piece of text or an icon.
pub fn Run.leaf(
  id: Int,
  metrics: Metrics,
  width: Length,
  align: Align = :baseline,
  padding: Padding = Padding {},
) -> Run {
  Run { id, metrics, content: :leaf(width), align, padding }
}

// Makes an inline box, such as a link, which is as wide as the runs inside it, plus any padding.
// `metrics` are those of the box's own font, and the runs inside may reach beyond them.
pub fn Run.box(
  id: Int,
  metrics: Metrics,
  take runs: List<Run>,
  align: Align = :baseline,
  padding: Padding = Padding {},
) -> Run {
  Run { id, metrics, content: :box(runs), align, padding }
}

// The runs are in reading order, and are set side by side from `left` toward larger x. Here and in
// Padding, `left` is the side where reading starts, even if the caller draws it on the right.
pub data Line { runs: List<Run>, left: Coordinate = 0 }

// Horizontal rules, `step` apart, one of which is at `origin`. They go on in both directions.
pub data Grid {
  step: Step,
  origin: Coordinate = 0,
  // How far a line may move up to a rule that it just misses, in place of down to the next. It only
  // moves into the gap above it, so never by more than that, and a paragraph's first line has none.
  tolerance: Length = 0,
}
