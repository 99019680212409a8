// Places the runs of one line.

part of baselines

pub data Rect { left: Int, top: Int, right: Int, bottom: Int }

pub fn Rect.width(self) -> Int { @right - @left }
pub fn Rect.height(self) -> Int { @bottom - @top }

pub data PlacedRun { id: Int, bounds: Rect, baseline: Int }

pub data PlacedLine { bounds: Rect, baseline: Int, runs: List<PlacedRun> }

// How far something extends above and below a baseline.
data Reach { above: Int, below: Int }

fn place_line(line: Line, font: Metrics, top: Int) -> PlacedLine {
  var reach = Reach { above: font.ascent, below: font.descent }
  for run in line.runs {
    reach.above = max(reach.above, run.metrics.ascent)
    reach.below = max(reach.below, run.metrics.descent)
  }

  baseline = top + reach.above
  var runs = List<PlacedRun>(), x: Int = line.left
  for run in line.runs {
    bounds = Rect {
      left: x,
      top: baseline - run.metrics.ascent,
      right: x + run.width,
      bottom: baseline + run.metrics.descent,
    }

    runs.push(PlacedRun { id: run.id, bounds, baseline })
    x = bounds.right
  }

  PlacedLine {
    bounds: Rect { left: line.left, top, right: x, bottom: baseline + reach.below },
    baseline,
    runs,
  }
}
