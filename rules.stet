// The terms in which the package's claims are written. They describe finished positions, and call
// none of the code that works those out.

part of baselines

pub spec fn is_inside(inner: Rect, outer: Rect) -> Bool {
  outer.left <= inner.left <= inner.right <= outer.right
    and outer.top <= inner.top <= inner.bottom <= outer.bottom
}

pub spec fn holds_its_runs(line: PlacedLine) -> Bool {
  line.bounds.left <= line.bounds.right
    and line.bounds.top <= line.baseline <= line.bounds.bottom
    and every run in line.runs { is_inside(run.bounds, line.bounds) }
}

pub spec fn never_overlap(lines: [PlacedLine]) -> Bool {
  every i in 0..lines.size {
    every j in 0..i { lines[j].bounds.bottom <= lines[i].bounds.top }
  }
}

// Whether a line's baseline is on the grid, if there is one, and the line is as high as it can be
// without going above `free_from`.
spec fn is_first_fit(line: PlacedLine, free_from: Int, grid: Grid?) -> Bool {
  match grid {
    some(rules) => (line.baseline - rules.origin) % rules.step == 0
      and 0 <= line.bounds.top - free_from < rules.step
    none => line.bounds.top == free_from
  }
}

spec fn is_stacked(lines: [PlacedLine], options: Options) -> Bool {
  every at, line in lines {
    is_first_fit(
      line,
      if at == 0 { options.top } else { lines[at - 1].bounds.bottom + options.gap },
      options.grid,
    )
  }
}
