# baselines

A Stet package that aligns text runs, icons and nested inline boxes vertically, within lines that are already broken.
