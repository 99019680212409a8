// Aligns text runs, icons and nested inline boxes vertically, within lines that are already broken.

pub module
