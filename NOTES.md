# Notes

## Open questions about the spec
None.

## Rules that must always hold
1. **A line is just tall enough.** Every run's room, and the font's, lies within it, and it's no taller than those rooms need. So a top- or bottom-aligned run enlarges its line only when it's taller than the rest combined. Where all the rooms fit within the font's and there's no grid, neighboring baselines are exactly the font's room plus the gap apart.
2. **Lines never overlap, and a grid only moves them.** Every line's baseline is on the grid, and no line moves down past a grid line that it could have used. A line moves up by no more than the tolerance, and by no more than the gap, even where there's empty leading above it. Moving changes no line's height, and no run's place within its line.
3. **Every run is exactly where its alignment puts it.** Runs that are aligned to the same baseline get exactly the same coordinate. Line height and padding never move an untied run's baseline relative to its parent's.
4. **Runs stand side by side, in reading order, toward larger x.** A leaf has its own width, and a box is as wide as its contents, at any depth, plus the padding that applies at their sides.
5. **Runs with one id are one run, however far apart they are in the paragraph,** and each call of `lay_out` is one whole paragraph. The run has a piece for each of its parts. It has exactly one start and one end, and only those get its left and its right padding. Its whole width counts no stretch of a line twice, and each of its pieces lies between 0 and that width.
6. **A selection covers just what's between its carets,** with no stripes between lines and nothing painted twice.
7. **A paragraph of up to 100 million lines and runs is laid out, and gives its pieces, without a panic,** whatever their ids, widths, line heights and padding. A distance that's too large panics, and never wraps around.
8. **Following README.md works.** The package can be added to a program with no error, and nothing in it is reported there as unproved. Each example gives what it says. In a right-to-left paragraph that's passed and drawn as it says, rules 5 and 6 hold on the page.

## Other rules
- A third, a fifth or a half of a parent's size is rounded down to a whole unit. A `:middle` run that can't be centered exactly is half a unit low.
- An empty box still needs room for its own height.
- If the parts of a run are given different padding, each uses its own. So a run whose start has no left padding gets none, whatever its later parts ask for.
- A selection gives a rectangle with no width for a line in which nothing is selected, such as an empty one.
- A selection's rectangle fills the gap below its line, unless it's the last one.
- If neither caret's line exists, NoSuchLine names the later one.
