# Notes

## Open questions about the spec
None.

## Rules that must always hold
1. Nothing sticks out of its line. Every run's room, and the font's, lies within it.
2. Lines never overlap. So a tolerance never moves a line up by more than the gap, even into empty leading, and such a line moves down.
3. Runs that are aligned to the same baseline get exactly the same baseline coordinate, and every other run is exactly where its rule puts it. Line height and padding never move an untied run's baseline relative to its parent's.
4. A top- or bottom-aligned item enlarges its line only when it's taller than the rest combined, going by their rooms. No line is taller than its rooms need.
5. With a grid, every line's baseline is on it, whatever the tolerance, and no line moves down past a grid line that it could have used.
6. Runs with one id are one run, however far apart they are. A run that crosses lines gets one background piece for each of its parts. Each id has exactly one start and one end, and its whole width counts no stretch of a line twice.
7. A selection covers what's between its two ends, with no stripes between lines and nothing painted twice.
8. Runs stand side by side. A leaf has its own width, and a box is as wide as its contents, at any depth, plus the padding that applies at their sides.
9. A paragraph of up to 100 million lines and runs is laid out, and gives its pieces, without a panic, whatever their ids, widths, line heights and padding. A distance that's too large panics, and never wraps around.
10. Every piece lies within its whole run: its offset is at least 0, and its offset plus its width is at most its whole width.
11. Where all the rooms fit within the font's and there's no grid, neighboring baselines are exactly the font's room plus the gap apart.
12. However a run is broken, it's padded once by its left padding, at its start, and once by its right padding, at its end.
13. A grid's tolerance changes no line's height, and no run's place within its line.
14. With a tolerance of 0, no line moves up: each starts at or below the end of the gap.
15. A line is read from its first run to its last, toward larger x. For a right-to-left paragraph that's passed and drawn as README.md says, a selection highlights just the text between its carets, and a broken run is padded only at its real ends.
16. Each call of `lay_out` is one whole paragraph.
17. Every example in README.md gives what README.md says it does.

## Other rules
- Items that are tied to a line's edges stand side by side, so their heights aren't added. A line is as tall as the tallest of them, or as everything on its own baseline taken together, whichever is more.
- If a top item and a bottom item are both taller than the text, it stays by the taller one's edge, and at the top if they're equal.
- Snapping to a grid moves the whole line, and doesn't make it taller. Moving down adds to the gap above it, and moving up takes from that gap.
- A third, a fifth or a half of a parent's size is rounded down to a whole unit. A `:middle` run that can't be centered exactly is half a unit low.
- An empty box still needs room for its own height.
- If the parts of a run are given different padding, each uses its own. So a run whose start has no left padding gets none, whatever its later parts ask for.
- Only a line's own baseline snaps to the grid. Shifted and tied runs keep their places within the line.
- A selection gives a rectangle with no width for a line in which nothing is selected, such as an empty one.
- If neither caret's line exists, NoSuchLine names the later one.
- For selecting and pointing, a gap between lines belongs to the line above it.
