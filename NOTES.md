# Notes

## Open questions about the spec
- **What is "the rest combined" when several items are tied to a line's edges?** They stand side by side, so their heights aren't added. A line is as tall as the tallest of its tied items, or as everything on its own baseline taken together, whichever is more. Adding them can't meet the spec: beside text that's 15 tall and a tied item of 10, one of 20 could neither enlarge the line nor fit in it.
- **Where does the text go when a top item and a bottom item are both taller than it?** It stays at the edge that the taller one is tied to, and at the top if they're equal. So the shorter one moves nothing.
- **Does snapping to a grid make a line taller?** No. It moves the whole line down, and the slack is a gap between lines.
- **Does a box's background grow to cover taller runs inside it?** No. It covers the box's own reach, as in CSS.

## Rules that must always hold
1. Nothing sticks out of its line.
2. Lines never overlap.
3. Runs that are aligned to the same baseline get exactly the same baseline coordinate, and every other run is exactly where its rule puts it.
4. A top- or bottom-aligned item enlarges its line only when it's taller than the rest combined. No line is taller than it has to be.
5. With a grid, every line's baseline is on it, and no line skips a grid line that it could have used.
6. A run that crosses lines gets one background piece for each of its parts. Each id has exactly one start and one end, and its whole width counts no stretch of a line twice.
7. A selection covers what's between its two ends, with no stripes between lines and nothing painted twice.
8. Runs stand side by side. A leaf has its own width, and a box is as wide as its contents, at any depth.
9. A paragraph of up to 100 million lines and runs is laid out, and gives its pieces, without a panic, whatever their ids and widths. A distance that's too large panics, and never wraps around.
10. Every piece lies within its whole run: its offset is at least 0, and its offset plus its width is at most its whole width.

## Other rules
- A third, a fifth or a half of a parent's size is rounded down to a whole unit. A `:middle` run that can't be centered exactly is half a unit low.
- An empty box still needs room for its own height.
- Only a line's own baseline snaps to the grid. Shifted and tied runs keep their places within the line.
- A selection gives a rectangle with no width for a line in which nothing is selected, such as an empty one.
- If neither caret's line exists, NoSuchLine names the later one.
- For selecting and pointing, a gap between lines belongs to the line above it.
