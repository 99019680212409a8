# Reviews

## 2027-01-07, at 94cb45f
**No bug found.**

Tried from a separate program that adds the package:
- 100,000 random paragraphs gave the same lines, runs, pieces, selections and `line_at` as a model written for this review. They mixed every alignment, nesting, shared ids, line heights, padding, grids and tolerances, with many ties, empty lines and boxes, bad carets, and numbers at both ends of their ranges.
- A million runs took 0.1 to 0.3 s to lay out, and under 0.2 s for their pieces, whether in a row, tied, nested or on a line each, with or without side padding, and with ids in eleven patterns. Boxes nested a million deep can be copied and compared.
- With the largest sizes, 100 million empty lines took 7 s and 9 GB, and 20 million nested, padded boxes took 9 s and 6 GB. 100 million runs weren't tried, for lack of memory.
- A width of -1 or 2^32 + 1 panics, README.md's example prints what it says, and the demo's SVG is well formed.

### For the owner to decide
These all do what README.md or NOTES.md says, but could hurt a user. The text is 15+4, as in the ticket.

1. **A tolerance never moves a line up by more than the gap,** though the ticket moves up any line whose miss is within the tolerance. This is the open question in NOTES.md. Take a grid of 24, a tolerance of 3 or even 2^32, and a code span that's padded by 3 above and below.
   - With a line height of 24 and no gap, lines of text, code and text have baselines 24, 72 and 96, just as with no tolerance. The ticket complains of that hole. At 24, 48 and 72, the code's line would overlap only its neighbors' empty leading.
   - With a gap of 5, or with README.md's line height of 21 and gap of 3, two lines of code in a row still leave a hole: text, code, code and text have baselines 24, 48, 96 and 120. Closing this one would overlap the two spans' padding by 1.
2. **Padding at the sides is dropped without warning when an id is reused.** Two separate leaves with id 7, each 30 wide and padded by 4 on both sides, come out 34 wide and not 38, even on one line with other text between them. A padded leaf inside a box with its id gets none. An earlier ticket asks for this, but it will surprise a caller who uses an id for a style, or gives every run the id 0.
3. **A box's background doesn't cover taller runs inside it.** A 15+4 box around an icon of 40+0 has a piece from y 25 to 44, while the icon is y 0 to 40. CSS does the same, but only NOTES.md and a comment say so, and not README.md.

## 2027-01-07, at 31c04b4
**No bug found.**

This review looked where the one above didn't, from separate programs that add the package:
- A caller written for the first version still builds. On 20,000 random paragraphs, with no run inside a box with its id, it gets the same lines, runs, pieces, selections and `line_at` from 56ee1a2, f327520, 504dd63 and today's package. On a grid, it runs the same number of instructions as before the tolerance, to within 0.01%.
- On 100,000 random paragraphs, one argument was changed at a time. More tolerance never lowers a line, and a larger gap or top never raises one. Reversing each line's runs or dropping later lines moves no baseline, and moving the top and the grid by 2^59 moves every baseline by just that. Pointing at a run's top or bottom finds its line.
- Each of the 16 ranged numbers in the input is accepted at both ends of its range, and panics just past them and at the ends of an Int.
- Boxes nested a million deep can be laid out inside tasks, and handed out of an isolated one. Through a small wrapper, JavaScript and WebAssembly builds gave the native answers on four paragraphs, with coordinates near ±2^60 and boxes 200,000 deep. `stet release` passes.
- Also tried by hand: lines with no height, a run whose last part is an empty box, tied runs of equal and nearly equal heights, right-to-left text, and a paragraph that's laid out in two calls.

### For the owner to decide
The three above still stand. These two also follow README.md's rules, but it warns of neither. The text is 15+4.

1. **Right-to-left text gets the wrong selection and padding once it crosses lines.** README.md says only to "put right-to-left text in visual order first", which reads as if that were enough. SPEC.md doesn't mention direction. Take two lines in visual order: leaf 9 and a leaf that's 100 wide, and then another such leaf and leaf 9 again. Each leaf 9 is 30 wide and padded by 4 on both sides. Read from the right, it's one link that's broken at x 0 on the first line, and goes on from x 134 on the second.
   - A selection from x 20 on the first line to x 120 on the second is x 20 to 134 and x 0 to 120. The text between those carets is x 0 to 20 and x 120 to 134, so just what isn't selected is highlighted.
   - The link is padded at x 0 to 4 on the first line and x 130 to 134 on the second. Both are at the break, and its real ends get none.
2. **A paragraph changes if it's laid out in several calls,** as for pages or columns, or to redo only the lines after an edit. Each call is taken as a whole paragraph, and there's no way to say that it continues one.
   - Two lines that each hold that leaf 9 give pieces 34 wide, with one start, one end and a whole width of 68. With a call for each line, both are 38 wide and have both ends, so the link is padded at the page break and its gradient starts again.
   - In the tolerance ticket's case 1, the baselines are 24, 48 and 72. Laying out the last two lines again, from y 33 where the gap ends, puts them at 72 and 96, since a call's first line never moves up.

The owner has since settled all five, and README.md gives each rule.
