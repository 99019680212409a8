# Reviews

## 2027-01-07, at 94cb45f
**No bug found.**

Tried from a separate program that adds the package:
- 100,000 random paragraphs gave the same lines, runs, pieces, selections and `line_at` as a model written for this review. They mixed every alignment, nesting, shared ids, line heights, padding, grids and tolerances, with many ties, empty lines and boxes, bad carets, and numbers at both ends of their ranges.
- A million runs took 0.1 to 0.3 s to lay out, and under 0.2 s for their pieces, whether in a row, tied, nested or on a line each, with or without side padding, and with ids in eleven patterns. Boxes nested a million deep can be copied and compared.
- With the largest sizes, 100 million empty lines took 7 s and 9 GB, and 20 million nested, padded boxes took 9 s and 6 GB. 100 million runs weren't tried, for lack of memory.
- A width of -1 or 2^32 + 1 panics, README.md's example prints what it says, and the demo's SVG is well formed.

### For the owner to decide
These all do what README.md or NOTES.md says, but could hurt a user. The text is 15+4, as in the ticket.

1. **A tolerance never moves a line up by more than the gap,** though the ticket moves up any line whose miss is within the tolerance. This is the open question in NOTES.md. Take a grid of 24, a tolerance of 3 or even 2^32, and a code span that's padded by 3 above and below.
   - With a line height of 24 and no gap, lines of text, code and text have baselines 24, 72 and 96, just as with no tolerance. The ticket complains of that hole. At 24, 48 and 72, the code's line would overlap only its neighbors' empty leading.
   - With a gap of 5, or with README.md's line height of 21 and gap of 3, two lines of code in a row still leave a hole: text, code, code and text have baselines 24, 48, 96 and 120. Closing this one would overlap the two spans' padding by 1.
2. **Padding at the sides is dropped without warning when an id is reused.** Two separate leaves with id 7, each 30 wide and padded by 4 on both sides, come out 34 wide and not 38, even on one line with other text between them. A padded leaf inside a box with its id gets none. An earlier ticket asks for this, but it will surprise a caller who uses an id for a style, or gives every run the id 0.
3. **A box's background doesn't cover taller runs inside it.** A 15+4 box around an icon of 40+0 has a piece from y 25 to 44, while the icon is y 0 to 40. CSS does the same, but only NOTES.md and a comment say so, and not README.md.
