# Notes

## Rules that must always hold
1. Every line on my pattern is as long as it is on the finished piece, within the tolerance. So is
   the whole way around the round opening.
2. If I fold the pieces as they're marked, I get the whole adapter that I asked for, wherever its seams
   are. Nothing is missing, made twice or mirrored.
3. The adapter is split into two or four only when fewer pieces won't fit my sheet.
4. Every piece fits my sheet, and no part of it overlaps another.
5. Each seam has exactly one lap and two matching letters.
6. Every bend and collar fold is in its piece's table exactly once, with its own direction, angle and
   length, large enough to read on paper. Its number on the pattern leads me to that very entry.
7. Stepping off a piece's tabs by their figures never leaves me more than half a last digit from
   their lines' true total.
8. Nothing on a page runs off it, and the table covers nothing.
9. The pages of tiles.html are all that I need. Joined at their crosses, a piece's tiles make its whole
   full-size pattern, with nothing missing, shifted or mirrored, and I can read every bend's entry.
10. The paper never changes the split or the other drawings.
11. My output folder never holds drawings or tiles from two different jobs.
12. The summary says that no sheet would help just when that's true.

## Other rules

### The adapter
- Lengths are from 0.01 to 100,000 mm, since beyond that the arithmetic can't keep a micron.
- Only convex adapters are made. A job is refused unless each opening clears the other's plane by the
  metal's thickness.
- Patterns are developed at the middle of the metal's thickness, with sharp bends. There's no further
  allowance for a bend's radius.
- The round opening is a polygon inside the true circle. Each corner takes the fewest equal edges that
  the tolerance and a limit of 15° for an edge allow, so there are at least 24 in all. An edge that takes
  θ radians is reckoned to lose θ²/24 of its arc, and 0.005 mm of the tolerance is kept for rounding the
  drawing.
- A lap is mitered at 45° or less, and stops at the collars, whose ends butt together.
- Collars that would need the same metal are mitered, which leaves a notch to seal. That happens
  between round tabs where the adapter narrows, and at the rectangle's corners where it flares. Tabs
  that run into tabs beyond their neighbors count as an overlap.
- A lap or a collar whose miters meet before its full depth comes to a point, and the summary says so.

### Pieces and seams
- A piece may be turned to any angle on its sheet, and may reach the sheet's very edge.
- Among plans with the fewest pieces, a seam on the side that `--seam` names comes first. Then even
  halves come before a quarter and three quarters, then the shortest seams, then one lap on each piece,
  whichever end it's on, and then the most laps at "to" ends.
- Seams are lettered counterclockwise, as seen from above.
- `--seam` takes its side in lower case only, and isn't in the job's description.

### The summary and refusals
- The summary rounds each piece's size up to 0.1 mm, so the piece fits a sheet of that size.
- Its notes come in this order: on fewer pieces, on the seam, and on laps and collars.
- It names the paper as `A4`, `A3` or `letter`, or, if it was given as two lengths, with its short
  side first. Neither its count nor the limit of 300 tiles includes the guides.
- If only the pattern with the chosen seam takes over 300 tiles, the job is refused with that count.
- If the sheet is too small, the refusal names a size that's enough, though it may not be the smallest.

### The folder
- A folder whose path ends in `/.` is treated as the path without that ending, even in messages.
- A run also removes the hidden, unfinished files that a killed run left in the folder.

### The drawings
- The SVG's page is larger than the piece, by a 10 mm margin, a footer and the table of bends, none of
  which takes room on the sheet.
- Angles are marked to 0.01°. The body's are rounded up or down to keep their running total right, so
  two equal bends may be marked 0.01° apart.
- Lengths are marked to 0.1 mm, or to 0.01 mm if the tolerance is under 0.1 mm. The tolerance is for
  the tabs' lines, so their figures may miss the circumference by half a last digit more for each piece.
- Each piece numbers its own folds. A fold of 0° is numbered too, and a lap's line isn't.
- A bend's label is on a panel beside it, and nearer to it than to that panel's other lines. No
  label runs over a cut or a bend.
- A number that's shown alone is no smaller than the label would be without its number. But a number
  stays on its tab, so on a small one that isn't bent, `T100` can be smaller than `0°` would be.
- On a flat panel that holds a circle 40 mm across, a seam's letter is at least 10 mm, and the side's
  name at least 3 mm. All sizes of text are font sizes, printed at 100%.
- The table lists the body's bends, the C's and then the T's, down each column. It has as many columns
  as fit, all as wide as the longest entry, and the first ones take any entries that are left over. It
  makes the page taller, and never wider.

### The tiles
- Each page of tiles.html fills one piece of the paper, with no ink within 7 mm of an edge, and none is
  blank.
- Cells are the paper's size less 40 mm each way. Their grid starts at the top left corner of the
  outline's bounding box, as the piece lies in its SVG. Rows and columns count from 1.
- Whether a cell has metal is judged on the outline as it's drawn, to a micron, so a cell that the
  outline only touches gets no tile.
- A tile shows its cell, centered and full size, and 5 mm beyond it, without the footer or the table.
- Where two tiles meet, both have the trim line and the two crosses, even if no metal crosses there. The
  crosses are at least 100 mm apart. In black and white, these marks look like no pattern line.
- A tile's margin has its name and the job's description, and one of its bars runs across and one down.
- A guide has the job's description and the steps for joining tiles, and its table goes on to further
  pages if needed. Its map numbers every row and column, or every second, third, … one if they don't fit.
- The check length is the distance between the outline's two farthest points, to 0.1 mm. Both are
  ringed on the map and on the tiles.
- Entries and tiles' names are at least 3 mm. A long description is made smaller to fit.
