# Notes

## Open questions about the spec
- Should the tabs' figures, as well as their lines, be within the tolerance of the round opening? The
  lines are, and each piece's figures add up to its lines' total, rounded. So the figures can miss by
  half a last digit more for each piece: 650x550 to Ø800 has 2515.9 for a circumference of 2516.42,
  with a tolerance of 0.5. Closing that gap would move lines.

## Rules that must always hold
1. Every line on my pattern is as long as it is on the finished piece, within the tolerance. So is
   the whole way around the round opening.
2. If I fold the pattern as it's marked, I get the adapter that I asked for, not its mirror image.
3. The adapter is split into two or four only when fewer pieces won't fit my sheet.
4. Every piece fits my sheet, and no part of it overlaps another.
5. Each seam has exactly one lap and two matching letters.
6. The pieces make up the whole adapter, with nothing missing and nothing twice.
7. My output folder never holds drawings or tiles from two different jobs.
8. Every bend and collar fold is in its piece's table exactly once, with its own direction, angle and
   length, large enough to read on paper.
9. A number on the pattern leads me to that very line's entry.
10. Nothing on a page runs off it, and the table covers nothing.
11. Joined at their crosses, a piece's tiles make its whole full-size pattern, with nothing missing,
    shifted or mirrored.
12. With only the pages of tiles.html, I can read every bend's entry.
13. The paper never changes the split or the other drawings.
14. Wherever the seam goes, the pattern folds into the same adapter.
15. Stepping off a piece's tabs by their figures never leaves me more than half a last digit from the
    true total.
16. The summary says that no sheet would help just when that's true.

## Other rules
- Seams run up the middles of the flat sides, so that a lap lies flat. "Fewer pieces won't fit" is
  judged among those seams, with each lap on either edge, and with each piece turned to any angle.
- Each piece has to fit a sheet by itself. One that would overlap itself doesn't fit.
- The round collar is a row of tabs on the pieces themselves.
- Tabs aren't cut back to save a split. Those that run into tabs beyond their neighbors count as
  overlapping. So on any sheet, 400x300 to Ø80 at a height of 150 takes two pieces with a 50 mm
  collar, and is refused with a 60 mm one.
- The tolerance is 0.5 mm unless the user gives another.
- Only convex adapters are made. A job is refused unless each opening clears the other's plane by the
  metal's thickness.
- Patterns are developed at the middle of the metal's thickness, with sharp bends. There's no further
  allowance for a bend's radius.
- Lengths are from 0.01 to 100,000 mm, since beyond that the arithmetic can't keep a micron.
- The round opening is a polygon inside the true circle, with at least 24 edges. The tolerance limits
  how much shorter its whole perimeter is.
- Each corner takes the fewest equal edges that the tolerance and a limit of 15° for an edge allow, so one
  of exactly 90° takes six at a loose tolerance. An edge that takes θ radians is reckoned to lose θ²/24
  of its arc, and 0.005 mm of the tolerance is kept for rounding the drawing.
- Among plans with the fewest pieces, even halves come before a quarter and three quarters, then the
  shortest seams, then one lap on each piece, whichever end it's on, and then the most laps at "to" ends.
- `--seam` takes the first of those plans that has a seam on that side. If none of them has, the files
  are as they are without it, and the summary has a note that says so. It never costs more pieces
  (rule 3).
- The seam's note blames an overlap if every plan with that many pieces and a seam on that side has one.
  Otherwise it blames the sheet.
- Two or four pieces get a note, before any other, if every plan with fewer has an overlap. Plans of
  three pieces don't count, since they're never made.
- `--seam` takes just `front`, `right`, `back` or `left`, in lower case. It isn't in the job's
  description.
- A job that's refused without `--seam` is refused in the same words with it. That includes one with
  over 300 tiles, even if the chosen seam would take fewer. If only the chosen seam takes over 300, the
  job is refused with that count.
- Seams are lettered from A, counterclockwise from the front as seen from above, whichever was asked
  for.
- A piece may reach the sheet's very edge. The SVG's page is larger than the piece, by a 10 mm margin,
  a footer and the table of bends, none of which takes room on the sheet.
- A lap is mitered at 45° or less, and stops at the collars, whose ends butt together.
- Collars that would need the same metal are mitered, which leaves a notch to seal. That happens
  between round tabs where the adapter narrows, and at the rectangle's corners where it flares.
- A lap or a collar whose miters meet before its full depth comes to a point, and the summary says so.
- Angles are marked to 0.01°. The body's are rounded up or down to keep their running total right, so
  two equal bends may be marked 0.01° apart.
- Lengths are marked to 0.1 mm, or to 0.01 mm if the tolerance is under 0.1 mm. The tabs' are rounded
  up or down to keep each piece's running total right, so two equal tabs may be marked a last digit
  apart.
- Each piece numbers its body's bends from 1, its rectangular collar's folds from C1 and its tabs
  from T1, from the seam after "from" in its summary line to the seam after "to". A fold of 0° is
  numbered too, and a lap's line isn't.
- A label begins with its number. One that would be under 2.5 mm shows the number alone, no smaller
  than the label would be without its number. But a number stays on its tab, so on a small one that
  isn't bent, `T100` can be smaller than `0°` would be. Text sizes are font sizes, printed at 100%.
- A bend's label is on a panel beside it, and nearer to it than to that panel's other lines. No
  label runs over a cut or a bend.
- The table is below the footer, and lists the body's bends, the C's and then the T's, down each
  column. An entry is the whole label, with a length for a tab too, and is at least 3 mm.
- The table has as many columns as fit, all as wide as the longest entry, and the first ones take any
  entries that are left over. It makes the page taller, and never wider.
- On a flat panel that holds a circle 40 mm across, a seam's letter is at least 10 mm, and the side's
  name at least 3 mm.
- The summary rounds each piece's size up to 0.1 mm, so the piece fits a sheet of that size.
- A folder whose path ends in `/.` is treated as the path without that ending, even in messages.
- A run also removes the hidden, unfinished files that a killed run left in the folder.
- A refused job leaves the folder as it was. If the sheet is too small, the message names a size
  that's enough, though it may not be the smallest.
- Each page of tiles.html fills one piece of the paper, with no ink within 7 mm of an edge, and none is
  blank. For each piece come its guide and then its tiles, row by row.
- Cells are the paper's size less 40 mm each way. Their grid starts at the top left corner of the
  outline's bounding box, as the piece lies in its SVG. Rows and columns count from 1.
- A cell gets a tile exactly when some of the piece's area is in it. That's judged on the outline as
  it's drawn, to a micron, so a cell that the outline only touches gets none.
- The whole job is portrait or landscape, whichever takes fewer tiles. A tie is portrait.
- A tile shows its cell, centered and full size, and 5 mm beyond it, without the footer or the table.
- Where two tiles meet, both have a trim line on the border, and two matching crosses on it, at least
  100 mm apart, even if no metal crosses there. In black and white, these look like no pattern line.
- A tile's margin has the job's description, the tile's name, each neighbor's row and column, and
  100 mm bars across and down.
- A guide has the job's description, the key, how to join tiles, a map with numbered rows and columns,
  the check length and the piece's whole table, on further pages if needed.
- A map with too many rows or columns for their numbers to fit numbers every second, third, … one.
- The check length is the distance between the outline's two farthest points, to 0.1 mm. Both are
  ringed on the map and on the tiles.
- Entries and tiles' names are at least 3 mm. A long description is made smaller to fit.
- The summary names the paper as `A4`, `A3` or `letter`, or, if it was given as two lengths, with its
  short side first. Neither its count nor the limit of 300 tiles includes the guides.
