# Notes

## Open questions about the spec
- **What if a number can't both keep the old label's size and stay on its panel?** `T100` is longer
  than `0°`, so it can't on some tabs that aren't bent, and are under 15 mm each way. Taken as: it
  stays on the tab, as large as fits there.

## Rules that must always hold
1. Every line on my pattern is as long as it is on the finished piece, within the tolerance. So is
   the whole way around the round opening.
2. If I fold the pattern as it's marked, I get the adapter that I asked for, not its mirror image.
3. The adapter is split into two or four only when fewer pieces won't fit my sheet.
4. Every piece fits my sheet, and no part of it overlaps another.
5. Each seam has exactly one lap and two matching letters.
6. The pieces make up the whole adapter, with nothing missing and nothing twice.
7. My output folder never holds patterns from two different jobs.
8. Every bend and collar fold is in its piece's table exactly once, with its own direction, angle and
   length, large enough to read on paper.
9. A number on the pattern leads me to that very line's entry.
10. Nothing on a page runs off it, and the table covers nothing.

## Other rules
- Seams run up the middles of the flat sides, so that a lap lies flat. "Fewer pieces won't fit" is
  judged among those seams, with each lap on either edge, and with each piece turned to any angle.
- Each piece has to fit a sheet by itself. One that would overlap itself doesn't fit.
- The round collar is a row of tabs on the pieces themselves.
- Tabs aren't cut back to save a split. Those that run into tabs beyond their neighbors count as
  overlapping. So on any sheet, 400x300 to Ø80 at a height of 150 takes two pieces with a 50 mm
  collar, and is refused with a 60 mm one.
- The tolerance is 0.5 mm unless the user gives another.
- Only convex adapters are made. A job is refused unless each opening clears the other's plane by the
  metal's thickness.
- Patterns are developed at the middle of the metal's thickness, with sharp bends. There's no further
  allowance for a bend's radius.
- Lengths are from 0.01 to 100,000 mm, since beyond that the arithmetic can't keep a micron.
- The round opening is a polygon inside the true circle, with at least 24 edges. The tolerance limits
  how much shorter its whole perimeter is.
- Among plans with the fewest pieces, even halves come before a quarter and three quarters, then the
  shortest seams, and then one lap on each piece.
- Seams are lettered from A, counterclockwise from the front as seen from above.
- A piece may reach the sheet's very edge. The SVG's page is larger than the piece, by a 10 mm margin,
  a footer and the table of bends, none of which takes room on the sheet.
- A lap is mitered at 45° or less, and stops at the collars, whose ends butt together.
- Collars that would need the same metal are mitered, which leaves a notch to seal. That happens
  between round tabs where the adapter narrows, and at the rectangle's corners where it flares.
- A lap or a collar whose miters meet before its full depth comes to a point, and the summary says so.
- Angles are marked to 0.01°. The body's are rounded up or down to keep their running total right, so
  two equal bends may be marked 0.01° apart.
- Lengths are marked to 0.1 mm, or to 0.01 mm if the tolerance is under 0.1 mm.
- Each piece numbers its body's bends from 1, its rectangular collar's folds from C1 and its tabs
  from T1, from the seam after "from" in its summary line to the seam after "to". A fold of 0° is
  numbered too, and a lap's line isn't.
- A label begins with its number. One that would be under 2.5 mm shows the number alone, no smaller
  than the label would be without its number. Text sizes are font sizes, printed at 100%.
- A bend's label is on a panel beside it, and nearer to it than to that panel's other lines. No
  label runs over a cut or a bend.
- The table is below the footer, and lists the body's bends, the C's and then the T's, down each
  column. An entry is the whole label, with a length for a tab too, and is at least 3 mm.
- The table has as many columns as fit, all as wide as the longest entry, and the first ones take any
  entries that are left over. It makes the page taller, and never wider.
- On a flat panel that holds a circle 40 mm across, a seam's letter is at least 10 mm, and the side's
  name at least 3 mm.
- The summary rounds each piece's size up to 0.1 mm, so the piece fits a sheet of that size.
- A run also removes the hidden, unfinished files that a killed run left in the folder.
- A refused job leaves the folder as it was. If the sheet is too small, the message names a size
  that's enough, though it may not be the smallest.
