# Notes

## Open questions about the spec
- **Where may a seam go?** The spec doesn't say. Seams run up the middle of a flat side, as they do
  in most shops, so that a lap lies flat. "Fewer pieces won't fit" is judged among those seams, with
  each lap on either edge, and with each piece turned to any angle. Allowing a seam along any
  bend would sometimes save a split, but its lap would have to be bent.
- **Do all the pieces have to share one sheet?** Taken as no: each piece has to fit a sheet by
  itself. Pieces aren't nested.
- **What if a piece would overlap itself on the sheet,** as a very shallow adapter can? It can't be
  cut from any sheet, so it counts as not fitting, and the adapter is split.
- **Should a deep round collar be cut back to save a split?** Taken as no. Tabs that are deeper than
  about the opening's radius can run into tabs beyond their neighbors, which counts as overlapping.
  So on any sheet, 400x300 to Ø80 at a height of 150 takes two pieces with a 50 mm collar, and is
  refused with a 60 mm one. The alternative is to shorten those tabs, and say so in the summary.
- **Does every angle have to be readable on paper?** Taken as no: a label shrinks to fit its panel,
  and may have to be read by zooming in on the SVG. A low adapter with a far offset, or a very fine
  tolerance, has labels under 1 mm. The alternative is to number the bends and list them in a table.
- **Is the round collar a separate band?** Taken as no, since the spec counts one, two or four
  pieces. It's a row of tabs on the pieces themselves.
- **What is the tolerance?** The spec gives no figure. It's 0.5 mm unless the user gives another.
- **How much tilt has to be possible?** Only convex adapters are made. A job is refused unless each
  opening clears the other's plane by the metal's thickness, so the round opening can't be sunk
  behind a corner of the rectangle.

## Rules that must always hold
1. Every line on my pattern is as long as it is on the finished piece, within the tolerance. So is
   the whole way around the round opening.
2. If I fold the pattern as it's marked, I get the adapter that I asked for, not its mirror image.
3. The adapter is split into two or four only when fewer pieces won't fit my sheet.
4. Every piece fits my sheet, and no part of it overlaps another.
5. Each seam has exactly one lap and two matching letters.
6. The pieces make up the whole adapter, with nothing missing and nothing twice.
7. My output folder never holds patterns from two different jobs.

## Other rules
- Patterns are developed at the middle of the metal's thickness, with sharp bends. There's no further
  allowance for a bend's radius.
- Lengths are from 0.01 to 100,000 mm, since beyond that the arithmetic can't keep a micron.
- The round opening is a polygon inside the true circle, with at least 24 edges. The tolerance limits
  how much shorter its whole perimeter is.
- Among plans with the fewest pieces, even halves come before a quarter and three quarters, then the
  shortest seams, and then one lap on each piece.
- Seams are lettered from A, counterclockwise from the front as seen from above.
- A piece may reach the sheet's very edge. The SVG's page is larger than the piece, by a 10 mm margin
  and a footer.
- A lap is mitered at 45° or less, and stops at the collars, whose ends butt together.
- Collars that would need the same metal are mitered, which leaves a notch to seal. That happens
  between round tabs where the adapter narrows, and at the rectangle's corners where it flares.
- A lap or a collar whose miters meet before its full depth comes to a point, and the summary says so.
- Angles are marked to 0.01°. The body's are rounded up or down to keep their running total right, so
  two equal bends may be marked 0.01° apart.
- Lengths are marked to 0.1 mm, or to 0.01 mm if the tolerance is under 0.1 mm.
- A bend's label is on a panel beside it, and nearer to it than to that panel's other lines. No
  label runs over a cut or a bend.
- The summary rounds each piece's size up to 0.1 mm, so the piece fits a sheet of that size.
- A run also removes the hidden, unfinished files that a killed run left in the folder.
- A refused job leaves the folder as it was. If the sheet is too small, the message names a size
  that's enough, though it may not be the smallest.
