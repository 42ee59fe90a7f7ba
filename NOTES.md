# Notes

## Open questions about the spec
- **Where may a seam go?** The spec doesn't say. Seams run up the middle of a flat side, as they do
  in most shops, so that a lap lies flat. "Fewer pieces won't fit" is judged among those seams, with
  each lap on either edge, and with each piece turned to any angle.
- **Do all the pieces have to share one sheet?** Taken as no: each piece has to fit a sheet by
  itself. Pieces aren't nested.
- **What if a piece would overlap itself on the sheet,** as a very shallow adapter can? It can't be
  cut from any sheet, so it counts as not fitting, and the adapter is split.
- **Is the round collar a separate band?** Taken as no, since the spec counts one, two or four
  pieces. It's a row of tabs on the pieces themselves.
- **What is the tolerance?** The spec gives no figure. It's 0.5 mm unless the user gives another.

## Rules that must always hold
1. Every line on my pattern is as long as it is on the finished piece, within the tolerance. So is
   the whole way around the round opening.
2. If I fold the pattern as it's marked, I get the adapter that I asked for, not its mirror image.
3. The adapter is split into two or four only when fewer pieces won't fit my sheet.
4. Every piece fits my sheet, and no part of it overlaps another.
5. Each seam has exactly one lap and two matching letters.
6. The pieces make up the whole adapter, with nothing missing and nothing twice.
7. My output folder never holds patterns from two different jobs.
