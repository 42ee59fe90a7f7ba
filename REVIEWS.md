# Reviews

## 2027-01-07, at 812d951 (after `--seam`)
One minor bug. No wrong length or angle, lost data or panic was found.

### Bug: a piece gets two laps, although one lap on each piece fits
    tmp/main out --rect 400x300 --round 200 --height 300 --offset -50,-150 --thickness 0.8 \
      --sheet 640x500

**Right answer:** the same two seams, with one lap on each piece. NOTES.md prefers "the shortest
seams, and then one lap on each piece". Such a plan fits: the mirror image of this job, with
`--offset 50,-150`, gets one lap on each piece on the same sheet, at 635.7x442.5 and 617.2x456.

**What it did:** it put both laps on piece 1. The pattern still makes the right adapter.

    piece-1.svg  617.2x456, 26 bends, from A (front, lap) to B (back, lap)
    piece-2.svg  635.7x442.5, 26 bends, from B (back) to A (front)

It happens with four pieces too. `--rect 600x400 --round 200 --height 200 --offset -50,-150
--thickness 0.8 --sheet 500x400` gives piece 3 two laps and piece 2 none, while its mirror image has
one on each. Of 20,000 random jobs on small sheets, 129 were like this.

### For the owner to decide
These follow README.md and NOTES.md, but could hurt a user.
1. **`--seam` may be passed over, with exit 0.** README.md's job with `--sheet 1000x800 --seam left`
   is one piece with its seam on the right, though the ticket says that one piece has its seam on the
   chosen side. Only a note in the summary says so. That happened to 168 of 1,516 random requests.
   It's the open question in NOTES.md: should it make more pieces, or refuse?
2. **That note names the sheet even if no sheet would help.** `--rect 1100x550 --round 160 --height 80
   --offset -50,-300 --thickness 0.6 --seam front` "can't be made in 1 piece for this sheet", even
   with `--sheet 100000x100000`. Should it say that the piece would overlap itself?
3. **A lap or a collar can cost a second piece, and the summary doesn't say why.** `--rect 1150x800
   --round 160 --height 80 --thickness 2 --sheet 9000x9000` takes two pieces, but one of 1231.5x873.1
   with `--lap 6`. SPEC.md gives only the sheet as a reason to split.
4. **A job can be refused for tiles that it wouldn't print.** `--rect 2000x1500 --round 1000 --height
   1200 --offset 500,200 --thickness 1 --sheet 9000x9000 --paper 205x205 --seam front` is refused for
   301 tiles, which is the usual pattern's count. The ticket's "same words" asks for that.
5. **Numbers on the pattern can be too small to read.** For 400x300 to Ø250, 300 high, with
   `--tolerance 0.02`, the bends' numbers are 1.0 to 1.2 mm, so a worker has to count along 300 lines.

### What was tried
- 12,000 random jobs, from shop sizes to the limits of each length. None panicked or took over 0.2 s.
  The largest jobs took under a second.
- 2,931 jobs' SVGs were read by a separate script, and folded by their tables. Each made the adapter
  that was asked for, unmirrored, within 0.24 mm. Marked lengths, circumferences, collars' directions,
  the counts of letters and laps, and the fit on the sheet were right. So were 860 jobs' lists of tiles.
- Runs with and without `--seam` had the same refusals, and the same files if the seam was there anyway.
- 1,090 single pieces were turned to a random angle, and given a sheet that just held them. Each stayed
  one piece, with its chosen seam.
- Labels on 1,138 drawings were measured in Chromium's font. None touched a line or another label.
  Chromium printed 220 pages of tiles and guides on 220 sheets of A4, in 25 s.
- Wrong, empty and repeated values of `--seam`; a folder that's a link, a file, or oddly named; a
  drawing's name taken by a link or a folder; other files in the folder; and two runs at once, 30 times.

Nothing was tried on paper, in metal or in another browser.

### What README.md called proved
Three sentences said more than their claims do:
- "Two cells that meet are each other's neighbors." The claim would hold if no cell had a neighbor.
- "A refused job writes and removes nothing." The claims would hold if a job with `--seam` were saved,
  and then refused for the usual pattern's tiles.
- "Pieces are refused just when both ways have over 300." That's true of one pattern, but not of a job
  with `--seam` (4 above). Nor does any claim keep the command from refusing a job that can be made.
