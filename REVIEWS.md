# Reviews

## 2027-01-07, at 812d951 (after `--seam`)
One minor bug. No wrong length or angle, lost data or panic was found.

### Bug: a piece gets two laps, although one lap on each piece fits
    tmp/main out --rect 400x300 --round 200 --height 300 --offset -50,-150 --thickness 0.8 \
      --sheet 640x500

**Right answer:** the same two seams, with one lap on each piece. NOTES.md prefers "the shortest
seams, and then one lap on each piece". Such a plan fits: the mirror image of this job, with
`--offset 50,-150`, gets one lap on each piece on the same sheet, at 635.7x442.5 and 617.2x456.

**What it did:** it put both laps on piece 1. The pattern still makes the right adapter.

    piece-1.svg  617.2x456, 26 bends, from A (front, lap) to B (back, lap)
    piece-2.svg  635.7x442.5, 26 bends, from B (back) to A (front)

It happens with four pieces too. `--rect 600x400 --round 200 --height 200 --offset -50,-150
--thickness 0.8 --sheet 500x400` gives piece 3 two laps and piece 2 none, while its mirror image has
one on each. Of 20,000 random jobs on small sheets, 129 were like this.

### For the owner to decide
These follow README.md and NOTES.md, but could hurt a user.
1. **`--seam` may be passed over, with exit 0.** README.md's job with `--sheet 1000x800 --seam left`
   is one piece with its seam on the right, though the ticket says that one piece has its seam on the
   chosen side. Only a note in the summary says so. That happened to 168 of 1,516 random requests.
   It's the open question in NOTES.md: should it make more pieces, or refuse?
2. **That note names the sheet even if no sheet would help.** `--rect 1100x550 --round 160 --height 80
   --offset -50,-300 --thickness 0.6 --seam front` "can't be made in 1 piece for this sheet", even
   with `--sheet 100000x100000`. Should it say that the piece would overlap itself?
3. **A lap or a collar can cost a second piece, and the summary doesn't say why.** `--rect 1150x800
   --round 160 --height 80 --thickness 2 --sheet 9000x9000` takes two pieces, but one of 1231.5x873.1
   with `--lap 6`. SPEC.md gives only the sheet as a reason to split.
4. **A job can be refused for tiles that it wouldn't print.** `--rect 2000x1500 --round 1000 --height
   1200 --offset 500,200 --thickness 1 --sheet 9000x9000 --paper 205x205 --seam front` is refused for
   301 tiles, which is the usual pattern's count. The ticket's "same words" asks for that.
5. **Numbers on the pattern can be too small to read.** For 400x300 to Ø250, 300 high, with
   `--tolerance 0.02`, the bends' numbers are 1.0 to 1.2 mm, so a worker has to count along 300 lines.

### What was tried
- 12,000 random jobs, from shop sizes to the limits of each length. None panicked or took over 0.2 s.
  The largest jobs took under a second.
- 2,931 jobs' SVGs were read by a separate script, and folded by their tables. Each made the adapter
  that was asked for, unmirrored, within 0.24 mm. Marked lengths, circumferences, collars' directions,
  the counts of letters and laps, and the fit on the sheet were right. So were 860 jobs' lists of tiles.
- Runs with and without `--seam` had the same refusals, and the same files if the seam was there anyway.
- 1,090 single pieces were turned to a random angle, and given a sheet that just held them. Each stayed
  one piece, with its chosen seam.
- Labels on 1,138 drawings were measured in Chromium's font. None touched a line or another label.
  Chromium printed 220 pages of tiles and guides on 220 sheets of A4, in 25 s.
- Wrong, empty and repeated values of `--seam`; a folder that's a link, a file, or oddly named; a
  drawing's name taken by a link or a folder; other files in the folder; and two runs at once, 30 times.

Nothing was tried on paper, in metal or in another browser.

### What README.md called proved
Three sentences said more than their claims do:
- "Two cells that meet are each other's neighbors." The claim would hold if no cell had a neighbor.
- "A refused job writes and removes nothing." The claims would hold if a job with `--seam` were saved,
  and then refused for the usual pattern's tiles.
- "Pieces are refused just when both ways have over 300." That's true of one pattern, but not of a job
  with `--seam` (4 above). Nor does any claim keep the command from refusing a job that can be made.

## 2027-01-07, at c4ffc39 (a second look at the same code)
One more minor bug. Again, no wrong length or panic was found. The bug above is still open.

### Bug: a folder whose path ends in `/.` is refused
    mkdir out
    tmp/main out/. --rect 400x300 --round 250 --height 300 --thickness 0.8 --sheet 3000x1500

**Right answer:** the drawings in out, and exit 0. That's a folder that can be written, and `.`,
`out/./` and `out/..` all work. A script that passes `"$PWD/$folder"` gives such a path for `.`.

**What it did:** it saved nothing, and exited with 3, with a message that doesn't name the folder. So
did `./.` and `"$PWD/."`. If out is missing, it's made, and left empty.

    duct: "(an invalid path, such as one with a name that's empty, . or .., or contains a slash)": the path or the operation is invalid

### For the owner to decide
These follow README.md and NOTES.md, but could hurt a user.
1. **The tabs' marked lengths don't add up to the round opening.** `--rect 650x550 --round 800 --height
   300 --thickness 1 --sheet 3000x1500` lists 92 tabs of 27.3, or 2511.6 mm, for a circumference of
   2516.4. Each figure is within the tolerance, but a worker who steps them off with dividers ends
   4.8 mm short. The sum was over 0.5 mm out in 1,078 of 1,503 jobs, and up to 8.3 mm out with
   `--tolerance 0.1`. Should they keep their running total right, as the angles do?
2. **A run removes files that it didn't make, without a word.** A hand-written tiles.html and
   piece-3.svg were both removed by a job of one piece with no `--paper`. That matters most for `.`.
3. **A save that fails costs the earlier job's drawings.** With `ulimit -f 4` standing in for a full
   disk, the run exits with 3, and leaves the folder empty. The message doesn't say that they're gone.
4. **The tolerance can cost a second piece,** as a lap or a collar can (3 in the first review). `--rect
   1200x750 --round 80 --height 150 --thickness 1 --sheet 5000x5000` takes two pieces, but one of
   931.6x1289.9 with `--tolerance 0.1`. Nothing says why.
5. **"2 pieces for a 1000x600 sheet" can be read as one sheet.** Each piece is fitted by itself, so they
   may need a sheet each. Should the summary say so?
6. **The view can put a hidden seam's letter on the collar.** For `--rect 400x400 --round 250 --height 30
   --round-collar 100 --thickness 0.8 --sheet 2000x1000`, the corner picture seems to have B on the
   right. The picture from above says that it's at the back. With the default collars, 21 of 2,846
   views had a letter on a hidden spot.

### What was tried
- 12,000 random jobs, tilted up to 90°, with nearly half within 1 mm of the limits for a collision.
  None panicked. Every sheet that a refusal suggested was enough, and a 1 mm round collar, or none,
  cured all 719 refusals for an overlap. In 916 other refusals, a sheet 1% smaller than the suggested
  one was too small.
- The number of pieces stayed the same when the sheet's sides were swapped, the sheet was cut to the
  summary's sizes, the job was turned by 90°, or the tilt was given as negative, toward the other side.
- 3,425 jobs' SVGs were parsed as XML. No outline crossed itself as it's drawn, in exact arithmetic, and
  no bend of a body went down. At tolerances of 0.1 and over, each bend's label was nearest to a line
  with its entry's length and direction.
- Tiles were printed by Chromium on six papers, and measured in the PDFs. The bars were within 0.002 mm
  of 100. A job of 249 tiles printed in 14 s, and in 58 s with 1,024 bends.
- The words of 1,883 guides' pages and tiles' margins were measured in Chromium's font and in DejaVu
  Sans, some with very long descriptions. None was within 7 mm of an edge, or on other words.
- Eleven views were looked at, with steep tilts, flares, long offsets and deep collars.
- Folders given as empty, `-`, `..`, bytes that aren't UTF-8, a dangling link, and one job's inside
  another's; a drawing with a hard link; a folder locked by another program; a full or closed output.
- Numbers such as `-0`, `-.5`, `1e-300`, `1,200` and `300mm`.

Nothing was tried on paper, in metal or in another browser. The patterns weren't folded again, and
README.md's list of what's proved wasn't checked again.
