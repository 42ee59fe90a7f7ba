#!/bin/sh
# The largest round opening at the finest tolerance makes the most triangles. On this sheet, the
# search has to rule out every plan with one or two pieces as well.
set -eu

"$PROGRAM" out --rect 60000x60000 --round 100000 --height 30000 --thickness 1 \
  --sheet 100000x100000 --tolerance 0.01 > summary
grep -q '^4 pieces' summary

# The only lines under 100 mm are the folds of the round collar. As drawn, they have to add up to the
# circumference at the middle of the metal.
cat out/piece-*.svg | awk -F '"' '
  /^<line / {
    length_mm = sqrt(($6 - $2) ^ 2 + ($8 - $4) ^ 2)
    if (length_mm < 100) total += length_mm
  }
  END {
    error = total - 100001 * atan2(0, -1)
    if (error < -0.01 || error > 0.01) { print "the round opening is off by " error " mm"; exit 1 }
  }'

# So do the tabs' figures, within half a last digit more for each of the four pieces.
cat out/piece-*.svg | awk -F ' · ' '
  /^<text x=.*>T[0-9]*: / { total += $2 }
  END {
    error = total - 100001 * atan2(0, -1)
    if (error < -0.03 || error > 0.03) { print "the figures are off by " error " mm"; exit 1 }
  }'

# Each piece's table has an entry for every line but its lap's, and they're all on the page.
for piece in out/piece-*.svg; do
  awk -F '"' '
    /^<svg / { width = $4 + 0; height = $6 + 0 }
    /^<line / { folds++ }
    />LAP</ { folds-- }
    /^<g / { in_table = $2 == "bends" }
    in_table && /^<text / && $2 < width && $4 < height { entries++ }
    END {
      if (entries != folds) { print FILENAME " lists " entries " of its " folds " folds"; exit 1 }
    }' "$piece"
done

# On the smallest paper, its tiles are counted and refused.
code=0
"$PROGRAM" refused --rect 60000x60000 --round 100000 --height 30000 --thickness 1 \
  --sheet 100000x100000 --tolerance 0.01 --paper 200x200 2> error || code=$?
[ "$code" = 1 ]
[ ! -e refused ]
grep -q 'takes [0-9]\{6\} tiles' error

# This is near the most that can be tiled. A tile has just its own lines, or the file would take
# hundreds of megabytes, and the guide has the whole table.
"$PROGRAM" out --rect 27000x27000 --round 27000 --height 8000 --thickness 1 \
  --sheet 100000x100000 --tolerance 0.01 --paper 2000x2000 > summary
grep -q "tiles.html   $(grep -c '>piece 1, row ' out/tiles.html) tiles" summary
[ "$(wc -c < out/tiles.html)" -lt 20000000 ]
grep '^<text x=.* · ' out/piece-1.svg | cut -d '>' -f 2 > table
grep '^<text x=.* · ' out/tiles.html | cut -d '>' -f 2 | cmp - table

# With a seam, it's refused for its tiles in the same words.
code=0
"$PROGRAM" refused --rect 60000x60000 --round 100000 --height 30000 --thickness 1 \
  --sheet 100000x100000 --tolerance 0.01 --paper 200x200 --seam left 2> seam_error || code=$?
[ "$code" = 1 ]
cmp error seam_error

"$PROGRAM" out --rect 27000x27000 --round 27000 --height 8000 --thickness 1 \
  --sheet 100000x100000 --tolerance 0.01 --paper 2000x2000 --seam left > summary
grep -q 'from A (left) to A (left, lap)' summary

# To say that no sheet would help, every plan with fewer pieces or with that seam has to be tried.
"$PROGRAM" out --rect 20000x10000 --round 80000 --height 1000 --offset 10000,-20000 --thickness 1 \
  --sheet 100000x100000 --tolerance 0.01 --round-collar 6000 --rect-collar 6000 --seam front > summary
grep -q '^note: no sheet would allow fewer pieces' summary
grep -q '^note: no seam is on the front, since with one there a piece would overlap' summary
