#!/bin/sh
# Prints tiles.html in a real browser. Each page has to come out on one piece of the right paper.
set -eu

if ! command -v chromium > /dev/null; then
  echo "Chromium isn't installed" > "$SKIP_FILE"
  exit 0
fi

check() {
  paper=$1 width=$2 height=$3
  "$PROGRAM" out --rect 400x300 --round 250 --height 300 --offset 120,-45 --tilt 20 --toward back \
    --thickness 0.8 --sheet 1000x600 --paper "$paper" > summary
  if grep -q landscape summary; then width=$3 height=$2; fi
  rm -f printed.pdf
  timeout 120 chromium --headless --no-sandbox --disable-gpu --user-data-dir="$PWD/profile" \
    --print-to-pdf=printed.pdf out/tiles.html > browser.log 2>&1 || { cat browser.log; exit 1; }

  # A PDF gives each page's size in points.
  grep -a -o '/MediaBox \[[^]]*' printed.pdf |
    awk -v paper="$paper" -v width="$width" -v height="$height" \
      -v pages="$(grep -c '^<section>' out/tiles.html)" '
      ($4 * 25.4 / 72 - width) ^ 2 + ($5 * 25.4 / 72 - height) ^ 2 < 0.25 { right++ }
      END {
        if (NR != pages || right != pages) {
          print paper ": " pages " pages printed as " NR ", and " right + 0 " were the right size"
          exit 1
        }
      }'
}

check A4 210 297
check A3 297 420
check letter 215.9 279.4
check 200x200 200 200
check 1999.9x200.3 200.3 1999.9
