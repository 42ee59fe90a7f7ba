#!/bin/sh
# Runs the built program, $PROGRAM, in an empty folder.
set -eu

"$PROGRAM" --help | grep -q '^usage: duct'
"$PROGRAM" out --rect 400x300 --round 250 --height 300 --thickness 0.8 --sheet 2000x1000 > summary
grep -q '400x300 to Ø250' summary
