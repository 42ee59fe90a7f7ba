#!/bin/sh
# Runs the built program, $PROGRAM, in an empty folder, and checks its files and exit codes.
set -eu

duct() {
  folder=$1
  shift
  "$PROGRAM" "$folder" --rect 400x300 --round 250 --height 300 --thickness 0.8 "$@" > summary 2> error
}

expect_failure() {
  expected=$1
  shift
  code=0
  duct "$@" || code=$?
  [ "$code" = "$expected" ] || { echo "$*: expected exit code $expected, but got $code"; exit 1; }
}

"$PROGRAM" --help > help
grep -q '^usage: duct' help
grep -q '^  --seam SIDE ' help

duct jobs/first --sheet 500x450
grep -q '^4 pieces for a 500x450 sheet$' summary
[ "$(ls jobs/first | tr '\n' ' ')" = "piece-1.svg piece-2.svg piece-3.svg piece-4.svg view.svg " ]

duct jobs/first --sheet 2000x1000
[ "$(ls jobs/first | tr '\n' ' ')" = "piece-1.svg view.svg " ]

expect_failure 1 refused --sheet 100x100
grep -q 'the sheet is too small' error
[ ! -e refused ]

expect_failure 2 refused --sheet 100
expect_failure 3 help --sheet 2000x1000

# A folder may end in /., even if it's missing, a link, absolute, or not named in UTF-8.
mkdir real
ln -s real link
for name in new/deep link "$PWD/absolute" "$(printf 'caf\351')" . jobs/first/..; do
  duct "$name/." --sheet 2000x1000
  cmp "$name/piece-1.svg" jobs/first/piece-1.svg
  rm "$name/piece-1.svg" "$name/view.svg"
done
