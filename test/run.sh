#!/bin/sh
# Runs the built program, $PROGRAM, in an empty folder.
set -eu

draw() { "$PROGRAM" Ada Bo -g Jo -g "Aunt Zoë" -m "With love" "$@"; }

draw --seed 7 --out first > list
draw --seed 7 --out again > /dev/null
draw --seed 8 --out other > /dev/null
ls first > saved
sort list | diff - saved
diff -r first again
if cmp -s first/sheet-1-front.svg other/sheet-1-front.svg; then
  echo "another seed drew the same sheet"
  exit 1
fi
