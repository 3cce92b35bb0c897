#!/bin/sh
# Runs the built program, $PROGRAM, on the largest site and on millions of states.
set -eu

# Prints a scene of 64 by 64 columns, given an awk expression in x and y for the heights.
draw() {
  awk "BEGIN {
    for (y = 0; y < 64; y++) {
      for (x = 0; x < 64; x++) printf \"%s \", (x + y == 0 ? \"S\" : ($1))
      print \"\"
    }
  }"
}

expect_equal() {
  [ "$1" = "$2" ] || { echo "expected '$2', but got '$1': $(cat err)"; exit 1; }
}

# A slab of 56 by 56 by 4 needs one ramp of 3 + 2 + 1 blocks.
draw '(x >= 4 && x < 60 && y >= 4 && y < 60) ? 4 : 0' | "$PROGRAM" > out 2> err
expect_equal "$(grep -c '^place' out)" $((56 * 56 * 4 + 6))
expect_equal "$(grep -c '^remove' out)" 6

# The most blocks that a scene can have leave the robot no room at all.
code=0
draw 255 | "$PROGRAM" > out 2> err || code=$?
expect_equal "$code" 1

# No ramp can get to this tower, but there are millions of ways to stack blocks on the other side.
code=0
echo '3 S . . . . . . . . .' | "$PROGRAM" --memory 64 > out 2> err || code=$?
expect_equal "$code" 3
states=$(sed 's/.*after \([0-9,]*\) states.*/\1/; s/,//g' err)
[ "$states" -ge 2000000 ] || { echo "64 MB held only $states states"; exit 1; }
