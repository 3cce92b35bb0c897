#!/bin/sh
# Runs the built program, $PROGRAM, on the largest site and on millions of states.
set -eu
. "$(dirname "$0")/checks.sh"
. "$(dirname "$0")/scenes.sh"

# A slab of 56 by 56 by 4 needs one ramp of 3 + 2 + 1 blocks.
draw 64 1 'fill(4, 4, 56, 56, 4)' | "$PROGRAM" > out 2> err
expect_equal "the slab's placements" "$(grep -c '^place' out)" $((56 * 56 * 4 + 6))
expect_equal "the slab's removals" "$(grep -c '^remove' out)" 6

# The most blocks that a scene can have leave the robot no room at all.
code=0
draw 64 1 'fill(0, 0, 64, 64, 255)' | "$PROGRAM" > out 2> err || code=$?
expect_equal "the full site's exit code" "$code" 1

# No ramp can get to this tower, but there are millions of ways to stack blocks on the other side.
code=0
echo '3 S . . . . . . . . .' | "$PROGRAM" --memory 64 > out 2> err || code=$?
expect_equal "the corridor's exit code" "$code" 3
states=$(sed 's/.*after \([0-9,]*\) states.*/\1/; s/,//g' err)
[ "$states" -ge 2000000 ] || { echo "64 MB held only $states states"; exit 1; }
