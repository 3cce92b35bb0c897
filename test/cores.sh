#!/bin/sh
# Runs the built program, $PROGRAM, on different numbers of cores. Only a long search of a small site
# uses more than one, so each of these takes tens of thousands of states.
set -eu

# Takes the exit code to expect, and a scene with a slash after each row but the last.
expect_same_answer() {
  echo "$2" | tr / '\n' > scene.txt
  for cores in 1 2 3 4 8; do
    code=0
    STET_CORES=$cores "$PROGRAM" scene.txt --memory 8 > "on_$cores" 2>&1 || code=$?
    [ "$code" = "$1" ] || { echo "$2: exit code $code on $cores cores: $(tail -1 "on_$cores")"; exit 1; }
    cmp -s on_1 "on_$cores" || { echo "$2: the answer on $cores cores isn't that on one"; exit 1; }
  done
}

expect_same_answer 0 '7 7 . . / . . 2 9 / S 6 . 1'
expect_same_answer 0 '7 1 8 . / 6 . . S / 8 3 . .'
expect_same_answer 0 '. S 1 8 . / 5 . . . 3'
expect_same_answer 1 'S . . . / . . . 9'
expect_same_answer 3 'S . . . / . . . . / . . 16 . / . . . .'
