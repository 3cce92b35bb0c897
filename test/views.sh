#!/bin/sh
# Runs the built program, $PROGRAM, on scenes that it can't plan just as they're drawn.
set -eu
. "$(dirname "$0")/scenes.sh"

now_ms() { echo $(($(date +%s%N) / 1000000)); }

# Each has five seconds. This town takes a fifth of one, unless the machine is busy or the build isn't
# optimized, and then they get as much longer.
town 40 2002 > scene.txt
began=$(now_ms)
"$PROGRAM" scene.txt > /dev/null 2>&1
seconds=$((($(now_ms) - began) / 40))
[ "$seconds" -ge 5 ] || seconds=5

# Takes the scene's file, and any options.
expect_plan() {
  "$PROGRAM" "$@" --seconds "$seconds" > plan 2> err && grep -q '^checked: ' err \
    || { echo "$*: $(cat err)"; cat "$1"; exit 1; }
}

# Takes the width, the rows, the supply point, a height, and the places that have it.
towers() {
  awk -v words="$*" 'BEGIN {
    count = split(words, word)
    h[word[3]] = "S"
    for (i = 5; i <= count; i++) h[word[i]] = word[4]
    for (y = 0; y < word[2]; y++) {
      for (x = 0; x < word[1]; x++) printf "%s ", ((x "," y) in h ? h[x "," y] : ".")
      print ""
    }
  }'
}

expect_up_and_down() {
  towers "$@" > scene.txt
  towers "$1" "$2" "$3" > bare.txt
  expect_plan scene.txt
  expect_plan scene.txt --anyhow
  expect_plan bare.txt --from scene.txt
}

# Each of these is planned at once upside down.
expect_up_and_down 20 2 0,1 23 3,1
expect_up_and_down 16 2 10,0 19 11,1
expect_up_and_down 64 2 60,1 56 37,1
expect_up_and_down 20 3 17,2 35 16,2
expect_up_and_down 5 7 0,0 31 1,1
expect_up_and_down 12 3 10,2 18 3,0 10,0

# Neither the cores nor the clock choose the view.
towers 20 2 0,1 23 3,1 > scene.txt
expect_plan scene.txt
STET_CORES=1 "$PROGRAM" scene.txt --seconds 86400 2> /dev/null | cmp - plan
