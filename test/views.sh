#!/bin/sh
# Runs the built program, $PROGRAM, on scenes that it can't plan just as they're drawn.
set -eu
. "$(dirname "$0")/checks.sh"
. "$(dirname "$0")/scenes.sh"

# Each has five seconds. This town takes a fifth of one, unless the machine is busy or the build isn't
# optimized, and then they get as much longer.
town 40 2002 > scene.txt
began=$(now_ms)
"$PROGRAM" scene.txt > /dev/null 2>&1
seconds=$((($(now_ms) - began) / 40))
[ "$seconds" -ge 5 ] || seconds=5

# Takes the scene's file, and any options.
expect_plan() {
  "$PROGRAM" "$@" --seconds "$seconds" > plan 2> err && grep -q '^checked: ' err \
    || { echo "$*: $(cat err)"; cat "$1"; exit 1; }
}

# Takes the width, the rows, the supply point, a height, and the places that have it.
towers() {
  awk -v words="$*" 'BEGIN {
    count = split(words, word)
    h[word[3]] = "S"
    for (i = 5; i <= count; i++) h[word[i]] = word[4]
    for (y = 0; y < word[2]; y++) {
      for (x = 0; x < word[1]; x++) printf "%s ", ((x "," y) in h ? h[x "," y] : ".")
      print ""
    }
  }'
}

expect_up_and_down() {
  towers "$@" > scene.txt
  towers "$1" "$2" "$3" > bare.txt
  expect_plan scene.txt
  expect_plan scene.txt --anyhow
  expect_plan bare.txt --from scene.txt
}

# Each of these is planned at once upside down.
expect_up_and_down 20 2 0,1 23 3,1
expect_up_and_down 16 2 10,0 19 11,1
expect_up_and_down 64 2 60,1 56 37,1
expect_up_and_down 20 3 17,2 35 16,2
expect_up_and_down 5 7 0,0 31 1,1
expect_up_and_down 12 3 10,2 18 3,0 10,0

# Neither the cores nor the clock choose the view.
towers 20 2 0,1 23 3,1 > scene.txt
expect_plan scene.txt
STET_CORES=1 "$PROGRAM" scene.txt --seconds 86400 2> /dev/null | cmp - plan

# Takes the bare columns to add on the left, the rows above, the columns on the right and the rows
# below, and a drawing with a slash between rows. In that, 3>2 starts at 3 and ends at 2.
expect_both_ways() {
  for end in 1 2; do
    echo "$5" | awk -v left="$1" -v above="$2" -v right="$3" -v below="$4" -v end="$end" '{
      rows = split($0, row, "/")
      width = split(row[1], word, " ")
      for (y = 1 - above; y <= rows + below; y++) {
        split(row[y], word, " ")
        for (x = 1 - left; x <= width + right; x++) {
          count = split(word[x], heights, ">")
          printf "%s ", (count == 0 ? "." : heights[count == 2 ? end : 1])
        }
        print ""
      }
    }' > "end_$end"
  done

  expect_plan end_2 --from end_1
  expect_plan end_1 --from end_2
}

# Each of these is planned at once without the bare ground.
expect_both_ways 0 0 8 0 'S . . / 1 3>2 3'
expect_both_ways 4 0 0 0 '. 4 4>0 . / . . . S'
expect_both_ways 16 16 0 0 '3 . 2 1>2 / 3 3 S 1 / 2 . 3 2>3 / 2 1 2 1'
expect_both_ways 60 60 0 0 '3 . 2 1>2 / 3 3 S 1 / 2 . 3 2>3 / 2 1 2 1'
expect_both_ways 0 8 0 0 '. 5 . . / 2>0 3>4 4 . / . S 4 .'
