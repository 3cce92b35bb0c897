#!/bin/sh
# Runs the built program, $PROGRAM, on a batch of training scenes. The checksums of the plans and the
# numbers of states pin its answers, so that tuning can't change them unnoticed.
set -eu
. "$(dirname "$0")/checks.sh"
. "$(dirname "$0")/scenes.sh"

# Takes a command that draws a scene, its plan's checksum, and its number of states.
expect_checksum() {
  $1 > scene.txt
  "$PROGRAM" scene.txt > out 2> err || expect_equal "$1" "exit code $?" "exit code 0"
  expect_equal "$1" "$(cksum < out | cut -d ' ' -f 1) $(sed 's/.* states //' err)" "$2 $3"
}

expect_checksum 'town 32 1001' 615839630 46,081
expect_checksum 'town 32 2001' 3608127677 41,788
expect_checksum 'town 32 3001' 493403369 42,274
expect_checksum 'town 32 4001' 857754796 28,043
expect_checksum 'town 32 5001' 3178402677 87,867
expect_checksum 'town 32 6001' 9077003 87,370
expect_checksum 'town 40 1002' 65704010 105,978
expect_checksum 'town 40 2002' 2909605484 535,633
expect_checksum 'town 40 3002' 1265078967 199,336
expect_checksum 'town 40 4002' 1859819248 105,226
expect_checksum 'town 40 5002' 72967128 70,462
expect_checksum 'town 40 6002' 209894918 105,494
expect_checksum 'town 64 3001' 3602151026 621,416
expect_checksum 'town 64 1001' 1319854597 7,947,514
expect_checksum 'rough 1003' 1744467460 42,545
expect_checksum 'rough 2003' 852292416 118,044
expect_checksum 'rough 3003' 3148457764 30,116
expect_checksum 'hall' 2762409598 123,609
expect_checksum 'castle' 1048292190 10,702

code=0
cramped 16 | "$PROGRAM" --memory 128 > out 2> err || code=$?
expect_equal 'cramped 16' "$code $(sed 's/.*after \([0-9,]*\) states.*/\1/' err)" "3 3,355,443"
