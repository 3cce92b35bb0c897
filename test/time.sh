#!/bin/sh
# Runs the built program, $PROGRAM, against the real clock, on scenes that would take far longer
# than they're given.
set -eu
. "$(dirname "$0")/checks.sh"
. "$(dirname "$0")/scenes.sh"

# Takes the seconds to allow, a command that draws a scene, and maybe options.
expect_time_out() {
  seconds=$1 scene=$2
  shift 2
  $scene > scene.txt
  began=$(now_ms)
  code=0
  timeout $((seconds + 10)) "$PROGRAM" scene.txt --seconds "$seconds" "$@" > out 2> err || code=$?
  late=$(($(now_ms) - began - 1000 * seconds))
  [ "$code" = 3 ] && [ ! -s out ] || { echo "$scene $*: exit code $code: $(cat err)"; exit 1; }
  grep -qx 'climb: gave up after [0-9,]* states: time ran out, so try more --seconds, or more bare ground for ramps' err \
    || { echo "$scene $*: $(cat err)"; exit 1; }
  [ "$late" -ge 0 ] && [ "$late" -le 2000 ] || { echo "$scene $*: gave up $late ms late"; exit 1; }
}

expect_time_out 1 'pillars 16 40'
expect_time_out 2 'pillars 64 30'
expect_time_out 1 'cramped 15'

# Each size of large board, with towers that make its states slow.
for side in 16 32 44 64; do
  expect_time_out 1 "thicket $side 2 255"
done

# Here the ramps of a single state take many seconds to sketch.
for seed in 1 2 3; do
  expect_time_out 1 "hillside 64 $seed 35"
done

# These run out of time at about the point where they're tried other ways round.
expect_time_out 2 'pillars 16 40'
expect_time_out 3 'thicket 16 2 255'

# From a start, the time goes on takedowns and their ramps as well as on searches.
pillars 64 100 > start.txt
expect_time_out 1 'pillars 64 0' --from start.txt
thicket 64 2 255 > start.txt
expect_time_out 1 'pillars 64 0' --from start.txt
cramped 200 > start.txt
expect_time_out 1 'cramped 0' --from start.txt

# With --anyhow, the tries share the time. The first has no rougher plan, and the second's is slow.
expect_time_out 1 'cramped 15' --anyhow
expect_time_out 2 'pillars 64 100' --anyhow

# And here one core takes seconds over a single batch of the states that are worked out ahead.
export STET_CORES=1
for seed in 1 5 6; do
  expect_time_out 3 "thicket 8 $seed 45"
done
