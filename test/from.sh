#!/bin/sh
# Runs the built program, $PROGRAM, from starts of 64 by 64, each of which has five seconds.
set -eu
. "$(dirname "$0")/scenes.sh"

# Takes the start, the scene, and how the summary should begin.
expect_summary() {
  "$PROGRAM" "$2" --from "$1" --seconds 5 > plan 2> err && grep -q "^checked: $3, steps" err \
    || { echo "$1 to $2: expected '$3', but got: $(cat err)"; exit 1; }
}

# Prints what a start has become after half of the work in the file plan.
half_way() {
  awk -v half=$(($(grep -c '^place\|^remove' plan) / 2)) '
    FILENAME == "plan" {
      if (($1 == "place" || $1 == "remove") && done++ < half) rise[$2] += $1 == "place" ? 1 : -1
      next
    }
    { for (x = 1; x <= NF; x++) if ($x != "S") $x += rise[x - 1 "," FNR - 1]; print }' plan "$1"
}

draw 64 1 '' > bare
castle > castle
on_hills < bare > hills
on_hills < castle > hill_castle

expect_summary hill_castle hills 'blocks 0, cleared 5,864, scaffolding 115'
expect_summary hills hill_castle 'blocks 5,864, cleared 0, scaffolding 115'
half_way hills > half_hill_castle
expect_summary half_hill_castle hill_castle 'blocks 2,891, cleared 74, scaffolding 41'

# From bare ground, the castle takes 159 blocks of scaffolding. Half way, some of that is standing.
"$PROGRAM" castle > plain_plan 2> err
expect_summary bare castle 'blocks 5,864, cleared 0, scaffolding 159'
cmp plan plain_plan
half_way bare > half_castle
expect_summary half_castle castle 'blocks 2,841, cleared 68, scaffolding 91'

# Takes the heights of three of a town's lots, and puts rocks at some of its crossroads.
rocky_town() {
  town 64 1001 | awk -v heights="$*" 'BEGIN { split(heights, lot) } {
    for (x = 0; x < NF; x++) {
      if (x % 16 == 8 && NR % 16 == 9) $(x + 1) = 200
      for (i = 1; i <= 3; i++) {
        if (int(x / 8) == 2 * i && int((NR - 1) / 8) == 8 - 2 * i && $(x + 1) > 0) $(x + 1) = lot[i]
      }
    }
    print
  }'
}

rocky_town 0 5 9 > old_town
rocky_town 7 12 0 > new_town
expect_summary old_town new_town 'blocks 315, cleared 180, scaffolding 123'

# A staircase that covers the whole site is cleared with no ramp.
draw 64 1 'for (y = 0; y < side; y++) for (x = 0; x < side; x++) h[x, y] = x + y' > stairs
"$PROGRAM" bare --from stairs 2> err > /dev/null
grep -q 'cleared 258,048, scaffolding 0,' err
