#!/bin/sh
# Runs the built program, $PROGRAM, with --anyhow, on scenes of full size.
set -eu
. "$(dirname "$0")/scenes.sh"

# Takes a command that draws a scene, and maybe options. Returns a checksum of the whole answer.
answer() {
  $1 > scene.txt
  shift
  { "$PROGRAM" scene.txt "$@" || echo "exit code $?"; } 2>&1 | cksum
}

expect_unchanged() {
  [ "$(answer "$@" --anyhow)" = "$(answer "$@")" ] || { echo "$*: the answer changed"; exit 1; }
}

# Takes a command that draws a scene, how the summary should begin, and maybe the seconds. These need
# about one, but a plain `stet test --scripts` has a build that's ten times slower.
expect_rough_plan() {
  $1 > scene.txt
  "$PROGRAM" scene.txt --anyhow --seconds "${3:-30}" > /dev/null 2> err \
    && grep -q "^checked: $2, steps" err \
    || { echo "$1: expected '$2', but got: $(cat err)"; exit 1; }
}

expect_unchanged castle
expect_unchanged 'town 32 5001'
expect_unchanged 'town 40 2002'
expect_unchanged 'rough 2003'
expect_unchanged 'hall 24'

# This has no rougher plan, and fills its memory only after the first try has given way.
expect_unchanged 'cramped 16' --memory 128

expect_rough_plan 'hall 64' 'blocks 1,536, scaffolding 3,840'
expect_rough_plan 'rough 7 64' 'blocks 11,379, scaffolding 928'
expect_rough_plan 'hillside 32 1 8' 'blocks 32,956, scaffolding 1,789'

# Each size of board, with towers that make its states slow.
expect_rough_plan 'thicket 8 2 45' 'blocks 232, scaffolding 2,071'
expect_rough_plan 'thicket 16 2 45' 'blocks 1,035, scaffolding 7,764'
expect_rough_plan 'thicket 32 2 45' 'blocks 4,177, scaffolding 27,189'
expect_rough_plan 'thicket 44 2 12' 'blocks 2,580, scaffolding 5,422'

# The search alone takes a second or two over this, for 1,179 blocks of scaffolding. More time doesn't
# bring that plan back.
expect_rough_plan 'town 64 1001' 'blocks 7,070, scaffolding 1,317' 86400

# A small site's search shares its work among the cores.
[ "$(STET_CORES=1 answer 'thicket 8 2 45' --anyhow)" = "$(answer 'thicket 8 2 45' --anyhow)" ]

# From a start that isn't bare, nothing changes, even where the search is long.
cramped 16 > start.txt
expect_unchanged 'cramped 0' --from start.txt --memory 128
hall 64 > start.txt
expect_unchanged 'hall 64 7' --from start.txt
