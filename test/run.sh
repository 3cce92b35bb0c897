#!/bin/sh
# Tests the output and exit codes of the built program, $PROGRAM. It runs in an empty folder.
set -eu

# Runs a command, saves what it prints in the files out and err, and checks its exit code.
expect_exit() {
  expected_code=$1
  shift
  code=0
  "$@" > out 2> err || code=$?
  if [ "$code" != "$expected_code" ]; then
    echo "$*: expected exit code $expected_code, but got $code: $(cat err)"
    exit 1
  fi
}

expect_text() {
  grep -qF -- "$2" "$1" || { echo "expected '$2' in $1, but got: $(cat "$1")"; exit 1; }
}

echo 'S . 2' > step.txt
expect_exit 0 "$PROGRAM" step.txt
expect_text out 'remove 1,0'
expect_text err 'blocks 2, scaffolding 1'

expect_exit 2 "$PROGRAM" missing
expect_text err 'no such file or folder'

# An endless input is refused. If it were read on, STET_MEMORY would stop that with another code.
yes '' | expect_exit 2 env STET_MEMORY=64M "$PROGRAM"
expect_text err 'climb: the scene is larger than 1 MB'
yes 'S 1' | expect_exit 2 env STET_MEMORY=64M "$PROGRAM" /dev/stdin
expect_text err 'climb: the scene is larger than 1 MB'
expect_exit 2 env STET_MEMORY=64M "$PROGRAM" /dev/zero
expect_text err 'climb: the scene is larger than 1 MB'
expect_exit 2 env STET_MEMORY=64M "$PROGRAM" step.txt --from /dev/zero
expect_text err 'climb: start: the scene is larger than 1 MB'

# If both drawings would come from standard input, all of it is left for the next command.
{ expect_exit 2 "$PROGRAM" --from -; cat > rest; } < step.txt
expect_text rest 'S . 2'

expect_exit 0 "$PROGRAM" --help
expect_text out usage
expect_text out '--seconds N'
expect_text out '--from START'
expect_text out '--anyhow'
