# Functions that several of the scripts use to check a run.

now_ms() { echo $(($(date +%s%N) / 1000000)); }

# Takes what's being checked, the value that it has, and the one that it should have. The run's
# messages have to be in the file err.
expect_equal() {
  [ "$2" = "$3" ] || { echo "$1: expected '$3', but got '$2': $(cat err)"; exit 1; }
}
