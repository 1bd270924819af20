#!/bin/sh
# Tests the output and exit codes of the built program, $PROGRAM. It runs in an empty folder.
set -eu
. "$(dirname "$0")/helpers.sh"

# Runs a command, saves what it prints in the files out and err, and checks its exit code.
expect_exit() {
  expected_code=$1
  shift
  code=0
  "$@" > out 2> err || code=$?
  if [ "$code" != "$expected_code" ]; then
    echo "$*: expected exit code $expected_code, but got $code: $(cat err)"
    exit 1
  fi
}

cat > plan <<'END'
line town
context island {
  007 { try town }
  0071 { try town }
}
END
printf '0s ann lifts in island\n1s ann presses 007 every 0.5s\n' > events

expect_exit 0 "$PROGRAM" plan events
expect_text out '2s  waits 4s until the timer expires: 007 (plan:3) has the rival 0071 (plan:4)'
expect_text out '6s  committed: sent 007 on town'

cat events | "$PROGRAM" plan - | diff out -

expect_exit 1 "$PROGRAM" plan plan
expect_text err 'plan:1: expected a time'

expect_exit 2 "$PROGRAM" plan missing
expect_text err 'no such file or folder'

expect_exit 3 sh -c '"$PROGRAM" plan events >&-'
expect_text err 'the output is incomplete'

expect_exit 0 "$PROGRAM" --help
expect_text out usage
