#!/bin/sh
# Runs the largest survey through the built program, $PROGRAM, against plans of thousands of rules.
set -eu

# Plays the events on standard input against the plan, with this many seconds of processor time.
play_within() {
  (ulimit -t "$1"; exec "$PROGRAM" plan - > out) || { echo "it failed, or took over ${1}s"; exit 1; }
}

expect_line() {
  tr -s ' ' < out | grep -qF -- "$1" ||
    { echo "expected '$1', but the output begins: $(head -c 600 out)"; exit 1; }
}

# Each new number from 522000 has a rule, and the old numbers are sent on to them.
for rules in 200 2000; do
  {
    echo 'line town; context island {'
    seq -f '%.0f { try town }' 522000 $((522000 + rules - 1))
    echo '[2-5]XXX { prefix 52; goto island } }'
  } > plan
  echo '0s survey XXXXXX in island' | play_within 10
  expect_line '000000 to 199999 200,000 refused: no pattern - - -'
  expect_line "200000 to 200099 100 sent 522000 on town, 2 keys unused [2-5]XXX (plan:$((rules + 2)))"
  expect_line '522199 1 sent 522199 on town 522199 (plan:201) - -'
done
expect_line '1,000,000 numbers, 202,000 connected, 0 with a needless pause, 200,000 with keys unused'
