#!/bin/sh
# Runs the largest survey through the built program, $PROGRAM, against plans of thousands of rules.
set -eu
. "$(dirname "$0")/helpers.sh"

# Plays the events on standard input against the plan, with this many seconds of processor time.
play_within() {
  (ulimit -t "$1"; exec "$PROGRAM" plan - > out) || { echo "it failed, or took over ${1}s"; exit 1; }
}

# Each new number from 522000 has a rule, and the old numbers are sent on to them.
for rules in 200 2000; do
  {
    echo 'line town; context island {'
    seq -f '%.0f { try town }' 522000 $((522000 + rules - 1))
    echo '[2-5]XXX { prefix 52; goto island } }'
  } > plan
  echo '0s survey XXXXXX in island' | play_within 10
  expect_cells out '000000 to 199999 200,000 refused: no pattern - - -'
  expect_cells out "200000 to 200099 100 sent 522000 on town, 2 keys unused [2-5]XXX (plan:$((rules + 2)))"
  expect_cells out '522199 1 sent 522199 on town 522199 (plan:201) - -'
done
expect_text out '1,000,000 numbers, 202,000 connected, 0 with a needless pause, 200,000 with keys unused'

# A number's work shouldn't grow with the plan, however its rules are written or reached. Each of
# these plans has 10,000 rules in no order, and would take minutes if every number were held against
# them all.
write_plan() {  # The text before the rules, the form of each, and the text after them.
  awk -v before="$1" -v form="$2" -v after="$3" 'BEGIN {
    print "line town; context island { " before
    for (i = 0; i < 10000; i++) printf form " { try town }\n", i * 7919 % 10000
    print after " }"
  }' > plan
}

survey_expecting() {
  echo "0s survey XXXXXX in $1" | play_within 30
  expect_text out "1,000,000 numbers, $2"
}

# The rules begin with a key, or with a set.
write_plan '' '52%04d' ''
survey_expecting island '10,000 connected, 0 with'
write_plan '' '[0-5]X%04d' ''
survey_expecting island '600,000 connected, 0 with'

# Every number is sent on to them, from an inner context, and they share a long beginning.
write_plan '' '0044152%04d' 'context hotel { XXXXXX { strip 2 prefix 0044152; goto island } }'
survey_expecting hotel '1,000,000 connected, 1 with'  # 004415 could be the start of one.

# Every number is kept waiting by thousands of them as it's dialled.
write_plan 'X { try town }; XXXXXX { try town }' '[0-9]*%04d' ''
survey_expecting island '1,000,000 connected, 0 with'

# Every number is left too short for all of them.
write_plan '' '52%04d' '} context hotel { XXXXXX { strip 6 prefix 52; goto island }'
survey_expecting hotel '0 connected, 0 with'

# Calls are played in the same way as a survey's numbers.
write_plan '' '52%04d' ''
awk 'BEGIN {
  for (i = 0; i < 200000; i++) printf "%ds a lifts in island; %ds a presses 52%04d\n", i, i, i * 7 % 10000
}' | play_within 30
expect_text out '200,000 calls, 200,000 connected, 0 needless pauses'
