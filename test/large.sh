#!/bin/sh
# Runs the built program, $PROGRAM, on inputs that are large in each direction.
set -eu
. "$(dirname "$0")/helpers.sh"

# Each of 2,000 new numbers has a rule. Every old and every new number is called five times.
# The 20 old numbers from 5200 to 5219 look like the start of a new one.
awk 'BEGIN {
  print "line town; context island {"
  for (n = 0; n < 2000; n++) printf "52%04d { try town }\n", n
  print "[45]XXX { strip 1 prefix 520; goto island } }"
}' > plan
awk 'BEGIN {
  for (i = 0; i < 10000; i++) {
    printf "%ds old%d lifts in island; %ds old%d presses %d every 0.3s\n", i, i, i, i, 4000 + i % 2000
    printf "%ds new%d lifts in island; %ds new%d presses 52%04d every 0.3s\n", i, i, i, i, i % 2000
  }
}' > events
"$PROGRAM" plan events > out
expect_text out '20,000 calls, 20,000 connected, 100 needless pauses'

# A number of a million zeros arrives whole.
echo 'line town; context island { X+ { try town } }' > plan
head -c 1000000 /dev/zero | tr '\0' 0 > zeros
echo "0s ann lifts in island; 1s ann presses $(cat zeros) every 0.1s" > events
"$PROGRAM" plan events > out
sed -n 's/.*committed: sent \(.*\) on town/\1/p' out | tr -d '\n' | cmp - zeros

# A call is handed down through 3,000 nested contexts.
awk 'BEGIN {
  print "line town"
  for (i = 0; i < 3000; i++) printf "context c%d { X { goto c%d }\n", i, i + 1
  print "context c3000 { X { try town }"
  for (i = 0; i <= 3000; i++) print "}"
}' > plan
echo '0s ann lifts in c0; 1s ann presses 0' | "$PROGRAM" plan - > out
expect_text out '1s  committed: sent 0 on town'

# One rule strips 200,000 zeros, a zero at a time. Copying the keys that are still to be taken at
# each visit would need 20 GB.
echo 'line town; context island { X+ { goto zeros } }
  context zeros { 0 { strip 1; goto zeros }; 7 { try town } }' > plan
echo "0s ann lifts in island; 1s ann presses $(head -c 200000 zeros)7" > events
"$PROGRAM" plan events > out
expect_text out '5s  committed: sent 7 on town'

# A loop is found, and a growing number is stopped, with a million keys still to be taken.
echo "0s ann lifts in island; 1s ann presses $(cat zeros)" > events
echo 'context island { X+ { goto round } }; context round { 0 { goto round } }' > plan
"$PROGRAM" plan events > out
expect_text out '5s  refused: the plan loops back to 0 (plan:1)'
echo 'context island { X+ { goto round } }; context round { 0 { prefix 0; goto round } }' > plan
"$PROGRAM" plan events > out
expect_text out '5s  refused: came back to 0 (plan:1) 10 times'

# Deep inside 3,000 contexts, a million keys come too late, and another million afterwards.
awk 'BEGIN {
  print "line town; context c0 { 7 { try town }"
  for (i = 1; i <= 3000; i++) printf "context c%d {\n", i
  for (i = 0; i <= 3000; i++) print "}"
}' > plan
echo "0s ann lifts in c3000; 1s ann presses 7$(cat zeros) every 1s
  1000005s ann presses $(cat zeros) every 1s" > events
"$PROGRAM" plan events > out
sed -n 's/.*too late to count: //p' out | tr -d '\n' | cmp - zeros
sed -n 's/.*pressed afterwards: //p' out | tr -d '\n' | cmp - zeros

# The largest survey, first in three rows, and then with a row for each number.
echo 'line town; context island { 52[2-5]XXX { try town }
  [2-5]XXX { prefix 52; goto island } }' > plan
echo '0s survey 52XXXXXX in island' | "$PROGRAM" plan - > out
expect_text out '1,000,000 numbers, 1,000,000 connected, 0 with a needless pause, 1,000,000 with keys'
expect_text out '52200000 to 52599999  400,000  sent 522000 to 525999 on town, 2 keys unused'
echo 'line town; context island { XXXXX[02468] { try town }; XXXXXX { try town } }' > plan
echo '0s survey XXXXXX in island' | "$PROGRAM" plan - > out
seq -w 0 999999 > numbers
tail -n +4 out | cut -d ' ' -f 1 | cmp - numbers

# A survey of numbers that have a million zeros in front.
echo 'line town; context island { X+ { try town strip 1 } }' > plan
echo "0s survey $(cat zeros)[12] in island" | "$PROGRAM" plan - > out
expect_text out '2 numbers, 2 connected, 2 with a needless pause, 0 with keys unused'
tail -n 1 out | cut -d ' ' -f 1 | tr -d '1\n' | cmp - zeros

# A million numbers each end their wait with #.
echo 'line town; context island { X+ { try town } }' > plan
echo '0s survey XXXXXX# in island' | "$PROGRAM" plan - > out
expect_text out '1,000,000 numbers, 1,000,000 connected, 0 with a needless pause, 0 with keys unused'
expect_text out '000000# to 999999#  1,000,000  sent 000000 to 999999 on town'

# One call has 500,000 waits that # ends, and then sends a million zeros without their #.
echo 'line town; context island { 1 { strip 1; goto island }; 11 { try town }; 0+ { try town } }' > plan
echo "0s ann lifts in island
  1s ann presses $(head -c 500000 zeros | sed 's/0/1#/g')$(cat zeros)# every 0.1s" > events
"$PROGRAM" plan events > out
[ "$(grep -c '# ends the wait' out)" = 500001 ]
expect_text out '1 call, 1 connected, 0 needless pauses'
sed -n 's/.*committed: sent \(.*\) on town/\1/p' out | tr -d '\n' | cmp - zeros
