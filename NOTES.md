# Notes

## Open questions about the spec
None.

## Rules that must always hold
1. My call isn't put through while I could still be dialling a longer number, unless its rule is
   marked immediate or the timer has expired. A `#` shows that I've finished only if it can't be the
   next key of a longer number.
2. I'm never kept waiting unless a longer number really could match, and the report names every
   pattern that it could match.
3. When my `#` ends a wait, my call moves on at that instant. That `#` is never sent, and that wait
   is never listed as a needless pause.
4. My call follows only a rule that matches the whole number, and my own context's rules come first.
5. My call goes out on the first of its rule's lines that is up, and never on one that isn't. A
   fallback line gets my number as it was before the failed attempt rewrote it.
6. No digit of mine is lost or changed, least of all a leading zero, unless a rule strips it.
7. No plan can hold my call for ever, even one that makes my number longer each time, but the report
   says that the plan loops only if my call really would go round for ever.
8. All the keys of one `presses` go to one call, with no other key between them.
9. Every key that I press is shown once, in order, under "dials" or "pressed afterwards", and one
   that I press afterwards changes nothing else in the report.
10. I'm listed as cut off exactly when, after my call was connected or the timer ended it, I was
    still dialling a key other than `#`.
11. Every number that I survey is in exactly one row, in order, with its leading zeros, and that row
    says just what would happen if a caller really dialled it that way.
12. Adding a survey changes nothing that's reported about any call, or any other survey.

## Other rules
Plans:
- No two lines, and no two contexts, may have the same name.
- A rule needs a try, an announce or a goto.
- A timer has to be above 0s.

Events:
- Lifting again hangs up the caller's last call.
- Pressing a key or hanging up with the receiver down is a mistake. That's the one reported for a key
  after a hang-up, even if it also interrupts a `presses`.
- `TIME survey lifts in CONTEXT` is a move by a caller named `survey`. Any other word in the place
  of `lifts` is read as a survey's pattern.

Both files:
- Times are kept to the microsecond, and can't be above 10,000 years, so that sums of them stay exact.
- Only the first mistake found is reported, and then nothing is played.

Calls:
- If a waiting caller presses a key that fits nothing and doesn't end the wait, the call is refused.
  It doesn't go back to the shorter number, which the caller didn't mean to dial.
- A number that's still too short when the timer expires is refused.
- A key or a hang-up at the very instant that the timer expires is too late.
- The timer doesn't run while the number is empty, so a dial tone lasts until the caller acts. That
  goes for the second one too, after a goto with no keys left, unless the new context reaches no
  rules at all. Then the call ends at once, with `refused: CONTEXT has no rules`.
- After a goto the number is taken a key at a time, so a rule may commit partway through it. The
  keys that it leaves are left over, even those that the caller had pressed before the goto.
- A rewritten number doesn't wait again if the timer or a `#` has just ended a wait and the number is
  whole in its new context. One that a goto leaves too short does wait for a second timer, so that
  the caller can add to it.
- Calls don't use up lines. A line is up, busy or down only because the events say so, and it's tried
  as it is when the call is committed.

The report:
- Calls are reported in the order that they began.
- Of a run of waits with the same rule and rivals, only the last is shown, except in a trace. A wait
  that takes no time isn't shown.
- A name is made safe to print as an announcement is, but doesn't keep its direction marks. They're
  U+FFFD in a story or a survey's heading, and are left out of a table.
- A survey tells rules apart even if they're written alike on one line. They don't count as one rule
  that comes twice.
- Every count in a survey has commas, also in `1,000 times` and `1,000 keys unused`.
