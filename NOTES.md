# Notes

## Open questions about the spec
None.

## Rules that must always hold
1. My call isn't put through while I could still be dialling a longer number, unless its rule is
   marked immediate or the timer has expired. A `#` shows that I've finished only if it can't be the
   next key of a longer number.
2. I'm never kept waiting unless a longer number really could match, and the report names every
   pattern that it could match.
3. My call follows only a rule that matches the whole number, and my own context's rules come first.
4. A fallback line gets my number as it was before the failed attempt rewrote it.
5. My call goes out on the first of its rule's lines that is up, and never on one that isn't.
6. No digit of mine is lost or changed, least of all a leading zero, unless a rule strips it.
7. No plan can hold my call for ever, even one that makes my number longer each time.
8. The report says that the plan loops only if my call really would go round for ever.
9. A key that I press afterwards changes nothing in the report but my "pressed afterwards" line.
10. Every key that I press is shown once, in order, under "dials" or "pressed afterwards".
11. I'm listed as cut off exactly when, after my call was connected or the timer ended it, I was
    still dialling a key other than `#`.
12. Every number that I survey is in exactly one row, in order, with its leading zeros.
13. A row says of each of its numbers just what would happen if a caller really dialled it that way.
14. Adding a survey changes nothing that's reported about any call, or any other survey.
15. The `#` that ends my wait is never sent, and my call moves on at that instant.
16. A wait that I end with `#` is never listed as a needless pause.
17. All the keys of one `presses` go to one call, with no other key between them.

## Other rules
- If several rules match a number, the one in the innermost context wins, and there the one that is
  written first. Only the winner's `immediate` counts.
- If a waiting caller presses a key other than `#` that fits nothing, the call is refused. It doesn't
  go back to the shorter number, which the caller didn't mean to dial.
- A pause is needless if the caller had dialled a whole number, and then sat through the wait until
  the timer expired or they hung up. A caller who was only slow, and was still dialling after the
  call had gone, isn't counted. They're listed as cut off instead.
- A rewritten number doesn't wait again if the timer or a `#` has just ended a wait and the number is
  whole in its new context. One that a goto leaves too short does wait for a second timer, so that
  the caller can add to it.
- Calls don't use up lines. A line is up, busy or down only because the events say so.
- A key or a hang-up at the very instant that the timer expires is too late. A line's change counts
  from its own instant, and lines are tried as they are when the call is committed.
- The timer doesn't run while the number is empty, so a dial tone lasts until the caller acts. That
  goes for the second one too, after a goto with no keys left, unless the new context reaches no
  rules at all. Then the call ends at once, with `refused: CONTEXT has no rules`.
- A number that's still too short when the timer expires is refused.
- Announcements, rewrites and attempts take no time.
- An announcement is printed exactly as written, with any spaces at its ends and the direction marks
  U+200E, U+200F and U+061C. Only a control character, such as a tab or an escape, a line or
  paragraph separator, or a direction override, embedding or isolate is shown as U+FFFD, so that it
  can't reach the terminal. In a story, a name has those three marks replaced as well.
- A `#` that the caller presses while a whole number is kept waiting ends the wait, as if the timer
  had expired then, unless one of the rivals has `#` as its next key. Any other `#` is an ordinary key.
- After a goto the number is taken a key at a time, so a rule may commit partway through it. The
  keys that it leaves are left over, even those that the caller had pressed before the goto.
- Lifting again hangs up the caller's last call. Pressing a key or hanging up with the receiver
  down is a mistake in the events. That's the one reported for a key after a hang-up, even if it
  also interrupts a `presses`.
- Calls are reported in the order that they began. Of a run of waits with the same rule and rivals,
  only the last is shown, except in a trace. A wait that takes no time isn't shown.
- No two lines, and no two contexts, may have the same name. A rule needs a try, an announce or a
  goto. Only the first mistake found is reported, and then nothing is played.
- A timer has to be above 0s. Times are kept to the microsecond, and can't be above 10,000 years,
  so that sums of them stay exact.
- `TIME survey lifts in CONTEXT` is a move by a caller named `survey`. Any other word in the place
  of `lifts` is read as a survey's pattern.
- A survey tells rules apart even if they're written alike on one line. They don't count as one rule
  that comes twice.
- A survey's row compares only what it shows. So it may mix keys that were left over with keys that
  were too late, if the totals are equal, or loops that come back to different rules.
- Every count in a survey has commas, also in `1,000 times` and `1,000 keys unused`.
- The limit of 1,000,000 numbers is for each survey, and not for the file.
