# Notes

## Open questions about the spec
- **Which rule wins when several match the same number?** The one in the innermost context, and
  there the one that is written first. Only the winner's `immediate` counts.
- **What if a waiting caller presses a key that fits nothing?** The call is refused. It doesn't go
  back to the shorter number, which the caller didn't mean to dial.
- **What makes a pause needless?** The caller had dialled a whole number, and then sat through the
  wait until the timer expired or they hung up. A caller who was only slow, and went on dialling
  after the call had gone, is listed as cut off instead.
- **Does a rewritten number wait again?** Not if the timer has just expired and the number is whole
  in its new context. Nobody sits through the timer twice for one number.
- **Do calls use up lines?** No. A line is up, busy or down only because the events say so.

## Rules that must always hold
1. My call isn't put through while I could still be dialling a longer number, unless its rule is
   marked immediate or the timer has expired.
2. I'm never kept waiting unless a longer number really could match, and the report names every
   pattern that it could match.
3. My call follows only a rule that matches the whole number, and my own context's rules come first.
4. A fallback line gets my number as it was before the failed attempt rewrote it.
5. My call goes out on the first of its rule's lines that is up, and never on one that isn't.
6. No digit of mine is lost or changed, least of all a leading zero, unless a rule strips it.
7. Every call comes to an end, even if the plan sends it round in a circle.

## Other rules
