# Reviews

## 2027-01-09, after the hash key

**No bug found.**

### What was tried
- 5,000 random plans, each with 12 calls, line changes and a survey, against a new model of the rules
  in README.md and NOTES.md. They had nested contexts, gotos, loops, `#` in patterns and prefixes,
  and keys at the instant that a timer expires. Every report was the same, byte for byte.
- The same files damaged or cut short, with `--trace`. Each gave a report or a mistake, and no panic.
- `#` at a dial tone, twice running, just after the timer, with a hang-up, and around a goto.
- Odd and huge times, a byte order mark, all three line breaks, quoted and Chinese names, escapes in
  names, and announcements that look like plan text.
- A linked file, a folder, a full or closed output, the files swapped or doubled, the report piped
  back in, and the largest survey against plans of up to 10,000 rules.

### For the owner to decide
An owner could have wanted each of these, but they could hurt a user. The worst is first.

1. **One catch-all rule stops `#` from ending any wait.** The open question in NOTES.md reaches
   further than its example. Add `[0-9*#]+ { announce "Number not recognised" }` as the island's last
   rule, and dial `00441234#`. The caller waits 4s more, hears that announcement and is listed with a
   needless pause, where the ticket would send 011441234 at once. With `00[0-9*#]+ { try t }`,
   `0044123#` waits 4s and is sent with its `#`. The ticket says that plans need no change.
2. **A caller who had finished is listed as cut off for pressing `#`.** On the island plan,
   `523456#` is under "Cut off while still dialling", and so is `00441234##`. A caller who presses `#`
   just after the timer expires is listed there too, and their 4s pause isn't counted. A survey of
   `52[2-5]XXX#` says that all 4,000 numbers have keys unused. Callers can't know which numbers wait,
   so the habit may bury those who really were cut off.
3. **A slow caller can be in no table, or in the wrong one.** With `1 { announce "x" }` and
   `1XXX { try t }`, press 1, and 234 after 4.1s. The caller misses 1234 and is in no table, since
   only connected calls are listed as cut off. If the first rule is `1 { goto d }`, and d has `1XX`,
   the same caller is cut off and has a needless pause too, though NOTES.md spares one who was only
   slow. It looks just like a real pause before a second dial tone, which a test does count. And as
   README.md warns, a menu key 1s after 5234 has gone hides the pause and lists the caller as cut off.
4. **The largest survey takes minutes on a large plan.** `survey XXXXXX` took 90s with 2,000 rules
   (`522000` to `523999`, and the rule for old numbers), and 114s with `520000` to `529999`, where 99%
   of the numbers are refused by their second key. Even 200 rules took 13s. The speed of large plans
   was accepted before there were surveys. The 4,000 old numbers alone took under a second.
5. **A rule that retries a busy line is called a loop.** With
   `1 { try t; announce "Please hold"; goto island }`, a call at 1s is `refused: the plan loops back`,
   though t comes up at 1.5s. That's because announcements take no time.
6. **A direction mark in an announcement is printed as U+FFFD.** So are U+2028 and U+202E. NOTES.md
   names only control characters. U+200E and U+200F are usual in Hebrew and Arabic text.

## 2027-01-09, a second look, where the review above didn't go

**No bug found.**

### What was tried
- 25,404 short patterns and sets, most of them malformed, against regular expressions. Each was
  accepted or refused as README.md says, and the accepted ones took the right numbers.
- 60,000 overlapping calls, written a key to a line and interleaved, with thousands of events at each
  instant and line changes among them. Every call kept its keys, its place and its line.
- 1,500 random plans, each run compared with another run and not with a model: keys at once or paced,
  `#` or the timer, with or without a trace, at 0s or near 10,000 years, and a survey or real calls.
- Input a byte at a time, from a terminal, or 70s late through a pipe or a FIFO. Non-blocking pipes, a
  reader that stalls, a limit on the output's size, closed input, and misplaced or doubled options.
- Large inputs in new directions: a million line changes, 100,000 surveys, 2,000 rivals for each
  wait, 200,000 steps in a rule, 10 million keys after a goto, 200,000 calls on one line, and the
  largest survey of a plan that goes round. None took over 10s.
- The hotel's rules with `#`, rules that hide each other, and announcements with joiners and a URL.

### For the owner to decide
Each follows the rules as they're written, but could hurt a user. The worst is first. All use the
island plan.

1. **An inner rule can hide 999 without warning.** Give the hotel a usual rule for an outside line,
   `9X+ { strip 1; goto island }`. A guest who dials 999 waits 6s, and is refused because 99 is too
   short. The island's `999 immediate` doesn't count, since the caller's own context comes first. The
   plan is accepted, and only a call or a survey of 999 in the hotel shows it.
2. **A rewrite on the line after its `try` goes to the wrong carrier.** Break
   `try cable strip 2 prefix 011` in two after `cable`, and dial `00441234#`. The cable is sent
   00441234, and if it's down the satellite is sent 0011441234, where 000441234 was meant. That looks
   like what SPEC.md forbids of a fallback, but the second line is a step of its own. A rewrite at
   the very end of a rule, which can affect nothing, is accepted too.
3. **`every` runs on into the caller's next call.** With
   `0s a lifts in island; 1s a presses 523456 every 1s; 2.5s a lifts in island`, the second call
   dials 3456 and is connected. If the caller hangs up at 2.5s instead, the whole file is a mistake.
   A call that's pasted twice, with no hang-up, dials 55223344 for `5234 every 0.5s`, and is sent to
   525522.
4. **A range of two-digit numbers is accepted, and means something else.** `52[20-59]XX` is read as
   a five-key pattern whose set is 2, 0 to 5 and 9. Put in place of `52[2-5]XXX`, it sends 523456 as
   52345. Regular expressions read it that way too, and the caller is listed as cut off.
5. **One stuck key widens every row of a table.** 100,000 calls to 5234 give a report of 46 MB. Add
   one overseas call of 10,000 keys, and it's 1 GB of mostly spaces, and needs 2 GB of memory.
