# Reviews

## 2027-01-09, after the hash key

**No bug found.**

### What was tried
- 5,000 random plans, each with 12 calls, line changes and a survey, against a new model of the rules
  in README.md and NOTES.md. They had nested contexts, gotos, loops, `#` in patterns and prefixes,
  and keys at the instant that a timer expires. Every report was the same, byte for byte.
- The same files damaged or cut short, with `--trace`. Each gave a report or a mistake, and no panic.
- `#` at a dial tone, twice running, just after the timer, with a hang-up, and around a goto.
- Odd and huge times, a byte order mark, all three line breaks, quoted and Chinese names, escapes in
  names, and announcements that look like plan text.
- A linked file, a folder, a full or closed output, the files swapped or doubled, the report piped
  back in, and the largest survey against plans of up to 10,000 rules.

### For the owner to decide
An owner could have wanted each of these, but they could hurt a user. The worst is first.

1. **One catch-all rule stops `#` from ending any wait.** The open question in NOTES.md reaches
   further than its example. Add `[0-9*#]+ { announce "Number not recognised" }` as the island's last
   rule, and dial `00441234#`. The caller waits 4s more, hears that announcement and is listed with a
   needless pause, where the ticket would send 011441234 at once. With `00[0-9*#]+ { try t }`,
   `0044123#` waits 4s and is sent with its `#`. The ticket says that plans need no change.
2. **A caller who had finished is listed as cut off for pressing `#`.** On the island plan,
   `523456#` is under "Cut off while still dialling", and so is `00441234##`. A caller who presses `#`
   just after the timer expires is listed there too, and their 4s pause isn't counted. A survey of
   `52[2-5]XXX#` says that all 4,000 numbers have keys unused. Callers can't know which numbers wait,
   so the habit may bury those who really were cut off.
3. **A slow caller can be in no table, or in the wrong one.** With `1 { announce "x" }` and
   `1XXX { try t }`, press 1, and 234 after 4.1s. The caller misses 1234 and is in no table, since
   only connected calls are listed as cut off. If the first rule is `1 { goto d }`, and d has `1XX`,
   the same caller is cut off and has a needless pause too, though NOTES.md spares one who was only
   slow. It looks just like a real pause before a second dial tone, which a test does count. And as
   README.md warns, a menu key 1s after 5234 has gone hides the pause and lists the caller as cut off.
4. **The largest survey takes minutes on a large plan.** `survey XXXXXX` took 90s with 2,000 rules
   (`522000` to `523999`, and the rule for old numbers), and 114s with `520000` to `529999`, where 99%
   of the numbers are refused by their second key. Even 200 rules took 13s. The speed of large plans
   was accepted before there were surveys. The 4,000 old numbers alone took under a second.
5. **A rule that retries a busy line is called a loop.** With
   `1 { try t; announce "Please hold"; goto island }`, a call at 1s is `refused: the plan loops back`,
   though t comes up at 1.5s. That's because announcements take no time.
6. **A direction mark in an announcement is printed as U+FFFD.** So are U+2028 and U+202E. NOTES.md
   names only control characters. U+200E and U+200F are usual in Hebrew and Arabic text.
