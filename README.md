# One Digit at a Time

This program is for telephone engineers who need to change a dial plan without breaking anyone's
calls. A dial plan is the set of rules by which an exchange decides, as each digit arrives, whether
to wait for more, rewrite the number or connect the call.

Say that an island's phone company is lengthening its numbers, and the old ones must keep working.
Some old numbers look like the start of a new one, so their callers sit through a needless pause,
and someone who dials a new number slowly may reach an old one. You write the plan and some timed key
presses. The program plays them, and prints when each call was committed, the number that was sent,
and the longer pattern, or rival, behind each wait. It can also [survey](#surveys) a whole block of
numbers at once.

## Running it

Build the program with Stet, and give it a plan and a file of events, or `-` to read the events from
standard input. In [examples/island.plan](examples/island.plan), four-digit numbers are gaining the
prefix 52. Here a caller named cy dials the old number 5234:

    stet build
    echo '0s cy lifts in island; 1s cy presses 5234 every 0.5s' | tmp/main examples/island.plan -

The second command prints:

    cy lifts in island at 0s and dials 5234
        2.5s  waits 4s until the timer expires: [2-5]XXX (plan:15) has the rival 52[2-5]XXX (plan:12)
        6.5s  5234 matches [2-5]XXX (plan:15)
        6.5s  hears "This number now begins with 52"
        6.5s  rewritten to 525234
        6.5s  goes to island with 525234
        6.5s  525234 matches 52[2-5]XXX (plan:12)
        6.5s  committed: sent 525234 on town

    1 call, 1 connected, 1 needless pause

    Needless pauses
    caller  lifted  dialled  pause  matched             rivals
    cy      0s      5234     4s     [2-5]XXX (plan:15)  52[2-5]XXX (plan:12)

The call got through, but cy waited 4s because 5234 could have been the start of a new number.
`plan:15` means line 15 of the plan. For a longer example, with overseas calls and a hotel, run:

    tmp/main examples/island.plan examples/morning.events

Add `--trace` to see which patterns each key leaves possible. The exit code is 1 for a mistake in
either file, 2 for a wrong argument or a file that can't be read, and 3 if output was lost. A call
that fails is part of the report, and not an error.

## Plans

In both files a statement ends at `;` or a line break (LF, CR LF or CR), and `//` begins a comment.
A time has a unit, as in `4s`, `300ms` or `1m2.5s`.

    line town
    line cable
    line satellite

    context island {
      timer 4s
      999 immediate { try town }
      52XXXX { try town }
      [2-5]XXX { prefix 52; goto island }
      00X+ {
        try cable strip 2 prefix 011
        try satellite
        announce "All overseas lines are busy"
      }

      context hotel { timer 2s; 0 { try town prefix 52200 } }
    }

A **context** has its own rules, and then those of the contexts around it. It has the nearest
`timer`, or 4s if there's none. The timer starts again at each key.

A **pattern** has a place for each key: `0` to `9`, `*` or `#` for that key, `X` for any digit, `Z`
for 1 to 9, `N` for 2 to 9, or a set such as `[02-5#]`. A final `+` lets the last place repeat.

When a number matches, the first such **rule** takes it. The call waits while a longer number could
still match, unless that rule is `immediate`, the timer expires or the caller
[ends the wait with `#`](#ending-a-wait-with-the-hash-key). Then its steps run in order:

| Step | What it does |
|-|-|
| `strip N`, `prefix KEYS` or `strip N prefix KEYS` | Rewrites the front of the number for all the later steps. |
| `try LINE`, which may be followed by a rewrite | Sends the call if the line is up. If not, the next step gets the number as it was before this attempt. |
| `announce "TEXT"` | Plays an announcement. |
| `goto CONTEXT` | Dials the number again there, and the caller may add to it. This has to come last. |

It's a mistake if a rule could strip more keys than its number has.

An announcement is printed exactly as written, with any spaces at its ends and the direction marks
U+200E, U+200F and U+061C. Only a control character, a line or paragraph separator, or another change
of direction, such as U+202E, is shown as U+FFFD, so that it can't reach the terminal.

Two slips are easy to make, and a plan with either is accepted:
- An inner rule can hide an outer one. If the hotel had `9X+ { strip 1; goto island }`, it would
  take a guest's 999, and the island's `999 immediate` wouldn't count. A [survey](#surveys) of 999 in
  the hotel shows that.
- A rewrite on the line after its `try` is a step of its own. It doesn't apply to that attempt, and
  does change the number for every later one.

A call may come back to a rule. Of its visits to one rule, with no key press or timer expiry in
between:
- One with the same number as an earlier visit, and the same keys still to be taken after it, is
  `refused: the plan loops back to RULE`.
- Any other return counts if its number, with the keys still to be taken, is no shorter than on
  some earlier visit. The limit is ten: nine are followed, and the tenth is
  `refused: came back to RULE 10 times`.
- A return with fewer keys than on every earlier visit never counts.

Each rule has its own count, even if another is written just like it. After either refusal, the
keys still to be taken are shown as too late.

## Events

    0s  ann lifts in hotel
    1s  ann presses 0044 every 0.4s
    3s  ann presses 7
    4s  cable is down
    20s ann hangs up
    30s survey [2-5]XXX in island

A line is `up`, `busy` or `down`, and starts up. Without `every`, the keys all come at once. Events
may be written in any order, and those at the same instant keep the file's, except that a line's
changes come before any caller's move.

It's a mistake if, in that order, a caller lifts or presses another key between two keys of one
`presses`. It's reported at the line that interrupts, as `ann is still pressing keys at 2.5s`.

## Ending a wait with the hash key

A caller whose whole number is being kept waiting can press `#` to say that they've finished. Plans
need no change for this.

    echo '0s cy lifts in island; 1s cy presses 5234# every 0.5s' | tmp/main examples/island.plan -

That prints:

    cy lifts in island at 0s and dials 5234#
        2.5s  waits 0.5s until the next key: [2-5]XXX (plan:15) has the rival 52[2-5]XXX (plan:12)
          3s  # ends the wait
          3s  5234 matches [2-5]XXX (plan:15)
          3s  hears "This number now begins with 52"
          3s  rewritten to 525234
          3s  goes to island with 525234
          3s  525234 matches 52[2-5]XXX (plan:12)
          3s  committed: sent 525234 on town

    1 call, 1 connected, 0 needless pauses

The call goes on just as if the timer had expired at that instant. The `#` is shown as dialled, but
it isn't part of the number and isn't sent. The wait isn't a needless pause, and in a survey the `#`
isn't a key unused. `# ends the wait` is printed even if the wait took no time, and in a trace it
takes the place of that key's `leaves` line.

A `#` is an ordinary key:
- at a dial tone, after a number that's too short, or after the call has ended.
- if a goto brings it.
- if it could be the next key of a longer number. With the rules `12` and `12#4`, a caller can still
  dial 12#4, and one who wants 12 has to wait for the timer.

That goes for a catch-all rule too, so write one as `X+`, and not as `[0-9*#]+`, which would stop `#`
from ending any wait. Either one is a rival of every number of digits, which then waits unless its
rule is `immediate`.

## Keys after a call has ended

Once a call is committed or refused, its caller is **still dialling** for as long as each key comes
less than one timer after the end of the call or the key before, whichever is later. The timer is
that of the context that the call was last in. Those keys are `too late to count`.

The first key that comes a whole timer later or more, and every key after it, is
`pressed afterwards`, as at a menu. Such keys get the last line of the call's story, and count for
nothing else in the report.

If every key that would be too late is a `#`, the caller had finished, so those are
`pressed afterwards` too. If any is another key, they all stay too late. A `#` that a goto leaves
over stays left over.

These rules are a guess at what the caller meant. A very slow caller looks like one who has finished,
and so does someone whose number really ends in `#`. A very quick one at a menu looks cut off.

## The tables

The calls' summary is followed by up to three tables, each in the order of the calls. An empty one isn't printed.

| Table | What it lists |
|-|-|
| Needless pauses | Each wait that a caller sat through after dialling a whole number, until the timer expired or they hung up. |
| Cut off while still dialling | Each call whose caller was still dialling after it was connected, or after its timer ended it in any way, with those keys. If it wasn't connected, `-` stands for the number sent. |
| Sent with keys left over | Each connected call that ended with keys from a goto still to be taken, which is a fault in the plan. |

If the timer ends a wait and the call with it, a caller who is then still dialling was only slow.
They're listed as cut off, and that wait isn't a needless pause. It is one if the call went on,
because a goto asked for more keys.

A call may be in both of the last two tables. Its story shows both kinds of key as
`too late to count`, the goto's first.

## Surveys

`TIME survey PATTERN in CONTEXT` tries each number that the pattern matches. Each is a call of its
own, whose caller lifts there at that time, presses all the keys at once and never hangs up. To see
that the island's old numbers all still work, and which of them pause:

    echo '0s survey [2-5]XXX in island' | tmp/main examples/island.plan -

That prints:

    Survey of [2-5]XXX in island at 0s
    4,000 numbers, 4,000 connected, 40 with a needless pause, 0 with keys unused
    numbers       count  result                         matched                                   pause  rivals
    2000 to 5219  3,220  sent 522000 to 525219 on town  [2-5]XXX (plan:15), 52[2-5]XXX (plan:12)  -      -
    5220 to 5259  40     sent 525220 to 525259 on town  [2-5]XXX (plan:15), 52[2-5]XXX (plan:12)  4s     52[2-5]XXX (plan:12)
    5260 to 5999  740    sent 525260 to 525999 on town  [2-5]XXX (plan:15), 52[2-5]XXX (plan:12)  -      -

| Column | What it shows |
|-|-|
| numbers, count | The row's first and last numbers, and how many of the survey's it covers. |
| result | What those two sent, and on which line, with any keys that were left over or too late, as in `2 keys unused`. A `#` that's pressed afterwards isn't one. Or else `announcement only`, `no line`, `dial tone`, or `refused:` with `no pattern`, `too short`, `no rules`, `loop` or `too many returns`. |
| matched | The rules that took the call, in order. One that comes several times running is named once, as in `0 (plan:6) 3 times`. |
| pause, rivals | The call's needless pause, even if it came after a goto. |

Numbers are ordered key by key: 0 to 9, then `*`, then `#`. A number shares the row of the one
before it exactly when both have the same result (apart from the number sent), matched rules, pause
and rivals, and what it sent is no earlier in that order. So all that a row's numbers send lies
between the two that it shows.

Surveys come last in the report, in order of time and then of the file. They don't count as calls,
and `--trace` doesn't change them. If there are surveys and no calls, there's no summary of calls.
It's a mistake if the pattern ends in `+` or matches more than 1,000,000 numbers, but a survey that
finds broken numbers exits with 0.

## What is proved, and what is only tested

The proofs hold for any plan, key presses and line changes. They begin once the two files have been
read, and end at the record of a call, or the rows of a survey, from which the report is printed.
These things are proved:

- **No call goes too soon, or by the wrong rule.** A number goes only to the first rule that matches
  all of it, with the caller's own context first. While a longer number could match, it goes only if
  that rule is immediate, the timer has expired or a `#` has ended the wait.
- **No caller waits without a reason.** A whole number goes as soon as that allows, and the timer
  expires exactly on time. The rivals that are recorded for a wait are exactly the patterns that
  match a longer number.
- **A `#` ends a wait just when this page says,** and is then neither sent nor counted as a pause.
- **A call takes the first of its rule's lines that is up,** and no line gets a failed attempt's
  rewriting.
- **No key is lost, not even a leading zero.** If the plan strips nothing, a connected call sends
  all the caller's keys in order, apart from those recorded as unsent and any `#` that ended a wait.
- **No plan can hold a call for ever,** and a call that's refused as a loop really would go round for
  ever, with the lines as they are at that instant.
- **Needless pauses and cut-off callers are recorded exactly as [described above](#the-tables).**
- **A survey has each of its numbers in exactly one row,** and that row is true of the number's call.

[src/audit.stet](src/audit.stet) says in full what makes a call's record true, and
[src/harms.stet](src/harms.stet) rules out the worst harms in other words. `stet prove --list-claims`
lists every claim.

Reading the files and printing the report are only tested. That includes which keys a pattern's
places allow, which call each key belongs to, and that surveys and keys pressed afterwards change
nothing else in the report. The tests have worked examples, and compare whole reports with those of
a separate model on random plans. The exit codes, most messages for mistakes and the limit on a
survey's size are tested by examples alone. Safe printing is tested by examples, and on every
character that an announcement can have.

It isn't proved that a survey ends, or that the program never panics, though both are tested on
large input, and calls on damaged input too. A few of its own assumptions, such as that each id of a
line or a context is in range, are checked as it runs.

To check all this yourself, run `stet prove` and `stet test --scripts`.

## Known limits

- Announcements, rewrites and attempts take no time. So a rule can't keep trying a busy line until it
  comes up, and one that tries to is refused as a loop.
- 200,000 calls against 10,000 rules take about a second, and a million calls against one rule take
  5 seconds and 1 GB.
- Looking up a name is slower the more lines or contexts there are. 200,000 calls take 3 seconds with
  10,000 contexts, and 20 with 50,000.
- A survey of a million numbers on the island plan takes about a second and under 15 MB. If each of
  them needs its own row, it takes 2 seconds and 650 MB. Against 2,000 to 10,000 rules it takes up to
  five seconds, and hardly more memory. It takes about a minute if 2,000 rules stay possible after
  each number's last key, or in a context that's 3,000 deep.
