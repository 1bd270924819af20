# One Digit at a Time

This program is for telephone engineers who need to change a dial plan without breaking anyone's
calls. A dial plan is the set of rules by which an exchange decides, as each digit arrives, whether
to wait for more, rewrite the number or connect the call.

Say that an island's phone company is lengthening its numbers, and the old ones must keep working.
Some old numbers look like the start of a new one, so their callers sit through a needless pause,
and someone who dials a new number slowly may reach an old one. You write the plan, and some callers'
timed key presses. The program plays them, and prints when each call was committed, the number that
was sent, and the rival pattern behind each wait. It can also [survey](#surveys) a whole block of
numbers at once.

## Running it

Build the program with Stet, and give it a plan and a file of events, or `-` to read the events from
standard input. In [examples/island.plan](examples/island.plan), four-digit numbers are gaining the
prefix 52. Here a caller named cy dials the old number 5234:

    stet build
    echo '0s cy lifts in island; 1s cy presses 5234 every 0.5s' | tmp/main examples/island.plan -

The second command prints:

    cy lifts in island at 0s and dials 5234
        2.5s  waits 4s until the timer expires: [2-5]XXX (plan:15) has the rival 52[2-5]XXX (plan:12)
        6.5s  5234 matches [2-5]XXX (plan:15)
        6.5s  hears "This number now begins with 52"
        6.5s  rewritten to 525234
        6.5s  goes to island with 525234
        6.5s  525234 matches 52[2-5]XXX (plan:12)
        6.5s  committed: sent 525234 on town

    1 call, 1 connected, 1 needless pause

    Needless pauses
    caller  lifted  dialled  pause  matched             rivals
    cy      0s      5234     4s     [2-5]XXX (plan:15)  52[2-5]XXX (plan:12)

The call got through, but cy waited 4s because 5234 could have been the start of a new number.
`plan:15` means line 15 of the plan. For a longer example, with overseas calls and a hotel, run:

    tmp/main examples/island.plan examples/morning.events

Add `--trace` to see which patterns each key leaves possible. The exit code is 1 for a mistake in
either file, 2 for a wrong argument or a file that can't be read, and 3 if output was lost. A call
that fails is part of the report, and not an error.

## Plans

In both files a statement ends at `;` or a line break (LF, CR LF or CR), and `//` begins a comment.
A time has a unit, as in `4s`, `300ms` or `1m2.5s`.

    line town
    line cable
    line satellite

    context island {
      timer 4s
      999 immediate { try town }
      52XXXX { try town }
      [2-5]XXX { prefix 52; goto island }
      00X+ {
        try cable strip 2 prefix 011
        try satellite
        announce "All overseas lines are busy"
      }

      context hotel { timer 2s; 0 { try town prefix 52200 } }
    }

A **context** has its own rules, and then those of the contexts around it. It has the nearest
`timer`, or 4s if there's none. The timer starts again at each key.

A **pattern** has a place for each key: `0` to `9`, `*` or `#` for that key, `X` for any digit, `Z`
for 1 to 9, `N` for 2 to 9, or a set such as `[02-5#]`. A final `+` lets the last place repeat.

When a number matches, the first such **rule** takes it. The call waits while a longer number could
still match, unless that rule is `immediate`, the timer expires or the caller
[ends the wait with `#`](#ending-a-wait-with-the-hash-key). Then its steps run in order:

| Step | What it does |
|-|-|
| `strip N`, `prefix KEYS` or `strip N prefix KEYS` | Rewrites the front of the number for all the later steps. |
| `try LINE`, which may be followed by a rewrite | Sends the call if the line is up. If not, the next step gets the number as it was before this attempt. |
| `announce "TEXT"` | Plays an announcement. |
| `goto CONTEXT` | Dials the number again there, and the caller may add to it. This has to come last. |

Two slips are easy to make, and a plan with either is accepted:
- An inner rule can hide an outer one. If the hotel had `9X+ { strip 1; goto island }`, it would
  take a guest's 999, and the island's `999 immediate` wouldn't count. A [survey](#surveys) of 999 in
  the hotel shows that.
- A rewrite on the line after its `try` is a step of its own. It doesn't apply to that attempt, and
  does change the number for every later one.

A call may come back to a rule. Of its visits to one rule, with no key press or timer expiry in
between:
- One with the same number as an earlier visit, and the same keys still to be taken after it, is
  `refused: the plan loops back to RULE`.
- Any other return counts if its number, with the keys still to be taken, is no shorter than on
  some earlier visit. The limit is ten: nine are followed, and the tenth is
  `refused: came back to RULE 10 times`.
- A return with fewer keys than on every earlier visit never counts.

Each rule has its own count, even if another is written just like it. After either refusal, the
keys still to be taken are shown as too late.

## Events

    0s  ann lifts in hotel
    1s  ann presses 0044 every 0.4s
    3s  ann presses 7
    4s  cable is down
    20s ann hangs up
    30s survey [2-5]XXX in island

A line is `up`, `busy` or `down`, and starts up. Without `every`, the keys all come at once. Events
may be written in any order, and those at the same instant keep the file's, except that a line's
changes come before any caller's move.

It's a mistake if, in that order, a caller lifts or presses another key between two keys of one
`presses`. It's reported at the line that interrupts, as `ann is still pressing keys at 2.5s`.

## Ending a wait with the hash key

A caller whose whole number is being kept waiting can press `#` to say that they've finished. Plans
need no change for this.

    echo '0s cy lifts in island; 1s cy presses 5234# every 0.5s' | tmp/main examples/island.plan -

That prints:

    cy lifts in island at 0s and dials 5234#
        2.5s  waits 0.5s until the next key: [2-5]XXX (plan:15) has the rival 52[2-5]XXX (plan:12)
          3s  # ends the wait
          3s  5234 matches [2-5]XXX (plan:15)
          3s  hears "This number now begins with 52"
          3s  rewritten to 525234
          3s  goes to island with 525234
          3s  525234 matches 52[2-5]XXX (plan:12)
          3s  committed: sent 525234 on town

    1 call, 1 connected, 0 needless pauses

The call goes on just as if the timer had expired at that instant. The `#` is shown as dialled, but
it isn't part of the number and isn't sent. The wait isn't a needless pause, and in a survey the `#`
isn't a key unused. `# ends the wait` is printed even if the wait took no time, and in a trace it
takes the place of that key's `leaves` line.

A `#` is an ordinary key:
- at a dial tone, after a number that's too short, or after the call has ended.
- if a goto brings it.
- if it could be the next key of a longer number. With the rules `12` and `12#4`, a caller can still
  dial 12#4, and one who wants 12 has to wait for the timer.

That goes for a catch-all rule too, so write one as `X+`, and not as `[0-9*#]+`, which would stop `#`
from ending any wait. Either one is a rival of every number of digits, which then waits unless its
rule is `immediate`.

## Keys after a call has ended

Once a call is committed or refused, its caller is **still dialling** for as long as each key comes
less than one timer after the end of the call or the key before, whichever is later. The timer is
that of the context that the call was last in. Those keys are `too late to count`.

The first key that comes a whole timer later or more, and every key after it, is
`pressed afterwards`, as at a menu. Such keys get the last line of the call's story, and count for
nothing else in the report.

If every key that would be too late is a `#`, the caller had finished, so those are
`pressed afterwards` too. If any is another key, they all stay too late. A `#` that a goto leaves
over stays left over.

These rules are a guess at what the caller meant. A very slow caller looks like one who has finished,
and so does someone whose number really ends in `#`. A very quick one at a menu looks cut off.

## The tables

The calls' summary is followed by up to three tables, each in the order of the calls. An empty one isn't printed.

| Table | What it lists |
|-|-|
| Needless pauses | Each wait that a caller sat through after dialling a whole number. |
| Cut off while still dialling | Each call whose caller was still dialling after it was connected, or after its timer ended it in any way, with those keys. If it wasn't connected, `-` stands for the number sent. |
| Sent with keys left over | Each connected call that ended with keys from a goto still to be taken, which is a fault in the plan. |

A call may be in both of the last two. Its story shows both kinds of key as `too late to count`, the
goto's first.

## Surveys

`TIME survey PATTERN in CONTEXT` tries each number that the pattern matches. Each is a call of its
own, whose caller lifts there at that time, presses all the keys at once and never hangs up. To see
that the island's old numbers all still work, and which of them pause:

    echo '0s survey [2-5]XXX in island' | tmp/main examples/island.plan -

That prints:

    Survey of [2-5]XXX in island at 0s
    4,000 numbers, 4,000 connected, 40 with a needless pause, 0 with keys unused
    numbers       count  result                         matched                                   pause  rivals
    2000 to 5219  3,220  sent 522000 to 525219 on town  [2-5]XXX (plan:15), 52[2-5]XXX (plan:12)  -      -
    5220 to 5259  40     sent 525220 to 525259 on town  [2-5]XXX (plan:15), 52[2-5]XXX (plan:12)  4s     52[2-5]XXX (plan:12)
    5260 to 5999  740    sent 525260 to 525999 on town  [2-5]XXX (plan:15), 52[2-5]XXX (plan:12)  -      -

| Column | What it shows |
|-|-|
| numbers, count | The row's first and last numbers, and how many of the survey's it covers. |
| result | What those two sent, and on which line, with any keys that were left over or too late, as in `2 keys unused`. A `#` that's pressed afterwards isn't one. Or else `announcement only`, `no line`, `dial tone`, or `refused:` with `no pattern`, `too short`, `no rules`, `loop` or `too many returns`. |
| matched | The rules that took the call, in order. One that comes several times running is named once, as in `0 (plan:6) 3 times`. |
| pause, rivals | The call's needless pause, even if it came after a goto. |

Numbers are ordered key by key: 0 to 9, then `*`, then `#`. A number shares the row of the one
before it exactly when both have the same result (apart from the number sent), matched rules, pause
and rivals, and what it sent is no earlier in that order. So all that a row's numbers send lies
between the two that it shows.

Surveys come last in the report, in order of time and then of the file. They don't count as calls,
and `--trace` doesn't change them. If there are surveys and no calls, there's no summary of calls.
It's a mistake if the pattern ends in `+` or matches more than 1,000,000 numbers, but a survey that
finds broken numbers exits with 0.

## How far it can be trusted

Most of the proofs begin once both files have been read, and end at the record of a call from which
its report is printed, or at a survey's rows. [src/audit.stet](src/audit.stet) says what makes a
call's record true. What's proved holds for any plan, key presses and line changes.

Proved about dialling:
- A caller has their own context's rules first and then those around it, and the nearest timer.
- A pattern stays possible exactly as long as the keys so far can lead to a match, whatever numbers
  were dialled before.
- A number goes only to the first rule that matches all of it. It goes as soon as no longer number
  can match, the rule is immediate, the timer has expired or a `#` has ended the wait, and never
  before. After the timer or a `#`, a whole number that a goto brings doesn't wait again.
- A `#` ends a wait exactly when the caller presses it while a whole number is kept waiting, and none
  of the rivals allows `#` next. So it ends no wait where a catch-all such as `[0-9*#]+` is a rival.
- When a `#` ends a wait, a rule takes the number at that instant. That `#` isn't sent, and the wait
  isn't a needless pause.
- The timer starts again at each key or expiry, and doesn't run at a dial tone. It expires exactly
  when its time is up, unless the caller has pressed a key or hung up before that.
- Whenever a whole number is kept waiting, the wait is recorded with its start, its length and what
  ended it. Its rivals are exactly the patterns that match some longer number.
- A wait is a needless pause exactly when a hang-up or the timer ends it, unless the timer ended the
  call too, while the caller was [still dialling](#keys-after-a-call-has-ended). So a slow caller's
  wait does count if a goto then asks for more keys.
- Each call's lift, keys and hang-up are played in order of time.

Proved about lines and keys:
- A line has the status of its latest change, whatever order the changes are given in.
- A rule sends its call on the first of its lines that is up at that time. Each line that it tries
  is offered the rule's rewrites so far and its own, and none from a failed attempt.
- Every key that's pressed is recorded once, in order, as dialled or as pressed afterwards.
- A caller is listed as cut off exactly when, after their call was connected or the timer ended it,
  they were still dialling a key other than `#`.
- Keys are taken in order, also after a goto. Any that isn't taken is recorded as left over, too
  late, pressed afterwards or a `#` that ended a wait. If the plan strips nothing, a connected call
  sends all its other keys, in order.
- The keys that list a caller as cut off are the last that they dialled, and the first came less
  than one timer after the call had ended. Keys that a goto left over are recorded apart from them,
  though the story prints both on one line.
- No plan that's accepted can strip more keys than a number has.
- Turning a written number into keys and back leaves it unchanged, leading zeros included.

Proved about refusals and loops:
- A call is refused for having no rules only if its context reaches none, and no keys are left. "No
  pattern fits" is never said of an empty number.
- Playing a call always comes to an end.
- A return to a rule is refused as a loop exactly when it repeats a visit since the last key press
  or timer expiry, and otherwise exactly when it's the tenth that counts. Two rules never share
  a count.
- A call that's refused as a loop would go round for ever, with the lines as they are at that
  instant. Steps take no time, so a rule can't keep trying a busy line until it comes up.

Proved about surveys:
- A survey's rows have each number that its pattern matches once, in order, and no others. Each
  row's count is exact, and each number lies between the first and last of just one row.
- A row's result, matched rules, pause and rivals are true of each of its numbers, when all its keys
  are pressed at once, in the survey's context at its time. No such call has a second needless pause.
- The numbers that a row sends are in order, from the first that it shows to the last. A new row
  begins only where that order would break, or the result, rules, pause or rivals change.

Only tested, by examples and by comparing whole reports with a separate model's on random plans with
several callers:
- Reading the plan, such as which keys a place in a pattern allows, which context a rule is in, and
  which line or context a name stands for.
- Reading the events, giving each key to the right caller's call, and that the keys of one `presses`
  stay together.
- Printing a survey's rows and totals, and the order of the surveys.
- That a survey changes nothing that's reported about a call or another survey.
- Printing the records with all their keys and rivals, leaving out repeated waits, and the summary,
  including what each row shows, and which calls go in the tables of pauses and of keys left over.
- That a key pressed afterwards changes nothing in the report but its own line.
- That a context with no rules gives a first dial tone, but not a second after a goto.
- That a rule is accepted if its strips do fit.

Tested by examples alone: the messages for mistakes, the limit on a survey's size, and the exit
codes. That an announcement is printed as written, with the direction marks U+200E, U+200F and
U+061C, is tested on random texts and on every character. A control character, a line or paragraph
separator, or any other change of direction, such as U+202E, is shown as U+FFFD.

Checked as it runs: that a context begins after the one around it, that times are within their
limits, that a survey's pattern isn't endless, and that the ids of lines and contexts are in range.
It isn't proved that a survey ends, or that the program never panics, though both are tested on
damaged and on large input.

Numbers that begin alike share the work of finding their rules. 200,000 calls against 10,000 rules
take about a second, and a million calls against one rule take 5 seconds and 1 GB. Looking up a name
is slower the more lines or contexts there are: 200,000 calls take 3 seconds with 10,000 contexts,
and 20 with 50,000.

A survey plays every number, and keeps only its rows. A million numbers on the island plan take about
a second and under 15 MB. If each of them needs its own row, they take 2 seconds and 650 MB. Against
2,000 to 10,000 rules they take up to five seconds, and hardly more memory. They still take about a
minute if 2,000 rules stay possible after each one's last key, or in a context that's 3,000 deep.
