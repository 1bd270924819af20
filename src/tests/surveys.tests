// What a survey prints, and where it goes in the report.
import server/scenarios { CommandResult, run_command }
import ../main { report_for, with_tool }
import ./model
import ./shared_plans { front_desk, island_with_hotel, old_and_new_numbers, outside_line, rooms }
import ./worlds { surveyed_world }

test "a survey shows which old numbers pause" with scenarios {
  plan = old_and_new_numbers()
  with_tool(() => {
    expect report_for(plan, "0s survey [2-5]XXX in island") == """
      Survey of [2-5]XXX in island at 0s
      4,000 numbers, 4,000 connected, 40 with a needless pause, 0 with keys unused
      numbers       count  result                         matched                                 pause  rivals
      2000 to 5219  3,220  sent 522000 to 525219 on town  [2-5]XXX (plan:5), 52[2-5]XXX (plan:4)  -      -
      5220 to 5259  40     sent 525220 to 525259 on town  [2-5]XXX (plan:5), 52[2-5]XXX (plan:4)  4s     52[2-5]XXX (plan:4)
      5260 to 5999  740    sent 525260 to 525999 on town  [2-5]XXX (plan:5), 52[2-5]XXX (plan:4)  -      -

      """
  })
}

test "a survey shows which old numbers a mistake has broken" with scenarios {
  sound = old_and_new_numbers(last: `311 immediate { try emergency }`) + "\nline emergency"
  plan = sound.replace("52[2-5]XXX", "52[2-4]XXX")
  with_tool(() => {
    expect report_for(plan, "0s survey [356]1XX in island") == """
      Survey of [356]1XX in island at 0s
      300 numbers, 100 connected, 0 with a needless pause, 10 with keys unused
      numbers       count  result                               matched                                 pause  rivals
      3100 to 3109  10     sent 523100 to 523109 on town        [2-5]XXX (plan:5), 52[2-4]XXX (plan:4)  -      -
      3110 to 3119  10     sent 311 on emergency, 1 key unused  311 (plan:6)                            -      -
      3120 to 3199  80     sent 523120 to 523199 on town        [2-5]XXX (plan:5), 52[2-4]XXX (plan:4)  -      -
      5100 to 5199  100    refused: too many returns            [2-5]XXX (plan:5) 10 times              -      -
      6100 to 6199  100    refused: no pattern                  -                                       -      -

      """
  })
}

test "a survey finds the lines as they are when its calls are committed" with scenarios {
  plan = """
    line cable
    line satellite
    context island \{
      00ZX+ \{
        try cable strip 2 prefix 011
        try satellite prefix 0
        announce "All overseas lines are busy"
      }
    }
    """
  given = """
    20s survey 0044 in island
    6s survey 004X in island
    0s survey 004X in island
    10s cable is down
    22s satellite is busy
    """
  with_tool(() => {
    expect report_for(plan, given) == """
      Survey of 004X in island at 0s
      10 numbers, 10 connected, 10 with a needless pause, 0 with keys unused
      numbers       count  result                        matched         pause  rivals
      0040 to 0049  10     sent 01140 to 01149 on cable  00ZX+ (plan:4)  4s     00ZX+ (plan:4)

      Survey of 004X in island at 6s
      10 numbers, 10 connected, 10 with a needless pause, 0 with keys unused
      numbers       count  result                            matched         pause  rivals
      0040 to 0049  10     sent 00040 to 00049 on satellite  00ZX+ (plan:4)  4s     00ZX+ (plan:4)

      Survey of 0044 in island at 20s
      1 number, 0 connected, 1 with a needless pause, 0 with keys unused
      numbers  count  result   matched         pause  rivals
      0044     1      no line  00ZX+ (plan:4)  4s     00ZX+ (plan:4)

      """
  })
}

test "a survey orders numbers key by key, and counts unused keys" with scenarios {
  plan = """
    line a
    context c \{
      [78][01*#] \{ try a strip 1 }
      6[01] \{ prefix 999; goto c }
      999 \{ try a }
      5X \{ try a strip 2 }
    }
    """
  given = """
    0s survey [876][#1*01] in c
    0s survey 5X in c
    """
  with_tool(() => {
    expect report_for(plan, given) == """
      Survey of [876][#1*01] in c at 0s
      12 numbers, 10 connected, 0 with a needless pause, 2 with keys unused
      numbers   count  result                        matched                       pause  rivals
      60 to 61  2      sent 999 on a, 2 keys unused  6[01] (plan:4), 999 (plan:5)  -      -
      6* to 6#  2      refused: no pattern           -                             -      -
      70 to 7#  4      sent 0 to # on a              [78][01*#] (plan:3)           -      -
      80 to 8#  4      sent 0 to # on a              [78][01*#] (plan:3)           -      -

      Survey of 5X in c at 0s
      10 numbers, 10 connected, 0 with a needless pause, 0 with keys unused
      numbers   count  result             matched      pause  rivals
      50 to 59  10     sent nothing on a  5X (plan:6)  -      -

      """
  })
}

test "a survey names each way for a number to fail" with scenarios {
  plan = """
    line a
    context c \{
      1 \{ announce "Closed" }
      2 \{ goto c }
      3 \{ strip 1; goto empty }
      4XX \{ try a }
    }
    context empty \{ }
    """
  with_tool(() => {
    expect report_for(plan, "0s survey X in c") == """
      Survey of X in c at 0s
      10 numbers, 0 connected, 0 with a needless pause, 0 with keys unused
      numbers  count  result               matched     pause  rivals
      0        1      refused: no pattern  -           -      -
      1        1      announcement only    1 (plan:3)  -      -
      2        1      refused: loop        2 (plan:4)  -      -
      3        1      refused: no rules    3 (plan:5)  -      -
      4        1      refused: too short   -           -      -
      5 to 9   5      refused: no pattern  -           -      -

      """
  })
}

test "a survey counts a rule's repeats, but not those of one that's written alike" with scenarios {
  plan = `line a; context c { X { goto d } }; context d { X { strip 1; goto d }; * { try a } }`
    + "\ncontext e \{ 5 \{ strip 1 prefix {"0".repeat(1200)}*{"0".repeat(1000)}; goto c } }"
  with_tool(() => {
    expect report_for(plan, "0s survey 5 in e").lines()[3]
      == "5        1      sent * on a, 1,000 keys unused  "
        + "5 (plan:2), X (plan:1), X (plan:1) 1,200 times, * (plan:1)  -      -"
  })
}

test "in a survey, a # that ends a wait is neither a pause nor a key unused" with scenarios {
  given = """
    0s survey 52[2-5]X in island
    0s survey 52[2-5]X# in island
    """
  with_tool(() => {
    expect report_for(island_with_hotel([front_desk, rooms, outside_line]), given) == """
      Survey of 52[2-5]X in island at 0s
      40 numbers, 40 connected, 40 with a needless pause, 0 with keys unused
      numbers       count  result                         matched                                 pause  rivals
      5220 to 5259  40     sent 525220 to 525259 on town  [2-5]XXX (plan:6), 52[2-5]XXX (plan:5)  4s     52[2-5]XXX (plan:5)

      Survey of 52[2-5]X# in island at 0s
      40 numbers, 40 connected, 0 with a needless pause, 0 with keys unused
      numbers         count  result                         matched                                 pause  rivals
      5220# to 5259#  40     sent 525220 to 525259 on town  [2-5]XXX (plan:6), 52[2-5]XXX (plan:5)  -      -

      """
  })
}

test "surveys come after the calls, and a trace doesn't change them" with scenarios {
  plan = island_with_hotel([front_desk, outside_line])
  given = """
    0s survey 85[23]34 in hotel
    0s survey [08] in hotel
    1s survey lifts in hotel
    2s survey presses 0
    """
  with_tool(() => {
    expect report_for(plan, given, "--trace") == """
      survey lifts in hotel at 1s and dials 0
            2s  key 0 leaves 0 (plan:9)
            2s  0 matches 0 (plan:9)
            2s  committed: sent 0 on desk

      1 call, 1 connected, 0 needless pauses

      Survey of 85[23]34 in hotel at 0s
      2 numbers, 2 connected, 1 with a needless pause, 0 with keys unused
      numbers  count  result               matched                                              pause  rivals
      85234    1      sent 525234 on town  8 (plan:10), [2-5]XXX (plan:6), 52[2-5]XXX (plan:5)  4s     52[2-5]XXX (plan:5)
      85334    1      sent 525334 on town  8 (plan:10), [2-5]XXX (plan:6), 52[2-5]XXX (plan:5)  -      -

      Survey of [08] in hotel at 0s
      2 numbers, 1 connected, 0 with a needless pause, 0 with keys unused
      numbers  count  result          matched      pause  rivals
      0        1      sent 0 on desk  0 (plan:9)   -      -
      8        1      dial tone       8 (plan:10)  -      -

      """
  })
}

// The model only says which worlds have a mistake, and so no report.
test "a survey changes nothing about any call or any other survey" (seed: u64, is_trace: Bool)
    with scenarios {
  world = surveyed_world(seed)
  if model.is_mistake(model.expected(world, is_trace)) { return }
  plan = world.plan_text()
  events = world.events_text()
  given = events.lines()
  options = if is_trace { "--trace" } else { "" }
  with_tool(() => {
    whole = report_for(plan, events, options)
    start = whole.find_bytes("Survey of") else panic("it has a survey")
    without =
      report_for(plan, given.filter(line => not line.contains("survey")).join("\n"), options)
    expect whole[..start] == if without.starts_with("0 calls") { "" } else { "{without}\n" }

    changes = given.filter(line => line.contains(" is ")).join("\n")
    alone = given
      .filter(line => line.contains("survey"))
      .map(line => report_for(plan, "{line}\n{changes}"))
    together = whole[start..].split_text("\n\n").map(text => "{text.trim_end()}\n")
    expect together.sorted() == alone.sorted()
  })
}

test "a mistake in a survey stops the calls from being played too" with scenarios {
  with_tool(() => {
    expect run_command("island -", input: "0s ann lifts in island\n0s survey 00X+ in island")
      == CommandResult {
        exit_code: 1,
        stderr: "one-digit: -:2: 00X+: a survey can't try an endless pattern\n",
      }

    expect run_command("island -", input: "0s survey [01]XXXXXX in island") == CommandResult {
      exit_code: 1,
      stderr: "one-digit: -:1: [01]XXXXXX: a survey can try at most 1,000,000 numbers\n",
    }
  })
}
