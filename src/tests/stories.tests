// What a call's story and the summary say of waits, rivals and endings.
import server/scenarios { run_command }
import ../main { report_for, story, with_tool }
import ./shared_plans { old_and_new_numbers }

test "each way for a call to end" with scenarios {
  with_tool(() => {
    expect story(`1 { try a }`, "") == ["left with a dial tone"]
    expect story(`1 { try a }`, "1s ann presses 02")
      == ["1s  refused: no pattern fits 0", "too late to count: 2"]
    expect story(`01 { try a }; 0XX { try a }`, "1s ann presses 0")
      == ["5s  refused: the timer expired with 0 too short for 01 (plan:1), 0XX (plan:1)"]
    expect story(`1 { announce "Closed" }`, "1s ann presses 1")[1..]
      == [`1s  hears "Closed"`, "1s  committed: an announcement only"]
    expect story(`1 { try a }`, "0s a is busy; 1s ann presses 1")[1..]
      == ["1s  can't send 1 on a, which is busy", "1s  committed, but no line could take it"]
    expect story(`1 { goto c }`, "1s ann presses 1").last()
      == "1s  refused: the plan loops back to 1 (plan:1)"
  })
}

test "a caller who gives up on a whole number had a needless pause" with scenarios {
  plan = old_and_new_numbers(old_steps: "try town prefix 52")
  given = """
    0s ann lifts in island; 1s ann presses 5234; 4s ann hangs up
    0s bob lifts in island; 1s bob presses 5234; 5s bob hangs up
    0s cy lifts in island; 1s cy presses 523; 2s cy hangs up
    0s di lifts in island; 1s di presses 5234; 2.5s di lifts in island
    """
  with_tool(() => {
    expect report_for(plan, given) == """
      ann lifts in island at 0s and dials 5234
            1s  waits 3s until hanging up: [2-5]XXX (plan:5) has the rival 52[2-5]XXX (plan:4)
            4s  hangs up before the call is committed

      bob lifts in island at 0s and dials 5234
            1s  waits 4s until the timer expires: [2-5]XXX (plan:5) has the rival 52[2-5]XXX (plan:4)
            5s  5234 matches [2-5]XXX (plan:5)
            5s  committed: sent 525234 on town

      cy lifts in island at 0s and dials 523
            2s  hangs up before the call is committed

      di lifts in island at 0s and dials 5234
            1s  waits 1.5s until hanging up: [2-5]XXX (plan:5) has the rival 52[2-5]XXX (plan:4)
          2.5s  hangs up before the call is committed

      di lifts in island at 2.5s and dials nothing
                left with a dial tone

      5 calls, 1 connected, 3 needless pauses

      Needless pauses
      caller  lifted  dialled  pause          matched            rivals
      ann     0s      5234     3s, gave up    [2-5]XXX (plan:5)  52[2-5]XXX (plan:4)
      bob     0s      5234     4s             [2-5]XXX (plan:5)  52[2-5]XXX (plan:4)
      di      0s      5234     1.5s, gave up  [2-5]XXX (plan:5)  52[2-5]XXX (plan:4)

      """
  })
}

test "every wait names all its rivals, and a repeated one is shown once" with scenarios {
  with_tool(() => {
    expect story(`1+ { try a }; 11X { try b }`, "1s ann presses 1111 every 1s")[..2] == [
      "2s  waits 1s until the next key: 1+ (plan:1) has the rivals 1+ (plan:1), 11X (plan:1)",
      "4s  waits 4s until the timer expires: 1+ (plan:1) has the rival 1+ (plan:1)",
    ]
  })
}

test "the first rule that matches decides the wait, whatever comes after it" with scenarios {
  plan = """
    line a
    line b
    context c \{
      1+ \{ try a }
      11X \{ try b }
      9X \{ try a }
      99 immediate \{ try b }
      99N \{ try b }
    }
    """
  given = """
    0s ann lifts in c; 1s ann presses 1111 every 1s
    0s bob lifts in c; 1s bob presses 99
    0s cy lifts in c; 1s cy presses 991 every 1s
    """
  with_tool(() => {
    expect report_for(plan, given) == """
      ann lifts in c at 0s and dials 1111
            2s  waits 1s until the next key: 1+ (plan:4) has the rivals 1+ (plan:4), 11X (plan:5)
            4s  waits 4s until the timer expires: 1+ (plan:4) has the rival 1+ (plan:4)
            8s  1111 matches 1+ (plan:4)
            8s  committed: sent 1111 on a

      bob lifts in c at 0s and dials 99
            1s  waits 4s until the timer expires: 9X (plan:6) has the rival 99N (plan:8)
            5s  99 matches 9X (plan:6)
            5s  committed: sent 99 on a

      cy lifts in c at 0s and dials 991
            2s  waits 1s until the next key: 9X (plan:6) has the rival 99N (plan:8)
            3s  refused: no pattern fits 991

      3 calls, 2 connected, 2 needless pauses

      Needless pauses
      caller  lifted  dialled  pause  matched      rivals
      ann     0s      1111     4s     1+ (plan:4)  1+ (plan:4)
      bob     0s      99       4s     9X (plan:6)  99N (plan:8)

      """
  })
}

test "no rival is left out of a long list" with scenarios {
  longer = List.filled_by(100, n => "5{n.zero_pad(2)}")
  plan = `line a; context c { 5 { try a }` + longer.map(x => "; {x} \{ try a }").join("") + "}"
  rivals = longer.map(x => "{x} (plan:1)").join(", ")
  with_tool(() => {
    lines = report_for(plan, "0s ann lifts in c; 1s ann presses 5").lines()
    expect lines[1].ends_with("5 (plan:1) has the rivals {rivals}")
    expect lines[lines.size - 1].ends_with("5 (plan:1)  {rivals}")
  })
}

test "a trace shows what each key leaves possible, also after a goto" with scenarios {
  with_tool(() => {
    rules = `01 { try a }; 0[12]X { try b }; 5 { strip 1 prefix 0; goto c }`
    expect story(rules, "1s ann presses 51* every 1s", "--trace") == [
      "1s  key 5 leaves 5 (plan:1)",
      "1s  5 matches 5 (plan:1)",
      "1s  rewritten to 0",
      "1s  goes to c with 0",
      "1s  key 0 leaves 01 (plan:1), 0[12]X (plan:1)",
      "2s  key 1 leaves 01 (plan:1), 0[12]X (plan:1)",
      "2s  waits 1s until the next key: 01 (plan:1) has the rival 0[12]X (plan:1)",
      "3s  key * leaves nothing",
      "3s  refused: no pattern fits 01*",
    ]
  })
}

test "two of the longest timers after the latest key are still exact" with scenarios {
  with_tool(() => {
    rules = `timer 3650000d; 1 { strip 1 prefix 2; goto c }; 11 { try a }; 22 { try a }`
    lines = story(rules, "3650000d ann presses 1")
    expect lines[0].starts_with("315360000000s  waits 315360000000s until the timer expires")
    expect lines.last()
      == "946080000000s  refused: the timer expired with 2 too short for 22 (plan:1)"
  })
}

test "the summary leaves out its tables when nobody suffered" with scenarios {
  with_tool(() => {
    expect run_command("island -", input: "").stdout == "0 calls, 0 connected, 0 needless pauses\n"
    expect run_command(
      "island -",
      input: "0s ann lifts in island; 1s ann presses 523456 every 1s",
    ).stdout.ends_with("\n\n1 call, 1 connected, 0 needless pauses\n")
  })
}
