// What a call's story and the summary say of waits, rivals and endings.
import server/scenarios { run_command }
import ../main { report_for, story, with_tool }

test "each way for a call to end" with scenarios {
  with_tool(() => {
    expect story(`1 { try a }`, "") == ["left with a dial tone"]
    expect story(`1 { try a }`, "1s ann presses 02")
      == ["1s  refused: no pattern fits 0", "too late to count: 2"]
    expect story(`01 { try a }; 0XX { try a }`, "1s ann presses 0")
      == ["5s  refused: the timer expired with 0 too short for 01 (plan:1), 0XX (plan:1)"]
    expect story(`1 { announce "Closed" }`, "1s ann presses 1")[1..]
      == [`1s  hears "Closed"`, "1s  committed: an announcement only"]
    expect story(`1 { try a }`, "0s a is busy; 1s ann presses 1")[1..]
      == ["1s  can't send 1 on a, which is busy", "1s  committed, but no line could take it"]
    expect story(`1 { goto c }`, "1s ann presses 1").last()
      == "1s  refused: the plan loops back to 1 (plan:1)"
  })
}

test "every wait names all its rivals, and a repeated one is shown once" with scenarios {
  with_tool(() => {
    expect story(`1+ { try a }; 11X { try b }`, "1s ann presses 1111 every 1s")[..2] == [
      "2s  waits 1s until the next key: 1+ (plan:1) has the rivals 1+ (plan:1), 11X (plan:1)",
      "4s  waits 4s until the timer expires: 1+ (plan:1) has the rival 1+ (plan:1)",
    ]
  })
}

test "no rival is left out of a long list" with scenarios {
  longer = List.filled_by(100, n => "5{n.zero_pad(2)}")
  plan = `line a; context c { 5 { try a }` + longer.map(x => "; {x} \{ try a }").join("") + "}"
  rivals = longer.map(x => "{x} (plan:1)").join(", ")
  with_tool(() => {
    lines = report_for(plan, "0s ann lifts in c; 1s ann presses 5").lines()
    expect lines[1].ends_with("5 (plan:1) has the rivals {rivals}")
    expect lines[lines.size - 1].ends_with("5 (plan:1)  {rivals}")
  })
}

test "a trace shows what each key leaves possible, also after a goto" with scenarios {
  with_tool(() => {
    rules = `01 { try a }; 0[12]X { try b }; 5 { strip 1 prefix 0; goto c }`
    expect story(rules, "1s ann presses 51* every 1s", "--trace") == [
      "1s  key 5 leaves 5 (plan:1)",
      "1s  5 matches 5 (plan:1)",
      "1s  rewritten to 0",
      "1s  goes to c with 0",
      "1s  key 0 leaves 01 (plan:1), 0[12]X (plan:1)",
      "2s  key 1 leaves 01 (plan:1), 0[12]X (plan:1)",
      "2s  waits 1s until the next key: 01 (plan:1) has the rival 0[12]X (plan:1)",
      "3s  key * leaves nothing",
      "3s  refused: no pattern fits 01*",
    ]
  })
}

test "two of the longest timers after the latest key are still exact" with scenarios {
  with_tool(() => {
    rules = `timer 3650000d; 1 { strip 1 prefix 2; goto c }; 11 { try a }; 22 { try a }`
    lines = story(rules, "3650000d ann presses 1")
    expect lines[0].starts_with("315360000000s  waits 315360000000s until the timer expires")
    expect lines.last()
      == "946080000000s  refused: the timer expired with 2 too short for 22 (plan:1)"
  })
}

test "the summary leaves out its tables when nobody suffered" with scenarios {
  with_tool(() => {
    expect run_command("island -", input: "").stdout == "0 calls, 0 connected, 0 needless pauses\n"
    expect run_command(
      "island -",
      input: "0s ann lifts in island; 1s ann presses 523456 every 1s",
    ).stdout.ends_with("\n\n1 call, 1 connected, 0 needless pauses\n")
  })
}
