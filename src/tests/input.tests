// How the two files are read: their layout, their names, and the order of a caller's moves.
import random { Rng }
import server/scenarios { CommandResult, run_command, write_file }
import ../main { report_for, story, with_tool }
import ./shared_plans { morning_events, morning_report, old_and_new_numbers }
import ./worlds { crowded_world }

// Writes a file as another author might, with other blanks and line breaks, and with comments.
fn restyled(text: Str, edit rng: Rng) -> Text {
  blanks = [" ", "\t", "  \t"]
  comments = ["", "// A note", ` // 1s ann hangs up; X { try a } } "`]
  line_breaks = ["\n", "\r\n", "\r"]
  var written = ""
  for line in text.lines() {
    written += line.replace(" ", blanks[rng.below(blanks.size)])
    written += comments[rng.below(comments.size)]
    written += line_breaks[rng.below(line_breaks.size)]
  }

  written
}

test "blanks, comments and the kind of line break make no difference" (seed: u64) with scenarios {
  world = crowded_world(seed)
  with_tool(() => {
    write_file("plan", world.plan_text())
    plain = run_command("plan -", input: world.events_text())
    var rng = random.new(seed)
    write_file("plan", restyled(world.plan_text(), edit rng))
    expect run_command("plan -", input: restyled(world.events_text(), edit rng)) == plain
  })
}

test "a comment ends at a line break that's only a CR" with scenarios {
  with_tool(() => {
    expect run_command("island -", input: morning_events.replace("\n", "\r"))
      == CommandResult { stdout: morning_report }
    expect story("// Emergencies\r999 immediate \{ try b }\nXXXX \{ try a }", "1s ann presses 999")
      == ["1s  999 matches 999 (plan:2)", "1s  committed: sent 999 on b"]
  })
}

test "line breaks may be mixed, and lines and lifts may be written last" with scenarios {
  plan = "// Lines may come last.\r\n"
    + "context c \{ // The only one.\r\n"
    + "  timer 1500ms\r"
    + "  0Z \{ announce \"a; b // c\"; try a }\r\n"
    + "  0ZX \{ try a }\r\n"
    + "}\r\n"
    + "line a\r\n"
  given = "1m2.5s ann presses 01 every 300ms // Before its lift.\r\n"
    + "1m4.3s a is busy\r"
    + "1m ann lifts in c\r\n"
  with_tool(() => {
    expect report_for(plan, given) == """
      ann lifts in c at 60s and dials 01
         62.8s  waits 1.5s until the timer expires: 0Z (plan:4) has the rival 0ZX (plan:5)
         64.3s  01 matches 0Z (plan:4)
         64.3s  hears "a; b // c"
         64.3s  can't send 01 on a, which is busy
         64.3s  committed, but no line could take it

      1 call, 0 connected, 1 needless pause

      Needless pauses
      caller  lifted  dialled  pause  matched      rivals
      ann     60s     01       1.5s   0Z (plan:4)  0ZX (plan:5)

      """
  })
}

test "names that look alike are different lines, contexts and callers" with scenarios {
  plan = """
    line town2; line Town; line town
    context hotel2 \{ 1 \{ try town2 } }
    context Hotel \{ 1 \{ try Town } }
    context hotel \{ 1 \{ try town } }
    """
  given = """
    0s town2 is down; 0s Town is busy
    0s subscriber-12 lifts in hotel2; 0s Subscriber-1 lifts in Hotel; 0s subscriber-1 lifts in hotel
    1s subscriber-12 presses 1; 2s Subscriber-1 presses 1; 3s subscriber-1 presses 1
    """
  with_tool(() => {
    expect report_for(plan, given) == """
      subscriber-12 lifts in hotel2 at 0s and dials 1
            1s  1 matches 1 (plan:2)
            1s  can't send 1 on town2, which is down
            1s  committed, but no line could take it

      Subscriber-1 lifts in Hotel at 0s and dials 1
            2s  1 matches 1 (plan:3)
            2s  can't send 1 on Town, which is busy
            2s  committed, but no line could take it

      subscriber-1 lifts in hotel at 0s and dials 1
            3s  1 matches 1 (plan:4)
            3s  committed: sent 1 on town

      3 calls, 1 connected, 0 needless pauses

      """
  })
}

test "it's a mistake to lift or press while a caller is still pressing keys" with scenarios {
  with_tool(() => {
    expect run_command(
      "island -",
      input: "0s ann lifts in island\n1s ann presses 523456 every 1s\n2.5s ann lifts in island",
    )
      == CommandResult {
        exit_code: 1,
        stderr: "one-digit: -:3: ann is still pressing keys at 2.5s\n",
      }

    pasted = "\n1s ann presses 5234 every 0.5s"
    expect run_command("island -", input: "0s ann lifts in island{pasted}{pasted}")
      == CommandResult {
        exit_code: 1,
        stderr: "one-digit: -:3: ann is still pressing keys at 1s\n",
      }
  })
}

test "a key after a hang-up is reported as that, even if it also interrupts a presses"
    with scenarios {
  given = """
    0s ann lifts in island
    1s ann presses 5234 every 1s
    1.2s ann hangs up
    1.5s ann presses 6
    """
  with_tool(() => {
    write_file("plan", old_and_new_numbers(old_steps: "try town prefix 52"))
    expect run_command("plan -", input: given)
      == CommandResult { exit_code: 1, stderr: "one-digit: -:4: ann's receiver is down at 1.5s\n" }
  })
}

test "a caller may go on at the instant of their last key, and others at any time" with scenarios {
  plan = old_and_new_numbers(last: `00ZXXXXX+ { try town strip 2 }`)
  given = """
    0s ann lifts in island; 0s bob lifts in island
    1s ann presses 34 every 1s
    1.5s bob presses 3457 every 0.5s
    2s ann presses 56 every 1s
    3s ann lifts in island
    """
  with_tool(() => {
    expect report_for(plan, given) == """
      ann lifts in island at 0s and dials 3456
            3s  3456 matches [2-5]XXX (plan:5)
            3s  rewritten to 523456
            3s  goes to island with 523456
            3s  523456 matches 52[2-5]XXX (plan:4)
            3s  committed: sent 523456 on town

      bob lifts in island at 0s and dials 3457
            3s  3457 matches [2-5]XXX (plan:5)
            3s  rewritten to 523457
            3s  goes to island with 523457
            3s  523457 matches 52[2-5]XXX (plan:4)
            3s  committed: sent 523457 on town

      ann lifts in island at 3s and dials nothing
                left with a dial tone

      3 calls, 2 connected, 0 needless pauses

      """
  })
}
