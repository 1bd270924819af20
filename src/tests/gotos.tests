// Calls that a goto sends on: to a rule that they have met before, or to a context with no rules.
import server/scenarios
import ../main { report_for, story, with_tool }
import ./shared_plans { old_and_new_numbers }

test "an old number reaches a subscriber who has moved" with scenarios {
  moved = `523456 { announce "This subscriber has moved"; strip 6 prefix 4567; goto island }`
  plan = old_and_new_numbers(first: moved)
  given =
    "0s ann lifts in island; 1s ann presses 3456; 10s bo lifts in island; 11s bo presses 523456"
  with_tool(() => {
    expect report_for(plan, given) == """
      ann lifts in island at 0s and dials 3456
            1s  3456 matches [2-5]XXX (plan:5)
            1s  rewritten to 523456
            1s  goes to island with 523456
            1s  523456 matches 523456 (plan:3)
            1s  hears "This subscriber has moved"
            1s  rewritten to 4567
            1s  goes to island with 4567
            1s  4567 matches [2-5]XXX (plan:5)
            1s  rewritten to 524567
            1s  goes to island with 524567
            1s  524567 matches 52[2-5]XXX (plan:4)
            1s  committed: sent 524567 on town

      bo lifts in island at 10s and dials 523456
           11s  523456 matches 523456 (plan:3)
           11s  hears "This subscriber has moved"
           11s  rewritten to 4567
           11s  goes to island with 4567
           11s  4567 matches [2-5]XXX (plan:5)
           11s  rewritten to 524567
           11s  goes to island with 524567
           11s  524567 matches 52[2-5]XXX (plan:4)
           11s  committed: sent 524567 on town

      2 calls, 2 connected, 0 needless pauses

      """
  })
}

test "a fallback may send a longer number through the same rule" with scenarios {
  plan = """
    line cable
    line satellite
    context island \{
      0X+ \{ goto outside }
    }
    context outside \{
      004X \{ try cable; prefix 0; goto island }
      0004X \{ try satellite strip 1 }
    }
    """
  with_tool(() => {
    expect report_for(plan, "0s cable is down; 0s ann lifts in island; 1s ann presses 0047") == """
      ann lifts in island at 0s and dials 0047
            1s  waits 4s until the timer expires: 0X+ (plan:4) has the rival 0X+ (plan:4)
            5s  0047 matches 0X+ (plan:4)
            5s  goes to outside with 0047
            5s  0047 matches 004X (plan:7)
            5s  can't send 0047 on cable, which is down
            5s  rewritten to 00047
            5s  goes to island with 00047
            5s  00047 matches 0X+ (plan:4)
            5s  goes to outside with 00047
            5s  00047 matches 0004X (plan:8)
            5s  committed: sent 0047 on satellite

      1 call, 1 connected, 1 needless pause

      Needless pauses
      caller  lifted  dialled  pause  matched       rivals
      ann     0s      0047     4s     0X+ (plan:4)  0X+ (plan:4)

      """
  })
}

test "two subscribers who are forwarded to each other make a loop" with scenarios {
  rules = """
    523456 \{ strip 6 prefix 4567; goto c }
    524567 \{ strip 6 prefix 3456; goto c }
    [2-5]XXX \{ prefix 52; goto c }
    """
  with_tool(() => {
    expect story(rules, "1s ann presses 3456") == [
      "1s  3456 matches [2-5]XXX (plan:3)",
      "1s  rewritten to 523456",
      "1s  goes to c with 523456",
      "1s  523456 matches 523456 (plan:1)",
      "1s  rewritten to 4567",
      "1s  goes to c with 4567",
      "1s  4567 matches [2-5]XXX (plan:3)",
      "1s  rewritten to 524567",
      "1s  goes to c with 524567",
      "1s  524567 matches 524567 (plan:2)",
      "1s  rewritten to 3456",
      "1s  goes to c with 3456",
      "1s  refused: the plan loops back to [2-5]XXX (plan:3)",
    ]
  })
}

test "nine returns to a rule are followed, and the tenth is refused" with scenarios {
  var rules = `XX { goto moved } }; context moved { 10 { try a }`, moves = List<Text>()
  for n in 0..10 {
    (from, to) = (n.zero_pad(2), (n + 1).zero_pad(2))
    rules += "; {from} \{ strip 2 prefix {to}; goto c }"
    moves += [
      "1s  {from} matches XX (plan:1)",
      "1s  goes to moved with {from}",
      "1s  {from} matches {from} (plan:1)",
      "1s  rewritten to {to}",
      "1s  goes to c with {to}",
    ]
  }

  with_tool(() => {
    expect story(rules, "1s ann presses 01")
      == moves[5..] + [
        "1s  10 matches XX (plan:1)",
        "1s  goes to moved with 10",
        "1s  10 matches 10 (plan:1)",
        "1s  committed: sent 10 on a",
      ]
    expect story(rules, "1s ann presses 00")
      == moves + ["1s  refused: came back to XX (plan:1) 10 times"]
  })
}

test "the keys of a number that keeps growing are shown as too late" with scenarios {
  round = "1s  0 matches 0 (plan:1)\n1s  rewritten to 00\n1s  goes to c with 00\n"
  with_tool(() => {
    expect story(`0 { prefix 0; goto c }`, "1s ann presses 0").join("\n")
      == round.repeat(10)
        + "1s  refused: came back to 0 (plan:1) 10 times\ntoo late to count: 0000000000"
  })
}

test "a rule may strip any number of zeros, one at a time" with scenarios {
  rules = """
    5 \{ strip 1 prefix 0000000000007; goto zeros } }
    context zeros \{ 0 \{ strip 1; goto zeros }; 7 \{ try a }
    """
  round = "1s  0 matches 0 (plan:2)\n1s  rewritten to nothing\n1s  goes to zeros with nothing\n"
  with_tool(() => {
    expect story(rules, "1s ann presses 5")[3..].join("\n")
      == round.repeat(12) + "1s  7 matches 7 (plan:2)\n1s  committed: sent 7 on a"
  })
}

test "rules that are written alike on one line are different rules" with scenarios {
  round = "1s  1 matches 1 (plan:1)\n1s  goes to d with 1\n"
  with_tool(() => {
    expect story(`1 { goto d } }; context d { 1 { goto d }`, "1s ann presses 1").join("\n")
      == round.repeat(2) + "1s  refused: the plan loops back to 1 (plan:1)"
  })
}

test "a key press or the timer lets a call come back afresh" with scenarios {
  with_tool(() => {
    expect story(`0 { strip 1; goto c }; 7 { try a }`, "1s ann presses 0000000000007").last()
      == "1s  committed: sent 7 on a"

    // The first visit leaves the call waiting on 2, and the second comes when the timer expires.
    rules = `1 { strip 1 prefix 2; goto c }; 2 { strip 1 prefix 1; goto c }; 22 { try a }`
    expect story(rules, "1s ann presses 1").last()
      == "5s  refused: the plan loops back to 2 (plan:1)"
  })
}

test "a context with no rules gives a first dial tone, but not a second" with scenarios {
  with_tool(() => {
    rules = `1 { strip 1; goto d }; 2 { prefix 0; goto d } }; context d {`
    expect story(rules, "1s ann presses 1").last() == "1s  refused: d has no rules"
    expect story(rules, "1s ann presses 2")[3..]
      == ["1s  refused: no pattern fits 0", "too late to count: 2"]
    expect story("", "") == ["left with a dial tone"]
    expect story("", "1s ann presses 1") == ["1s  refused: no pattern fits 1"]
  })
}

test "a refusal names the context that has no rules" with scenarios {
  plan = """
    context empty \{ }
    context c \{
      1 \{ strip 1; goto empty }
      2 \{ goto empty }
    }
    """
  given = """
    0s mo lifts in c
    1s mo presses 1
    10s nan lifts in c
    11s nan presses 2
    20s oz lifts in empty
    """
  with_tool(() => {
    expect report_for(plan, given) == """
      mo lifts in c at 0s and dials 1
            1s  1 matches 1 (plan:3)
            1s  rewritten to nothing
            1s  goes to empty with nothing
            1s  refused: empty has no rules

      nan lifts in c at 10s and dials 2
           11s  2 matches 2 (plan:4)
           11s  goes to empty with 2
           11s  refused: no pattern fits 2

      oz lifts in empty at 20s and dials nothing
                left with a dial tone

      3 calls, 0 connected, 0 needless pauses

      """
  })
}
