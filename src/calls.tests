import ./plan_parser

const island = """
  line town; line cable; line radio
  context island \{
    timer 4s
    4* \{ strip 2 prefix ###999; goto island }
    999 immediate \{ try town }
    52XXXX \{ try town }
    [2-5]XXX \{ prefix 52; goto island }
    00X+ \{ try cable strip 2; try radio prefix 0 }
    7 \{ announce "Closed" }
    8 \{ prefix 00; goto island }
    6 immediate \{ prefix 999; goto island }
    1 \{ goto island }
    * \{ prefix *; goto island }
    # \{ strip 1; goto island }
  }
  context hotel \{
    timer 2s
    9 \{ strip 1; goto island }
    9*X \{ try town }
    8 \{ strip 1 prefix 52; goto island }
    8* \{ try town }
    0 \{ strip 1 prefix 0044; goto island }
    0* \{ try town }
    1 immediate \{ try cable; goto island }
  }
  """

// Plays a call that begins at 0s, and gives its ending, its needless pauses and its unsent keys.
fn summary(text: Str, context: Str = "island") -> Text {
  plan = plan_parser.parse(island)
  given = events.parse("0s ann lifts in {context}; {text}", plan)
  var memo = Memo(plan)
  call = play(plan, given.lines, given.sessions[0], edit memo)
  ending = call.ending else return "dial tone"
  var words = match ending.outcome {
    :connected(line, number) => "{keys.spell(number)} on {plan.lines[line]}"
    :no_match(number) => "no match for {keys.spell(number)}"
    :no_rules(_) => "no rules"
    :incomplete(number, _) => "incomplete {keys.spell(number)}"
    :looped(rule) => "loop in {rule.pattern.text}"
    :too_many_returns(rule) => "too often in {rule.pattern.text}"
    :announced => "announced"
    :no_line => "no line"
    :hung_up => "hung up"
  }

  words += " at {ending.at}"
  for wait in call.needless_pauses {
    words += ", {wait.length} for {wait.rivals.map(rival => rival.pattern.text).join(" ")}"
  }

  unsent = call.left_over + call.too_late
  if unsent.is_empty() { words } else { "{words}, without {keys.spell(unsent)}" }
}

test "a number with no rival goes at its last key" {
  expect summary("1s ann presses 523456 every 1s") == "523456 on town at 6s"
  expect summary("1s ann presses 3456 every 1s") == "523456 on town at 4s"
  expect summary("1s ann presses 9991 every 1s") == "999 on town at 3s, without 1"
}

test "a number with a rival waits for the timer, counted from its last key" {
  expect summary("1s ann presses 5234 every 1s") == "525234 on town at 8s, 4s for 52XXXX"
}

test "a key has to come before the timer expires" {
  expect summary("1s ann presses 5234; 4.999s ann presses 56") == "523456 on town at 4.999s"
  expect summary("1s ann presses 5234; 5s ann presses 56") == "525234 on town at 5s, without 56"
}

test "hanging up abandons a call that hasn't gone" {
  expect summary("1s ann presses 5234; 4s ann hangs up") == "hung up at 4s, 3s for 52XXXX"
  expect summary("1s ann presses 5234; 1s ann hangs up") == "hung up at 1s"
  expect summary("1s ann presses 523; 4s ann hangs up") == "hung up at 4s"
  expect summary("1s ann presses 5234; 5s ann hangs up") == "525234 on town at 5s, 4s for 52XXXX"
}

test "a call that reaches no line says why" {
  expect summary("") == "dial tone"
  expect summary("1s ann presses 523") == "incomplete 523 at 5s"
  expect summary("1s ann presses 5234*1") == "no match for 5234* at 1s, without 1"
  expect summary("1s ann presses 7") == "announced at 1s"
  expect summary("0s cable is down; 0s radio is busy; 1s ann presses 001")
    == "no line at 5s, 4s for 00X+"
}

test "lines are tried as they are when the call is committed" {
  expect summary("1s ann presses 0007; 5s cable is down") == "00007 on radio at 5s, 4s for 00X+"
  expect summary("0s cable is down; 1s ann presses 0007; 3s cable is up")
    == "07 on cable at 5s, 4s for 00X+"
}

test "after a goto the caller dials on, under the new context's timer" {
  expect summary("1s ann presses 9; 1m ann presses 3456", "hotel")
    == "523456 on town at 60s, 2s for 9*X"
  expect summary("1s ann presses 8; 6.5s ann presses 3456", "hotel")
    == "523456 on town at 6.5s, 2s for 8*"
  expect summary("1s ann presses 8", "hotel") == "incomplete 52 at 7s, 2s for 8*"
}

test "a rewritten number may wait, but not if the timer has just expired" {
  expect summary("1s ann presses 8") == "8 on cable at 5s, 4s for 00X+"
  expect summary("1s ann presses 0", "hotel") == "44 on cable at 3s, 2s for 0*"
}

test "a rewritten number is taken a key at a time" {
  expect summary("1s ann presses 6") == "999 on town at 1s, without 6"
}

test "a plan that goes round in a circle is stopped" {
  expect summary("1s ann presses 1") == "loop in 1 at 1s"
  expect summary("0s cable is down; 1s ann presses 1", "hotel") == "loop in 1 at 1s"
}

test "a plan that makes the number longer each time is stopped" {
  expect summary("1s ann presses *") == "too often in * at 1s, without **********"
}

test "a rule that's met again with a shorter number isn't a loop" {
  expect summary("1s ann presses 4*") == "999 on town at 1s"
}
