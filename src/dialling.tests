import ./plan_parser

// Dials a number against rules such as "12" and "12 immediate", and describes the verdict.
fn dial(rules: [Str], number: Str, is_wait_over: Bool = false) -> Text {
  bodies = rules.map(rule => "{rule} \{ try a }").join("\n")
  plan = plan_parser.parse("line a; context c \{ {bodies} }")
  var dialling = Dialling(plan.rules_in(plan.find_context("c") else panic("c is declared")))
  for key in keys.read_number(number) else panic("not a number") { dialling.press(key) }
  match dialling.verdict(is_wait_over) {
    :commit(rule) => "commit {rules[rule.line_number - 1]}"
    :pause(rule, rivals) => {
      names = rivals.map(rival => rules[rival.line_number - 1]).join(" ")
      "pause {rules[rule.line_number - 1]} for {names}"
    }
    :incomplete => "incomplete"
    :no_match => "no match"
  }
}

test "a whole number waits only while a longer one could match" {
  rules = ["NXXX", "52XXXX", "5[0-2]XXX"]
  expect dial(rules, "3456") == "commit NXXX"
  expect dial(rules, "5234") == "pause NXXX for 52XXXX 5[0-2]XXX"
  expect dial(rules, "5134") == "pause NXXX for 5[0-2]XXX"
  expect dial(rules, "523456") == "commit 52XXXX"
}

test "the timer or an immediate rule ends the wait" {
  expect dial(["99", "99X"], "99", is_wait_over: true) == "commit 99"
  expect dial(["99X", "99 immediate"], "99") == "commit 99 immediate"
}

test "the first rule that matches wins, and only its immediate counts" {
  expect dial(["XX", "99"], "99") == "commit XX"
  expect dial(["XX", "99 immediate", "99X"], "99") == "pause XX for 99X"
  expect dial(["9", "99 immediate"], "9") == "pause 9 for 99 immediate"
}

test "an open-ended pattern is its own rival" {
  expect dial(["00X+"], each("001", "0012345")) == "pause 00X+ for 00X+"
  expect dial(["00X+", "00X+ immediate"], "001#") == "no match"
}

test "a number that isn't whole is never committed" {
  expect dial(["123"], each("", "12"), each(false, true)) == "incomplete"
  expect dial(["1", "123"], each("13", "01"), each(false, true)) == "no match"
  expect dial([], "") == "no match"
}
