import ./plan_parser

// Surveys the pattern in the context c, which has these rules.
fn rows_for(rules: Str, pattern: Str) -> List<Row> {
  plan = plan_parser.parse("line a; line b; context c \{ {rules} }")
  given = events.parse("0s survey {pattern} in c", plan)
  run(plan, given.lines, given.surveys[0])
}

fn Span.text(self) -> Text { "{keys.spell(@first)}-{keys.spell(@last)}" }

// Gives just the first and the last number of each row.
fn spans(rules: Str, pattern: Str) -> Text {
  rows_for(rules, pattern).map(row => row.numbers.text()).join(" ")
}

test "numbers that fare alike share a row, with their leading zeros" {
  [row] = rows_for(`0XX { try a prefix 0 }`, "0[13]X") else panic("there's one row")
  expect (row.numbers.text(), row.count, row.sent.text()) == ("010-039", 20, "0010-0039")
}

test "a row ends where the number sent goes back, but not where it stays the same" {
  expect spans(`X[0*#] { try a strip 1 }`, "[12][0*#]") == "10-1# 20-2#"
  expect spans(`X[0*#] { try a strip 1 }`, "[12]#") == "1#-2#"

  // 21 sends less than 15, though more than the first of the row.
  expect spans(`[12]X { try a strip 1 }`, "[12][15]") == "11-15 21-25"
}

test "a row ends where any of the matched rules differs" {
  expect spans(`[12] { try a }; [3-5] { try a }`, "[1-5]") == "1-2 3-5"
  rules = `X { strip 1 prefix 0; goto d }; [*#] { goto d } }; context d { 0 { try a }`
  expect spans(rules, "[89*#]") == "8-9 *-#"
}

test "a row ends where only the rivals differ" {
  expect spans(`X { try a }; [1-3]0 { try b }; [34]00 { try b }`, "X") == "0-0 1-2 3-3 4-4 5-9"
}

test "refusals share a row whatever keys they left" {
  expect spans(`11 { try a }`, "[01][02]") == "00-12"
}

test "a pause counts after a goto, and even if the call then fails" {
  rules = `timer 2s; 1 { prefix 0; goto c }; 01 { strip 2; goto c }; 011 { try a }`
  finding = rows_for(rules, "1")[0].finding
  expect finding.result == :dial_tone
  expect finding.matched.map(rule => rule.pattern.text) == ["1", "01"]
  pause = try finding.pause
  expect pause.length == 2s and pause.rivals.map(rule => rule.pattern.text) == ["011"]
}
