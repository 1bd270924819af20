import ./keys

const nested = """
  context island \{
    context hotel \{
      timer 2s
      context suite \{ 3 \{ goto mainland } }
      2 \{ try desk }
    }
    1 \{ try desk }
    timer 5s
  }
  context mainland \{ 4 \{ try desk }; 5 \{ try desk } }
  line desk
  """

// Returns the patterns that a context can reach, and its timer.
fn reach(name: Str) -> Text {
  plan = parse(nested)
  context = plan.find_context(name) else panic("no such context")
  patterns = plan.rules_in(context).map(rule => rule.pattern.text)
  "{patterns.join(" ")} in {plan.timer_in(context)}"
}

fn mistake(text: Str) -> Text {
  _ = parse(text) catch e { return "{e.line_number}: {e.message}" }
  "no mistake"
}

fn mistake_in_rule(steps: Str) -> Text { mistake("line a\ncontext c \{\n12X+ \{\n{steps}\n}}") }

test "a context has its own rules, then those around it, and the nearest timer" {
  expect reach("suite") == "3 2 1 in 2s"
  expect reach("hotel") == "2 1 in 2s"
  expect reach("island") == "1 in 5s"
  expect reach("mainland") == "4 5 in 4s"
}

test "a rule keeps its steps in order" {
  plan =
    parse(`line a; context c { 0X immediate { strip 1; try a prefix 00; announce "Hi"; goto c } }`)
  rule = plan.contexts[0].rules[0]
  expect rule.is_immediate and rule.goto == plan.find_context("c")
  expect rule.steps == [
    :rewrite(Rewrite { strip: 1 }),
    :attempt(try plan.find_line("a"), Rewrite { prefix: try keys.read_number("00") }),
    :announce("Hi"),
  ]
}

test "a rule can't strip more keys than its shortest number has" {
  expect mistake_in_rule("try a strip 3; try a strip 3") == "no mistake"
  expect mistake_in_rule("strip 1 prefix 00; try a strip 4") == "no mistake"
  expect mistake_in_rule("try a strip 4") == "4: can't strip 4 from a number that may have only 3"
  expect mistake_in_rule("strip 2\nstrip 2")
    == "5: can't strip 2 from a number that may have only 1"
  expect mistake_in_rule("try a prefix 00; try a strip 4").starts_with("4: can't strip 4")
}

test "a mistake in a step is reported with its line" {
  expect mistake_in_rule("try b") == "4: the plan has no line b"
  expect mistake_in_rule("goto d") == "4: the plan has no context d"
  expect mistake_in_rule("goto c\ntry a") == "5: expected }, since a goto ends its rule"
  expect mistake_in_rule(each("", "strip 1")) == "3: this rule needs a try, an announce or a goto"
  expect mistake_in_rule("strip -1") == "4: expected a count, but found -1"
  expect mistake_in_rule("prefix 0X") == "4: expected keys (0-9, * and #), but found 0X"
  expect mistake_in_rule(each("strip", "prefix 0 strip 1", "try a 0"))
    == "4: expected strip N, prefix KEYS or both, in that order"
  expect mistake_in_rule(each("announce hello", "timer 1s", `3 {`))
    .starts_with("4: expected strip N")
}

test "a mistake in the layout is reported with its line" {
  expect mistake("line a\nline a") == "2: line a is declared twice"
  expect mistake("context c \{\ncontext c \{}}") == "2: context c is declared twice"
  expect mistake(each("}", `1 {`, "timer 1s")) == `1: expected line NAME or context NAME {`
  expect mistake("context c \{\nline a\n}").starts_with("2: expected PATTERN")
  expect mistake("context c \{\n") == `1: this { has no }`
  expect mistake("context c \{\n1 \{ goto c") == `2: this { has no }`
  expect mistake(`context c { 1+2 { goto c } }`) == "1: 1+2: + can only end a pattern"
  expect mistake(`context c { timer 1s; timer 2s }`) == "1: c already has a timer"
  expect mistake(`context c { timer 0s }`) == "1: a timer of 0s leaves no time for a second key"
}
