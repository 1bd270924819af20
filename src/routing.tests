import ./availability { Change }
import ./plan_parser

// Runs the steps on 00440, with some of the lines a, b and c down, and describes what happened.
fn run(steps: Str, down: [Str] = []) -> Text {
  plan = plan_parser.parse("line a; line b; line c; context x \{ 00XXX \{ {steps} } }")
  changes = down.map(name => {
    Change { at: 0s, line: plan.find_line(name) else panic("no such line"), status: :down }
  })

  dialled = keys.read_number("00440") else panic("that's a number")
  found = route(plan.contexts[0].rules[0], dialled, Availability(changes), 1s)
  actions = found.actions.map(action => match action {
    :rewrote(number) => "now {keys.spell(number)}, "
    :announced(text) => "{text}, "
    :failed(line, _, offered) => "not {plan.lines[line]} {keys.spell(offered)}, "
  })

  "{actions.join("")}{found.line.map(line => plan.lines[line]) else "none"} {keys.spell(found.number)}"
}

test "each fallback starts from the number before the failed attempt's rewriting" {
  steps = "try a strip 2 prefix 011; try b prefix 09; try c"
  expect run(steps) == "a 011440"
  expect run(steps, down: ["a"]) == "not a 011440, b 0900440"
  expect run(steps, down: ["a", "b"]) == "not a 011440, not b 0900440, c 00440"
  expect run(steps, down: ["a", "b", "c"]) == "not a 011440, not b 0900440, not c 00440, none 00440"
}

test "a rewrite that's a step of its own lasts for the later steps" {
  expect run("strip 1; try a strip 4; prefix 00; try b", down: ["a"])
    == "now 0440, not a , now 000440, b 000440"
}

test "nothing after the attempt that connects is run" {
  steps = `announce "One"; try a; announce "Two"; try b`
  expect run(steps) == "One, a 00440"
  expect run(steps, down: ["a"]) == "One, not a 00440, Two, b 00440"
}
