// Runs the steps of a rule: its rewrites, its announcements and its attempts on lines.
import ./availability { Availability, Status }
import ./keys { Key, Number, hashes }
import ./plans { LineId, Rewrite, Rule, Step }

// What happened on the way to a line.
pub type Action = rewrote(Number) | announced(Text) | failed(LineId, Status, offered: Number)

// `number` is what was sent on `line`. If no line took the call, it's what a goto carries on with.
pub data Route { actions: List<Action>, line: LineId?, number: Number }

spec fn rewritten(number: [Key], rewrite: Rewrite) -> [Key] {
  rewrite.prefix + number[min(rewrite.strip, number.size)..]
}

// The number after these steps. An attempt leaves no mark on it.
spec fn number_after(steps: [Step], dialled: [Key]) -> [Key] {
  last = steps.last() else return dialled
  before = number_after(steps[..steps.size - 1], dialled)
  if last is :rewrite(rewrite) { rewritten(before, rewrite) } else { before }
}

spec fn connects(step: Step, lines: Availability, now: Duration) -> Bool {
  step is :attempt(line, _) and lines.given_status(line, now) is :up
}

// Whether the action tells truly of a step that began with `number`.
spec fn tells_of(
  action: Action,
  step: Step,
  number: [Key],
  lines: Availability,
  now: Duration,
) -> Bool {
  match step {
    :rewrite(rewrite) => action is :rewrote(after) and after == rewritten(number, rewrite)
    :announce(text) => action == :announced(text)
    :attempt(line, rewrite) => action is :failed(tried, status, offered)
      and tried == line
      and status == lines.given_status(line, now)
      and offered == rewritten(number, rewrite)
  }
}

pub spec fn strips(step: Step) -> Bool { step.stripped() > 0 }

pub spec fn ends_with(number: [Key], tail: [Key]) -> Bool {
  number.size >= tail.size and number[number.size - tail.size..] == tail
}

// Where the first attempt is whose line is up, or else the number of steps.
spec fn steps_passed(steps: [Step], lines: Availability, now: Duration) -> Int {
  steps.find_where(step => connects(step, lines, now)) else steps.size
}

// The first line that's up takes the call.
pub spec fn line_taken(steps: [Step], lines: Availability, now: Duration) -> LineId? {
  if steps.get(steps_passed(steps, lines, now)) is some(:attempt(line, _)) { line } else { none }
}

// Of all the attempts, only the rewrite of the one that takes the call counts.
pub spec fn number_out(steps: [Step], dialled: [Key], lines: Availability, now: Duration) -> [Key] {
  at = steps_passed(steps, lines, now)
  number = number_after(steps[..at], dialled)
  if steps.get(at) is some(:attempt(_, rewrite)) { rewritten(number, rewrite) } else { number }
}

// Each step before that one has its action, such as the number that a failed line was offered.
pub spec fn are_actions(
  actions: [Action],
  steps: [Step],
  dialled: [Key],
  lines: Availability,
  now: Duration,
) -> Bool {
  actions.size == steps_passed(steps, lines, now) and every at, action in actions {
    tells_of(action, steps[at], number_after(steps[..at], dialled), lines, now)
  }
}

pub fn route(rule: Rule, dialled: [Key], lines: Availability, now: Duration) -> Route {
  proved require rule.pattern.matches(dialled)
  spec steps = rule.steps
  claim result.line == line_taken(steps, lines, now)
  claim result.number == number_out(steps, dialled, lines, now)
  claim are_actions(result.actions, steps, dialled, lines, now)

  // No call is sent into a dead line, no line is passed over that's up, and no key is lost unless
  // the rule strips some.
  claim if result.line is some(line) { lines.given_status(line, now) is :up }
  claim every action in result.actions {
    if action is :failed(line, _, _) { lines.given_status(line, now) is not :up }
  }

  claim if not steps.any(step => strips(step)) { ends_with(result.number, dialled) }

  var number: Number = copy dialled, actions = List<Action>()
  for at, step in rule.steps {
    invariant number.size == plans.size_after(steps[..at], dialled.size)
    invariant number == number_after(steps[..at], dialled)
    invariant actions.size == at

    match step {
      :rewrite(rewrite) => {
        number = apply(rewrite, number)
        actions.push(:rewrote(number))
      }
      :announce(text) => actions.push(:announced(text))
      :attempt(line, rewrite) => {
        offered = apply(rewrite, number)
        status = lines.status(line, now)
        if status is :up { return Route { actions, line, number: offered } }
        actions.push(:failed(line, status, offered))
      }
    }
  }

  Route { actions, line: none, number }
}

fn apply(rewrite: Rewrite, number: [Key]) -> Number {
  proved require rewrite.strip <= number.size
  claim result == rewritten(number, rewrite)

  rewrite.prefix + number[rewrite.strip..]
}

pub proof fn keeps_keys(steps: [Step], dialled: [Key], lines: Availability, now: Duration) {
  require not steps.any(step => strips(step))
  claim ends_with(number_out(steps, dialled, lines, now), dialled)
}

pub spec fn adds_hash(step: Step) -> Bool {
  step is :rewrite(rewrite) | :attempt(_, rewrite) and hashes(rewrite.prefix) > 0
}

pub proof fn adds_no_hash(steps: [Step], dialled: [Key], lines: Availability, now: Duration) {
  require not steps.any(step => adds_hash(step))
  claim hashes(number_out(steps, dialled, lines, now)) <= hashes(dialled)

  rewrites_add_no_hash(steps[..steps_passed(steps, lines, now)], dialled)
}

proof fn rewrites_add_no_hash(steps: [Step], dialled: [Key]) {
  require not steps.any(step => adds_hash(step))
  claim hashes(number_after(steps, dialled)) <= hashes(dialled)

  if not steps.is_empty() { rewrites_add_no_hash(steps[..steps.size - 1], dialled) }
}
