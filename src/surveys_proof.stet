// The terms in which the claims about a survey's rows are stated. None of this runs.
part of surveys

// One of a survey's numbers, and the record of its call.
data Trial { number: Number, call: Call }

spec fn Trial.sent(self) -> [Key] {
  if @call.ending?.outcome is some(:connected(_, number)) { number } else { [] }
}

spec fn trials_in(rows: [Row]) -> [Trial] { rows.flat_map(row => row.trials) }

spec fn has_number(trials: [Trial], number: [Key]) -> Bool {
  any trial in trials { trial.number == number }
}

spec fn is_rising(trials: [Trial]) -> Bool {
  every later in 0..trials.size {
    every earlier in 0..later { precedes(trials[earlier].number, trials[later].number) }
  }
}

// Whether the number has been tried by the time that `next` is due.
spec fn is_done(pattern: Pattern, number: [Key], next: Number?) -> Bool {
  pattern.matches(number) and if next is some(due) { precedes(number, due) }
}

spec fn has_reached(pattern: Pattern, done: [Trial], next: Number?) -> Bool {
  is_rising(done)
    and (if next is some(due) { pattern.matches(due) })
    and every number: [Key] { has_number(done, number) == is_done(pattern, number, next) }
}

proof fn one_more_number(pattern: Pattern, done: [Trial], trial: Trial, next: Number?) {
  require has_reached(pattern, done, trial.number)
  require if next is some(due) { pattern.matches(due) and precedes(trial.number, due) }
  require every other: [Key] {
    if pattern.matches(other) and precedes(trial.number, other) {
      not is_done(pattern, other, next)
    }
  }

  claim has_reached(pattern, done + [trial], next)

  prove every earlier in done { has_number(done, earlier.number) }
  prove every number: [Key] {
    has_number(done + [trial], number) == is_done(pattern, number, next)
  } by {
    keys.order_is_total(number, trial.number)
    if next is some(due) { keys.order_is_transitive(number, trial.number, due) }
    prove has_number(done + [trial], number) == (has_number(done, number) or number == trial.number)
  }
}

// A caller lifts in the survey's context at its time, presses all the keys, and never hangs up.
spec fn dialling(plan: Plan, lines: Availability, survey: Survey, number: [Key]) -> Audit {
  presses = number.map(key => Press { at: survey.at, key })
  Audit { plan, lines, presses, hung_up_at: none, now: survey.at, context: survey.context }
}

// A new row begins only where the finding changes, or the number sent goes back.
spec fn has_no_needless_break(rows: [Row]) -> Bool {
  every at in 1..rows.size {
    rows[at].finding != rows[at - 1].finding
      or precedes(rows[at].sent.first, rows[at - 1].sent.last)
  }
}

spec fn Finding.tells_of(self, call: Call) -> Bool {
  @result.tells_of(call)
    and @matched == call.log.filter_map(entry => if entry.event is :matched(rule, _) {
      some(rule)
    } else {
      none
    })
    and match @pause {
      some(pause) => call.needless_pauses.first() is some(wait)
        and wait.length == pause.length
        and wait.rivals == pause.rivals
      none => call.needless_pauses.is_empty()
    }
}

spec fn Result.tells_of(self, call: Call) -> Bool {
  outcome = call.ending?.outcome else return self is :dial_tone
  match self {
    :connected(line, unused_keys) => outcome is :connected(taken, _)
      and taken == line
      and unused_keys == (call.left_over + call.too_late).size
    :announced => outcome is :announced
    :no_line => outcome is :no_line
    :dial_tone => false
    :no_match => outcome is :no_match(_)
    :incomplete => outcome is :incomplete(_, _)
    :no_rules => outcome is :no_rules(_)
    :looped => outcome is :looped(_)
    :too_many_returns => outcome is :too_many_returns(_)
  }
}
