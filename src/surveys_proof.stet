// The terms of the claims about a survey's rows, and the harms that they rule out. None of this
// runs.
part of surveys

// One of a survey's numbers, and the record of its call.
data Trial { number: Number, call: Call }

spec fn Trial.sent(self) -> [Key] {
  if @call.ending?.outcome is some(:connected(_, number)) { number } else { [] }
}

spec fn trials_in(rows: [Row]) -> [Trial] { rows.flat_map(row => row.trials) }

spec fn has_number(trials: [Trial], number: [Key]) -> Bool {
  any trial in trials { trial.number == number }
}

spec fn is_rising(trials: [Trial]) -> Bool {
  every later in 0..trials.size {
    every earlier in 0..later { precedes(trials[earlier].number, trials[later].number) }
  }
}

// Whether the number has been tried by the time that `next` is due.
spec fn is_done(pattern: Pattern, number: [Key], next: Number?) -> Bool {
  pattern.matches(number) and if next is some(due) { precedes(number, due) }
}

spec fn has_reached(pattern: Pattern, done: [Trial], next: Number?) -> Bool {
  is_rising(done)
    and (if next is some(due) { pattern.matches(due) })
    and every number: [Key] { has_number(done, number) == is_done(pattern, number, next) }
}

proof fn one_more_number(pattern: Pattern, done: [Trial], trial: Trial, next: Number?) {
  require has_reached(pattern, done, trial.number)
  require if next is some(due) { pattern.matches(due) and precedes(trial.number, due) }
  require every other: [Key] {
    if pattern.matches(other) and precedes(trial.number, other) {
      not is_done(pattern, other, next)
    }
  }

  claim has_reached(pattern, done + [trial], next)
}

// Where the audit of a number's call starts. The caller lifts in the survey's context at its time,
// presses all the keys, and never hangs up.
spec fn trial_start(plan: Plan, lines: Availability, survey: Survey, number: [Key]) -> Audit {
  presses = number.map(key => Press { at: survey.at, key })
  Audit { plan, lines, presses, hung_up_at: none, now: survey.at, context: survey.context }
}

// A new row begins only where the finding changes, or the number sent goes back.
spec fn has_no_needless_break(rows: [Row]) -> Bool {
  every at in 1..rows.size {
    rows[at].finding != rows[at - 1].finding
      or precedes(rows[at].sent.first, rows[at - 1].sent.last)
  }
}

spec fn Finding.tells_of(self, call: Call) -> Bool {
  @result.tells_of(call)
    and @matched == call.log.filter_map(entry => if entry.event is :matched(rule, _) {
      some(rule)
    } else {
      none
    })
    and match @pause {
      some(pause) => call.needless_pauses.first() is some(wait)
        and wait.length == pause.length
        and wait.rivals == pause.rivals
      none => call.needless_pauses.is_empty()
    }
}

spec fn Result.tells_of(self, call: Call) -> Bool {
  outcome = call.ending?.outcome else return self is :dial_tone
  match self {
    :connected(line, unused_keys) => outcome is :connected(taken, _)
      and taken == line
      and unused_keys == (call.left_over + call.too_late).size
    :announced => outcome is :announced
    :no_line => outcome is :no_line
    :dial_tone => false
    :no_match => outcome is :no_match(_)
    :incomplete => outcome is :incomplete(_, _)
    :no_rules => outcome is :no_rules(_)
    :looped => outcome is :looped(_)
    :too_many_returns => outcome is :too_many_returns(_)
  }
}

// A row has room for one pause, and for keys that were left over or too late. No call of a survey
// has more than that to tell, unless it's a # that the caller had finished with.
pub proof fn a_row_hides_nothing(
  plan: Plan,
  lines: Availability,
  survey: Survey,
  number: Number,
  call: Call,
) {
  spec start = trial_start(plan, lines, survey, number)

  require start.passes(call)

  claim call.needless_pauses.size <= 1
  claim call.ending?.outcome is not some(:hung_up)
  claim if call.ending?.outcome is some(:connected(_, _)) {
    every key in call.afterwards { key is :hash }
  }

  claim call.too_late.is_empty() or any key in call.too_late { key is not :hash }

  a_log_waits_once(start, call.log, survey.at)
}

// Time stands still until all the keys have been taken, and then the timer expires only once.
spec fn waits_once(audit: Audit, lifted_at: Time) -> Bool {
  audit.hung_up_at is none
    and (every press in audit.presses { press.at == lifted_at })
    and if audit.has_expired {
      audit.presses.is_empty() and audit.sat_through.size == 1
    } else {
      audit.now == lifted_at and audit.sat_through.is_empty()
    }
}

proof fn a_log_waits_once(start: Audit, log: [Entry], lifted_at: Time) {
  require start.allows_all(log) and waits_once(start, lifted_at)
  claim waits_once(start.after_all(log), lifted_at)

  if not log.is_empty() { a_log_waits_once(start, log[..log.size - 1], lifted_at) }
}

spec fn Span.covers(self, number: [Key]) -> Bool {
  not precedes(number, @first) and not precedes(@last, number)
}

spec fn is_only_in(rows: [Row], at: Int, number: [Key]) -> Bool {
  every other in 0..rows.size { rows[other].numbers.covers(number) == (other == at) }
}

// An engineer who looks a number up, going only by the spans that are printed, finds just one row.
// That's the row that has the number's call, and its other span covers what the call sent.
pub proof fn a_number_is_found_in_one_row(
  plan: Plan,
  lines: Availability,
  survey: Survey,
  number: Number,
) {
  require survey.pattern.matches(number)
  claim if run(plan, lines, survey) returns rows {
    any at, row in rows {
      is_only_in(rows, at, number)
        and any trial in row.trials { trial.number == number and row.sent.covers(trial.sent()) }
    }
  }

  if run(plan, lines, survey) returns rows {
    spans_rise(rows)
    prove any row in rows { has_number(row.trials, number) }
    if rows.find_where(row => has_number(row.trials, number)) is some(at) {
      spans_cover_their_row(rows[at])
      no_other_span_covers(rows, at, number)
    }
  }
}

spec fn are_apart(rows: [Row]) -> Bool {
  every later in 0..rows.size {
    every earlier in 0..later {
      precedes(rows[earlier].numbers.last, rows[later].numbers.first)
    }
  }
}

proof fn spans_rise(rows: [Row]) {
  require is_rising(trials_in(rows))
  claim are_apart(rows) and every row in rows { is_rising(row.trials) }

  if not rows.is_empty() { spans_rise(rows[..rows.size - 1]) }
}

proof fn spans_cover_their_row(row: Row) {
  require is_rising(row.trials)
  claim every trial in row.trials {
    row.numbers.covers(trial.number) and row.sent.covers(trial.sent())
  }
}

proof fn no_other_span_covers(rows: [Row], at: Int, number: [Key]) {
  require are_apart(rows), 0 <= at < rows.size, rows[at].numbers.covers(number)
  claim is_only_in(rows, at, number)

  span = rows[at].numbers
  keys.order_is_total(span.first, number)  // It isn't before this span, so first <= number.
  keys.order_is_total(number, span.last)   // It isn't after this span, so number <= last.
  prove every other in 0..rows.size { rows[other].numbers.covers(number) == (other == at) } by {
    // An earlier span ends before this one begins, and so before the number.
    keys.order_is_transitive(rows[other].numbers.last, span.first, number)

    // A later span begins after this one ends, and so after the number.
    keys.order_is_transitive(number, span.last, rows[other].numbers.first)
  }
}
