// Proves that the worst things never happen in a call that passes its audit, as every result of
// calls.play does. The claims here are worded without the audit's rules, so they'd catch a mistake
// that it shared with the code. Each comes after the terms that it uses, and the lemmas are in
// harms_proof.stet. None of this runs.
part harms_proof

import ./audit { Audit, keys_of }
import ./availability { Availability }
import ./calls { Call, Entry }
import ./events { Press, Session }
import ./keys { Key, hashes }
import ./plans { ContextId, Plan }
import ./routing { ends_with }
import ./source
import ./visits

spec fn never_strips(plan: Plan) -> Bool {
  every rule in plan.all_rules() { not rule.steps.any(step => routing.strips(step)) }
}

// The keys that were pressed, apart from each # that the log shows ending a wait.
spec fn keys_meant(start: Audit, log: [Entry]) -> [Key] {
  last = log.last() else return keys_of(start.presses)
  before = log[..log.size - 1]
  meant = keys_meant(start, before)
  if last.event is :ended_by_hash {
    without_next_hash(meant, start.after_all(before))
  } else {
    meant
  }
}

spec fn without_next_hash(pressed: [Key], audit: Audit) -> [Key] {
  at = pressed.size - audit.presses.size
  if pressed.get(at) is some(:hash) { pressed[..at] + pressed[at + 1..] } else { pressed }
}

// If the plan strips nothing, every key that was pressed is sent or shown as unsent, in order,
// unless it's a # that ended a wait.
pub proof fn no_key_is_lost(plan: Plan, lines: Availability, session: Session, call: Call) {
  spec start = audit.start(plan, lines, session)

  require start.passes(call)

  claim if never_strips(plan) and call.ending?.outcome is some(:connected(_, sent)) {
    ends_with(sent + call.left_over + call.too_late + call.afterwards, keys_meant(start, call.log))
  }

  if never_strips(plan) and call.ending?.outcome is some(:connected(_, sent)) {
    last = start.after_all(call.log)
    a_log_keeps_keys(start, call.log)
    if last.running is some(rule) {
      routing.keeps_keys(rule.steps, last.number, last.lines, last.now)
    }
  }
}

// The caller pressed a key one whole timer before `until`, and the next didn't come any sooner.
spec fn was_silent(plan: Plan, presses: [Press], until: Duration) -> Bool {
  any at, press in presses {
    (presses.get(at + 1)?.at else until) >= until
      and any context: ContextId { press.at + plan.nearest_timer(context) == until }
  }
}

// The log shows a # ending a wait, and since then no time has passed and no key has been pressed.
spec fn follows_hash(start: Audit, log: [Entry], now: Duration) -> Bool {
  last = log.last() else return false
  before = log[..log.size - 1]
  last.at == now
    and (last.event is :ended_by_hash
      or (start.after_all(log).presses.size == start.after_all(before).presses.size
        and follows_hash(start, before, now)))
}

// A number that could still grow is given to a rule only if that's immediate, after a silence, or
// straight after a # has ended a wait.
pub proof fn nobody_is_cut_short(
  plan: Plan,
  lines: Availability,
  session: Session,
  call: Call,
  at: Size,
) {
  spec start = audit.start(plan, lines, session)

  require start.passes(call)

  claim if at < call.log.size and call.log[at].event is :matched(rule, number) {
    rule.is_immediate
      or was_silent(plan, session.presses, call.log[at].at)
      or follows_hash(start, call.log[..at], call.log[at].at)
      or every other in plan.reach(start.after_all(call.log[..at]).context) {
        not other.pattern.matches_longer(number)
      }
  }

  if at < call.log.size {
    a_start_of_a_log_is_allowed(start, call.log, at + 1)
    a_log_keeps_time(start, call.log[..at])
    a_log_shows_its_hash(start, call.log[..at])
  }
}

// A call is sent only on a line that's up at that very time.
pub proof fn no_call_goes_into_a_dead_line(
  plan: Plan,
  lines: Availability,
  session: Session,
  call: Call,
) {
  spec start = audit.start(plan, lines, session)

  require start.passes(call)

  claim if call.ending is some(ending) and ending.outcome is :connected(line, _) {
    lines.given_status(line, ending.at) is :up
  }

  a_log_keeps_lines(start, call.log)
}

// Every key that was pressed is recorded once, in order, as dialled or as pressed afterwards.
pub proof fn every_key_is_shown_once(
  plan: Plan,
  lines: Availability,
  session: Session,
  call: Call,
) {
  spec start = audit.start(plan, lines, session)

  require start.passes(call)

  claim call.afterwards.size <= session.presses.size
    and call.dialled(session) + call.afterwards == keys_of(session.presses)

  a_log_keeps_time(start, call.log)
}

// The caller pressed this key, and each from `first` up to it, without a whole timer of silence
// since the call ended.
spec fn dials_on(
  presses: [Press],
  first: Int,
  last: Int,
  ended_at: Duration,
  timer: Duration,
) -> Bool {
  every at in first..=last {
    presses.get(at) is some(press)
      and press.at - max(ended_at, presses.get(at - 1)?.at else ended_at) < timer
  }
}

spec fn came_before(press: Press?, at: Duration) -> Bool {
  press is some(earlier) and earlier.at < at
}

// A caller is listed as cut off exactly when they were still dialling a key other than # after
// their call was connected, or after it ended with no key to end it, which only the timer can do.
pub proof fn exactly_those_still_dialling_are_cut_off(
  plan: Plan,
  lines: Availability,
  session: Session,
  call: Call,
) {
  spec start = audit.start(plan, lines, session)

  require start.passes(call)
  require session.is_in_order(source.max_time)

  spec presses = session.presses
  spec last = start.after_all(call.log)
  spec taken = presses.size - last.presses.size
  claim call.is_cut_off()
    == (call.ending is some(ending)
      and (ending.outcome is :connected(_, _) or came_before(presses.get(taken - 1), ending.at))
      and any at in taken..presses.size {
        presses[at].key is not :hash
          and dials_on(presses, taken, at, ending.at, plan.nearest_timer(last.context))
      })

  a_log_keeps_time(start, call.log)
  a_log_passes_no_press(start, call.log)
  a_log_lets_only_the_timer_act(start, call.log)
}

// The keys that are listed for a cut-off caller begin with the first press that the call didn't
// take, so they're never a goto's. The call ended between that press and the one before.
pub proof fn late_keys_are_the_callers_own(
  plan: Plan,
  lines: Availability,
  session: Session,
  call: Call,
) {
  spec start = audit.start(plan, lines, session)

  require start.passes(call)
  require session.is_in_order(source.max_time)

  spec presses = session.presses
  spec taken = presses.size - start.after_all(call.log).presses.size
  claim if call.is_cut_off() {
    0 < taken < presses.size
      and call.too_late + call.afterwards == keys_of(presses[taken..])
      and call.ending is some(ending)
      and presses[taken - 1].at <= ending.at <= presses[taken].at
  }

  a_log_keeps_time(start, call.log)
  a_log_passes_no_press(start, call.log)
  a_log_lets_only_the_timer_act(start, call.log)
}

// A # ends a wait only if no number that the plan knows goes on with it. The very next thing is
// that a rule takes the number, without the #, at the time that it was pressed.
pub proof fn a_hash_moves_the_call_on(
  plan: Plan,
  lines: Availability,
  session: Session,
  call: Call,
  at: Size,
) {
  spec start = audit.start(plan, lines, session)

  require start.passes(call)

  claim if at < call.log.size and call.log[at].event is :ended_by_hash {
    before = start.after_all(call.log[..at])
    before.presses.first() is some(press)
      and press.key is :hash
      and call.log.get(at + 1) is some(next)
      and next.at == press.at
      and next.event is :matched(_, number)
      and number == before.number
      and every other in plan.reach(before.context) {
        not other.pattern.matches(number + [press.key])
          and not other.pattern.matches_longer(number + [press.key])
      }
  }

  if at < call.log.size {
    a_start_of_a_log_is_allowed(start, call.log, at + 1)
    prove call.log[..at + 1][..at] == call.log[..at]
    a_log_keeps_time(start, call.log[..at])
    if at + 1 < call.log.size {
      a_start_of_a_log_is_allowed(start, call.log, at + 2)
      prove call.log[..at + 2][..at + 1] == call.log[..at + 1]
    } else {
      // The log can't stop here, since the number is due and its rule can't refuse a first visit.
      last = start.after_all(call.log)
      prove call.log[..at + 1] == call.log
      prove if call.log[at].event is :ended_by_hash {
        last.is_due() and last.running is none and last.hops.is_empty()
      }

      prove visits.admission(last.arrival(), []) is :admitted
    }
  }
}

// A wait that the caller ended with # isn't among the needless pauses.
pub proof fn a_hash_spares_the_pause(
  plan: Plan,
  lines: Availability,
  session: Session,
  call: Call,
  at: Size,
) {
  spec start = audit.start(plan, lines, session)

  require start.passes(call)

  claim if at + 1 < call.log.size
      and call.log[at].event is :waited(wait)
      and call.log[at + 1].event is :ended_by_hash {
    not call.needless_pauses.has(wait)
  }

  if at + 1 < call.log.size {
    a_start_of_a_log_is_allowed(start, call.log, at + 2)
    prove call.log[..at + 2][..at + 1] == call.log[..at + 1]
    prove call.log[..at + 1][..at] == call.log[..at]
    no_key_ends_a_needless_pause(start, call.log)
  }
}

spec fn never_adds_hash(plan: Plan) -> Bool {
  every rule in plan.all_rules() { not rule.steps.any(step => routing.adds_hash(step)) }
}

// Unless the plan puts in a # of its own, a # that ended a wait is neither sent nor shown as
// unsent.
pub proof fn a_spent_hash_is_never_sent(
  plan: Plan,
  lines: Availability,
  session: Session,
  call: Call,
) {
  spec start = audit.start(plan, lines, session)

  require start.passes(call)

  claim if never_adds_hash(plan) and call.ending?.outcome is some(:connected(_, sent)) {
    hashes(sent + call.left_over + call.too_late + call.afterwards)
        + call.log.count(entry => entry.event is :ended_by_hash)
      <= hashes(keys_of(session.presses))
  }

  if never_adds_hash(plan) and call.ending?.outcome is some(:connected(_, _)) {
    last = start.after_all(call.log)
    a_log_spends_hashes(start, call.log)
    if last.running is some(rule) {
      routing.adds_no_hash(rule.steps, last.number, last.lines, last.now)
    }
  }
}
