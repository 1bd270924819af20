// Proves that the worst things never happen in a call that passes its audit, as every result of
// calls.play does. The claims here are worded without the audit's rules, so they'd catch a mistake
// that it shared with the code. None of this runs.
import ./audit { Audit, keys_of }
import ./availability { Availability }
import ./calls { Call, Entry }
import ./events { Press, Session }
import ./keys { Key, hashes }
import ./plans { ContextId, Plan }
import ./routing { ends_with }
import ./source
import ./visits

spec fn never_strips(plan: Plan) -> Bool {
  every rule in plan.all_rules() { not rule.steps.any(step => routing.strips(step)) }
}

// The keys that were pressed, apart from each # that the log shows ending a wait.
spec fn keys_meant(start: Audit, log: [Entry]) -> [Key] {
  last = log.last() else return keys_of(start.presses)
  before = log[..log.size - 1]
  meant = keys_meant(start, before)
  if last.event is :ended_by_hash {
    without_next_hash(meant, start.after_all(before))
  } else {
    meant
  }
}

spec fn without_next_hash(pressed: [Key], audit: Audit) -> [Key] {
  at = pressed.size - audit.presses.size
  if pressed.get(at) is some(:hash) { pressed[..at] + pressed[at + 1..] } else { pressed }
}

// If the plan strips nothing, every key that was pressed is sent or shown as unsent, in order,
// unless it's a # that ended a wait.
pub proof fn no_key_is_lost(plan: Plan, lines: Availability, session: Session, call: Call) {
  spec start = audit.start(plan, lines, session)

  require start.passes(call)

  claim if never_strips(plan) and call.ending?.outcome is some(:connected(_, sent)) {
    ends_with(sent + call.left_over + call.too_late + call.afterwards, keys_meant(start, call.log))
  }

  if never_strips(plan) and call.ending?.outcome is some(:connected(_, sent)) {
    last = start.after_all(call.log)
    a_log_keeps_keys(start, call.log)
    if last.running is some(rule) {
      routing.keeps_keys(rule.steps, last.number, last.lines, last.now)
    }
  }
}

spec fn has_keys(audit: Audit, pressed: [Key]) -> Bool {
  never_strips(audit.plan)
    and ends_with(audit.number + audit.keys_left(), pressed)
    and ends_with(pressed, keys_of(audit.presses))
    and if audit.running is some(rule) { audit.plan.all_rules().has(rule) }
}

proof fn a_log_keeps_keys(start: Audit, log: [Entry]) {
  require start.allows_all(log) and has_keys(start, keys_of(start.presses))
  claim has_keys(start.after_all(log), keys_meant(start, log))

  if log.last() is some(entry) {
    before = log[..log.size - 1]
    a_log_keeps_keys(start, before)
    an_entry_keeps_keys(start.after_all(before), entry, keys_meant(start, before))
  }
}

proof fn an_entry_keeps_keys(audit: Audit, entry: Entry, pressed: [Key]) {
  require audit.allows(entry) and has_keys(audit, pressed)
  claim has_keys(
    audit.after(entry),
    if entry.event is :ended_by_hash { without_next_hash(pressed, audit) } else { pressed },
  )

  if entry.event is :entered(_, number) and audit.running is some(rule) {
    routing.keeps_keys(rule.steps, audit.number, audit.lines, audit.now)
  }
}

// The caller pressed a key one whole timer before `until`, and the next didn't come any sooner.
spec fn was_silent(plan: Plan, presses: [Press], until: Duration) -> Bool {
  any at, press in presses {
    (presses.get(at + 1)?.at else until) >= until
      and any context: ContextId { press.at + plan.nearest_timer(context) == until }
  }
}

// The log shows a # ending a wait, and since then no time has passed and no key has been pressed.
spec fn follows_hash(start: Audit, log: [Entry], now: Duration) -> Bool {
  last = log.last() else return false
  before = log[..log.size - 1]
  last.at == now
    and (last.event is :ended_by_hash
      or (start.after_all(log).presses.size == start.after_all(before).presses.size
        and follows_hash(start, before, now)))
}

// A number that could still grow is given to a rule only if that's immediate, after a silence, or
// straight after a # has ended a wait.
pub proof fn nobody_is_cut_short(
  plan: Plan,
  lines: Availability,
  session: Session,
  call: Call,
  at: Size,
) {
  spec start = audit.start(plan, lines, session)

  require start.passes(call)

  claim if at < call.log.size and call.log[at].event is :matched(rule, number) {
    rule.is_immediate
      or was_silent(plan, session.presses, call.log[at].at)
      or follows_hash(start, call.log[..at], call.log[at].at)
      or every other in plan.reach(start.after_all(call.log[..at]).context) {
        not other.pattern.matches_longer(number)
      }
  }

  if at < call.log.size {
    a_start_of_a_log_is_allowed(start, call.log, at + 1)
    a_log_keeps_time(start, call.log[..at])
    a_log_shows_its_hash(start, call.log[..at])
  }
}

proof fn a_log_shows_its_hash(start: Audit, log: [Entry]) {
  require start.allows_all(log) and not start.has_hash

  spec last = start.after_all(log)
  claim if last.has_hash { follows_hash(start, log, last.now) }

  if not log.is_empty() { a_log_shows_its_hash(start, log[..log.size - 1]) }
}

proof fn a_start_of_a_log_is_allowed(start: Audit, log: [Entry], size: Int) {
  require start.allows_all(log) and 0 <= size <= log.size
  claim start.allows_all(log[..size])

  if size < log.size {
    a_start_of_a_log_is_allowed(start, log[..log.size - 1], size)
  }
}

// The audit's time is that of the last press, or of the caller's next move, or follows a silence.
spec fn keeps_time(audit: Audit, plan: Plan, presses: [Press]) -> Bool {
  taken = presses.size - audit.presses.size
  identical(audit.plan, plan)
    and taken >= 0
    and audit.presses == presses[taken..]
    and if audit.has_expired {
      was_silent(plan, presses, audit.now)
    } else if taken == 0 {
      audit.number.is_empty() and audit.pending.is_empty() and audit.running is none
    } else {
      audit.now == presses[taken - 1].at or audit.now == audit.next_move()
    }
}

proof fn a_log_keeps_time(start: Audit, log: [Entry]) {
  require start.allows_all(log) and keeps_time(start, start.plan, start.presses)
  claim keeps_time(start.after_all(log), start.plan, start.presses)

  if log.last() is some(entry) { a_log_keeps_time(start, log[..log.size - 1]) }
}

// A call is sent only on a line that's up at that very time.
pub proof fn no_call_goes_into_a_dead_line(
  plan: Plan,
  lines: Availability,
  session: Session,
  call: Call,
) {
  spec start = audit.start(plan, lines, session)

  require start.passes(call)

  claim if call.ending is some(ending) and ending.outcome is :connected(line, _) {
    lines.given_status(line, ending.at) is :up
  }

  a_log_keeps_lines(start, call.log)
}

proof fn a_log_keeps_lines(start: Audit, log: [Entry]) {
  claim identical(start.after_all(log).lines, start.lines)
}

// Every key that was pressed is recorded once, in order, as dialled or as pressed afterwards.
pub proof fn every_key_is_shown_once(
  plan: Plan,
  lines: Availability,
  session: Session,
  call: Call,
) {
  spec start = audit.start(plan, lines, session)

  require start.passes(call)

  claim call.afterwards.size <= session.presses.size
    and call.dialled(session) + call.afterwards == keys_of(session.presses)

  a_log_keeps_time(start, call.log)
}

// The caller pressed this key once the call had gone, and before a whole timer had passed.
spec fn comes_just_after(plan: Plan, press: Press, gone_at: Duration) -> Bool {
  press.at >= gone_at
    and any context: ContextId { press.at - gone_at < plan.nearest_timer(context) }
}

// The keys that list a caller as cut off are the last that they dialled, and never a goto's. The
// first of them came just after the call had ended.
pub proof fn nobody_who_had_finished_is_cut_off(
  plan: Plan,
  lines: Availability,
  session: Session,
  call: Call,
) {
  spec start = audit.start(plan, lines, session)

  require start.passes(call)
  require session.is_in_order(source.max_time)

  spec first = session.presses.size - call.afterwards.size - call.too_late.size
  claim if call.is_cut_off() {
    ends_with(keys_of(session.presses), call.too_late + call.afterwards)
      and call.ending is some(ending)
      and comes_just_after(plan, session.presses[first], ending.at)
  }

  a_log_keeps_time(start, call.log)
  a_log_passes_no_press(start, call.log)
}

// The caller pressed this key, and each from `first` up to it, without a whole timer of silence
// since the call ended.
spec fn dials_on(
  presses: [Press],
  first: Int,
  last: Int,
  ended_at: Duration,
  timer: Duration,
) -> Bool {
  every at in first..=last {
    presses.get(at) is some(press)
      and press.at - max(ended_at, presses.get(at - 1)?.at else ended_at) < timer
  }
}

spec fn came_before(press: Press?, at: Duration) -> Bool {
  press is some(earlier) and earlier.at < at
}

// A caller is listed as cut off exactly when they were still dialling a key other than # after
// their call was connected, or after it ended with no key to end it, which only the timer can do.
pub proof fn exactly_those_still_dialling_are_cut_off(
  plan: Plan,
  lines: Availability,
  session: Session,
  call: Call,
) {
  spec start = audit.start(plan, lines, session)

  require start.passes(call)
  require session.is_in_order(source.max_time)

  spec presses = session.presses
  spec last = start.after_all(call.log)
  spec taken = presses.size - last.presses.size
  claim call.is_cut_off()
    == (call.ending is some(ending)
      and (ending.outcome is :connected(_, _) or came_before(presses.get(taken - 1), ending.at))
      and any at in taken..presses.size {
        presses[at].key is not :hash
          and dials_on(presses, taken, at, ending.at, plan.nearest_timer(last.context))
      })

  a_log_keeps_time(start, call.log)
  a_log_passes_no_press(start, call.log)
  a_log_lets_only_the_timer_act(start, call.log)
}

// While keys are left, the call is later than the last one that it took only if the timer has
// expired, or if it's idle with a whole number and the next key is due.
spec fn only_the_timer_acts(audit: Audit, presses: [Press]) -> Bool {
  if audit.presses.is_empty() { return true }
  last = presses.get(presses.size - audit.presses.size - 1) else return not audit.has_expired
  if audit.has_expired {
    last.at < audit.now
  } else {
    last.at == audit.now
      or (last.at < audit.now
        and audit.is_idle()
        and audit.winner() is not none
        and audit.next_move() == audit.now)
  }
}

proof fn a_log_lets_only_the_timer_act(start: Audit, log: [Entry]) {
  require start.allows_all(log) and keeps_time(start, start.plan, start.presses)
  require passes_no_press(start) and not start.has_expired
  claim only_the_timer_acts(start.after_all(log), start.presses)

  if log.last() is some(entry) {
    before = log[..log.size - 1]
    a_log_lets_only_the_timer_act(start, before)
    a_log_keeps_time(start, before)
    a_log_passes_no_press(start, before)
    an_entry_lets_only_the_timer_act(start.after_all(before), entry, start.presses)
  }
}

proof fn an_entry_lets_only_the_timer_act(audit: Audit, entry: Entry, presses: [Press]) {
  require audit.allows(entry) and keeps_time(audit, audit.plan, presses) and passes_no_press(audit)
  require only_the_timer_acts(audit, presses)
  claim only_the_timer_acts(audit.after(entry), presses)
}

// The presses that are left are in order, and none is in the past.
spec fn passes_no_press(audit: Audit) -> Bool {
  audit.presses.sorted((a, b) => a.at < b.at)
    and every press in audit.presses { audit.now <= press.at }
}

proof fn a_log_passes_no_press(start: Audit, log: [Entry]) {
  require start.allows_all(log) and passes_no_press(start)
  claim passes_no_press(start.after_all(log))

  if log.last() is some(entry) { a_log_passes_no_press(start, log[..log.size - 1]) }
}

// A # ends a wait only if no number that the plan knows goes on with it. The very next thing is
// that a rule takes the number, without the #, at the time that it was pressed.
pub proof fn a_hash_moves_the_call_on(
  plan: Plan,
  lines: Availability,
  session: Session,
  call: Call,
  at: Size,
) {
  spec start = audit.start(plan, lines, session)

  require start.passes(call)

  claim if at < call.log.size and call.log[at].event is :ended_by_hash {
    before = start.after_all(call.log[..at])
    before.presses.first() is some(press)
      and press.key is :hash
      and call.log.get(at + 1) is some(next)
      and next.at == press.at
      and next.event is :matched(_, number)
      and number == before.number
      and every other in plan.reach(before.context) {
        not other.pattern.matches(number + [press.key])
          and not other.pattern.matches_longer(number + [press.key])
      }
  }

  if at < call.log.size {
    a_start_of_a_log_is_allowed(start, call.log, at + 1)
    prove call.log[..at + 1][..at] == call.log[..at]
    a_log_keeps_time(start, call.log[..at])
    if at + 1 < call.log.size {
      a_start_of_a_log_is_allowed(start, call.log, at + 2)
      prove call.log[..at + 2][..at + 1] == call.log[..at + 1]
    } else {
      // The log can't stop here, since the number is due and its rule can't refuse a first visit.
      last = start.after_all(call.log)
      prove call.log[..at + 1] == call.log
      prove if call.log[at].event is :ended_by_hash {
        last.is_due() and last.running is none and last.visits.is_empty()
      }

      prove visits.admission(last.arrival(), []) is :admitted
    }
  }
}

// A wait that the caller ended with # isn't among the needless pauses.
pub proof fn a_hash_spares_the_pause(
  plan: Plan,
  lines: Availability,
  session: Session,
  call: Call,
  at: Size,
) {
  spec start = audit.start(plan, lines, session)

  require start.passes(call)

  claim if at + 1 < call.log.size
      and call.log[at].event is :waited(wait)
      and call.log[at + 1].event is :ended_by_hash {
    not call.needless_pauses.has(wait)
  }

  if at + 1 < call.log.size {
    a_start_of_a_log_is_allowed(start, call.log, at + 2)
    prove call.log[..at + 2][..at + 1] == call.log[..at + 1]
    prove call.log[..at + 1][..at] == call.log[..at]
    no_key_ends_a_needless_pause(start, call.log)
  }
}

proof fn no_key_ends_a_needless_pause(start: Audit, log: [Entry]) {
  require start.sat_through.is_empty()
  claim every wait in start.after_all(log).sat_through { wait.end is not :next_key }

  if not log.is_empty() { no_key_ends_a_needless_pause(start, log[..log.size - 1]) }
}

spec fn never_adds_hash(plan: Plan) -> Bool {
  every rule in plan.all_rules() { not rule.steps.any(step => routing.adds_hash(step)) }
}

// Unless the plan puts in a # of its own, a # that ended a wait is neither sent nor shown as
// unsent.
pub proof fn a_spent_hash_is_never_sent(
  plan: Plan,
  lines: Availability,
  session: Session,
  call: Call,
) {
  spec start = audit.start(plan, lines, session)

  require start.passes(call)

  claim if never_adds_hash(plan) and call.ending?.outcome is some(:connected(_, sent)) {
    hashes(sent + call.left_over + call.too_late + call.afterwards)
        + call.log.count(entry => entry.event is :ended_by_hash)
      <= hashes(keys_of(session.presses))
  }

  if never_adds_hash(plan) and call.ending?.outcome is some(:connected(_, _)) {
    last = start.after_all(call.log)
    a_log_spends_hashes(start, call.log)
    if last.running is some(rule) {
      routing.adds_no_hash(rule.steps, last.number, last.lines, last.now)
    }
  }
}

spec fn has_hashes(audit: Audit, most: Int) -> Bool {
  never_adds_hash(audit.plan)
    and hashes(audit.number + audit.keys_left()) <= most
    and if audit.running is some(rule) { audit.plan.all_rules().has(rule) }
}

proof fn a_log_spends_hashes(start: Audit, log: [Entry]) {
  spec pressed = hashes(keys_of(start.presses))

  require start.allows_all(log) and has_hashes(start, pressed)

  claim has_hashes(
    start.after_all(log),
    pressed - log.count(entry => entry.event is :ended_by_hash),
  )

  if log.last() is some(entry) {
    before = log[..log.size - 1]
    a_log_spends_hashes(start, before)
    an_entry_spends_hashes(
      start.after_all(before),
      entry,
      pressed - before.count(each => each.event is :ended_by_hash),
    )
  }
}

proof fn an_entry_spends_hashes(audit: Audit, entry: Entry, most: Int) {
  require audit.allows(entry) and has_hashes(audit, most)
  claim has_hashes(audit.after(entry), if entry.event is :ended_by_hash { most - 1 } else { most })

  if entry.event is :entered(_, _) and audit.running is some(rule) {
    routing.adds_no_hash(rule.steps, audit.number, audit.lines, audit.now)
  }
}
