// The lemmas behind the claims in harms.stet. Most show that something which is true when a call
// begins stays true after each entry of its log. None of this runs.
part of harms

// Lemmas that several of the claims use.

proof fn a_start_of_a_log_is_allowed(start: Audit, log: [Entry], size: Int) {
  require start.allows_all(log) and 0 <= size <= log.size
  claim start.allows_all(log[..size])

  if size < log.size {
    a_start_of_a_log_is_allowed(start, log[..log.size - 1], size)
  }
}

// The audit's time is that of the last press, or of the caller's next move, or follows a silence.
spec fn keeps_time(audit: Audit, plan: Plan, presses: [Press]) -> Bool {
  taken = presses.size - audit.presses.size
  identical(audit.plan, plan)
    and taken >= 0
    and audit.presses == presses[taken..]
    and if audit.has_expired {
      was_silent(plan, presses, audit.now)
    } else if taken == 0 {
      audit.number.is_empty() and audit.pending.is_empty() and audit.running is none
    } else {
      audit.now == presses[taken - 1].at or audit.now == audit.next_move()
    }
}

proof fn a_log_keeps_time(start: Audit, log: [Entry]) {
  require start.allows_all(log) and keeps_time(start, start.plan, start.presses)
  claim keeps_time(start.after_all(log), start.plan, start.presses)

  if log.last() is some(entry) { a_log_keeps_time(start, log[..log.size - 1]) }
}

// The presses that are left are in order, and none is in the past.
spec fn passes_no_press(audit: Audit) -> Bool {
  audit.presses.sorted((a, b) => a.at < b.at)
    and every press in audit.presses { audit.now <= press.at }
}

proof fn a_log_passes_no_press(start: Audit, log: [Entry]) {
  require start.allows_all(log) and passes_no_press(start)
  claim passes_no_press(start.after_all(log))

  if log.last() is some(entry) { a_log_passes_no_press(start, log[..log.size - 1]) }
}

// For no_key_is_lost.

spec fn has_keys(audit: Audit, pressed: [Key]) -> Bool {
  never_strips(audit.plan)
    and ends_with(audit.number + audit.keys_left(), pressed)
    and ends_with(pressed, keys_of(audit.presses))
    and if audit.running is some(rule) { audit.plan.all_rules().has(rule) }
}

proof fn a_log_keeps_keys(start: Audit, log: [Entry]) {
  require start.allows_all(log) and has_keys(start, keys_of(start.presses))
  claim has_keys(start.after_all(log), keys_meant(start, log))

  if log.last() is some(entry) {
    before = log[..log.size - 1]
    a_log_keeps_keys(start, before)
    an_entry_keeps_keys(start.after_all(before), entry, keys_meant(start, before))
  }
}

proof fn an_entry_keeps_keys(audit: Audit, entry: Entry, pressed: [Key]) {
  require audit.allows(entry) and has_keys(audit, pressed)
  claim has_keys(
    audit.after(entry),
    if entry.event is :ended_by_hash { without_next_hash(pressed, audit) } else { pressed },
  )

  if entry.event is :entered(_, number) and audit.running is some(rule) {
    routing.keeps_keys(rule.steps, audit.number, audit.lines, audit.now)
  }
}

// For nobody_is_cut_short.

proof fn a_log_shows_its_hash(start: Audit, log: [Entry]) {
  require start.allows_all(log) and not start.has_hash

  spec last = start.after_all(log)
  claim if last.has_hash { follows_hash(start, log, last.now) }

  if not log.is_empty() { a_log_shows_its_hash(start, log[..log.size - 1]) }
}

// For no_call_goes_into_a_dead_line.

proof fn a_log_keeps_lines(start: Audit, log: [Entry]) {
  claim identical(start.after_all(log).lines, start.lines)
}

// For the claims about who is cut off.

// While keys are left, the call is later than the last one that it took only if the timer has
// expired, or if it's idle with a whole number and the next key is due.
spec fn only_the_timer_acts(audit: Audit, presses: [Press]) -> Bool {
  if audit.presses.is_empty() { return true }
  last = presses.get(presses.size - audit.presses.size - 1) else return not audit.has_expired
  if audit.has_expired {
    last.at < audit.now
  } else {
    last.at == audit.now
      or (last.at < audit.now
        and audit.is_idle()
        and audit.winner() is not none
        and audit.next_move() == audit.now)
  }
}

proof fn a_log_lets_only_the_timer_act(start: Audit, log: [Entry]) {
  require start.allows_all(log) and keeps_time(start, start.plan, start.presses)
  require passes_no_press(start) and not start.has_expired
  claim only_the_timer_acts(start.after_all(log), start.presses)

  if log.last() is some(entry) {
    before = log[..log.size - 1]
    a_log_lets_only_the_timer_act(start, before)
    a_log_keeps_time(start, before)
    a_log_passes_no_press(start, before)
    an_entry_lets_only_the_timer_act(start.after_all(before), entry, start.presses)
  }
}

proof fn an_entry_lets_only_the_timer_act(audit: Audit, entry: Entry, presses: [Press]) {
  require audit.allows(entry) and keeps_time(audit, audit.plan, presses) and passes_no_press(audit)
  require only_the_timer_acts(audit, presses)
  claim only_the_timer_acts(audit.after(entry), presses)
}

// For a_hash_spares_the_pause.

proof fn no_key_ends_a_needless_pause(start: Audit, log: [Entry]) {
  require start.sat_through.is_empty()
  claim every wait in start.after_all(log).sat_through { wait.end is not :next_key }

  if not log.is_empty() { no_key_ends_a_needless_pause(start, log[..log.size - 1]) }
}

// For a_spent_hash_is_never_sent.

spec fn has_hashes(audit: Audit, most: Int) -> Bool {
  never_adds_hash(audit.plan)
    and hashes(audit.number + audit.keys_left()) <= most
    and if audit.running is some(rule) { audit.plan.all_rules().has(rule) }
}

proof fn a_log_spends_hashes(start: Audit, log: [Entry]) {
  spec pressed = hashes(keys_of(start.presses))

  require start.allows_all(log) and has_hashes(start, pressed)

  claim has_hashes(
    start.after_all(log),
    pressed - log.count(entry => entry.event is :ended_by_hash),
  )

  if log.last() is some(entry) {
    before = log[..log.size - 1]
    a_log_spends_hashes(start, before)
    an_entry_spends_hashes(
      start.after_all(before),
      entry,
      pressed - before.count(each => each.event is :ended_by_hash),
    )
  }
}

proof fn an_entry_spends_hashes(audit: Audit, entry: Entry, most: Int) {
  require audit.allows(entry) and has_hashes(audit, most)
  claim has_hashes(audit.after(entry), if entry.event is :ended_by_hash { most - 1 } else { most })

  if entry.event is :entered(_, _) and audit.running is some(rule) {
    routing.adds_no_hash(rule.steps, audit.number, audit.lines, audit.now)
  }
}
