// Proves that a call which is refused as a loop really would go round for ever. It plays the call
// on with no rule about loops, and none of this runs.
import ./audit { Audit, Hop }
import ./availability { Availability }
import ./calls { Call, Entry }
import ./events { Session }
import ./keys { Key }
import ./plans { ContextId, Plan }
import ./routing
import ./visits { Arrival }

// A call at one instant, with all that settles what it does next.
spec data Spot {
  plan: Plan,
  lines: Availability,
  now: Duration,
  is_wait_over: Bool,
  context: ContextId,
  number: List<Key>,
  pending: List<Key>,
}

spec fn spot_of(audit: Audit) -> Spot {
  Audit { plan, lines, now, context, number, pending, .. } = audit
  Spot { plan, lines, now, is_wait_over: audit.is_wait_over(), context, number, pending }
}

// Where the hop's rule sends the call, unless it ends there.
spec fn Spot.sent_on(self, hop: Hop) -> Spot? {
  steps = hop.rule.steps
  context = hop.rule.goto else return none
  if routing.line_taken(steps, @lines, @now) is not none { return none }
  pending = routing.number_out(steps, hop.arrival.number, @lines, @now) + hop.arrival.pending
  Spot { ..self, context, number: [], pending }
}

// The call follows a rule or takes a key. This is none if it ends, or waits for the caller.
spec fn Spot.next(self) -> Spot? {
  rules = @plan.reach(@context)
  could_grow = not rules.filter(rule => rule.pattern.matches_longer(@number)).is_empty()
  if rules.first_where(rule => rule.pattern.matches(@number)) is some(rule)
      and (not could_grow or rule.is_immediate or (@is_wait_over and @pending.is_empty())) {
    return @sent_on(Hop { rule, arrival: Arrival { number: @number, pending: @pending } })
  }

  if @pending.is_empty() or not (could_grow or @number.is_empty()) { return none }
  Spot { ..self, number: @number + [@pending[0]], pending: @pending[1..] }
}

spec fn Spot.lasts(self, turns: Int) -> Bool {
  decreases max(turns, 0)

  turns <= 0 or (@next() is some(next) and next.lasts(turns - 1))
}

// A count with no upper limit.
pub spec data Turns { count: Int }

// However many turns the call is given from where it was refused, it neither ends nor waits.
pub proof fn a_loop_never_ends(
  plan: Plan,
  lines: Availability,
  session: Session,
  call: Call,
  turns: Turns,
) {
  spec start = audit.start(plan, lines, session)

  require start.passes(call)

  claim if call.ending?.outcome is some(:looped(_)) {
    spot_of(start.after_all(call.log)).lasts(turns.count)
  }

  if call.ending?.outcome is some(:looped(rule)) {
    a_repeat_lasts(start, call.log, rule, turns.count)
  }
}

proof fn a_repeat_lasts(start: Audit, log: [Entry], rule: plans.Rule, turns: Int) {
  require start.hops.is_empty() and start.running is none and start.allows_all(log)
  require start.after_all(log).is_due_at(rule, :repeated)
  decreases max(turns, 0)
  claim spot_of(start.after_all(log)).lasts(turns)

  last = start.after_all(log)
  if turns > 0 {
    a_repeat_lasts(start, log, rule, turns - 1)
    hops_lead_here(start, log, turns - 1)
    prove last.arrivals_at(rule.id).has(last.arrival())
    prove any hop in last.hops { hop.rule.id == rule.id and hop.arrival == last.arrival() }
    if last.hops.first_where(hop => hop.rule.id == rule.id and hop.arrival == last.arrival())
        is some(hop) {
      plans.ids_tell_rules_apart(last.plan, rule, hop.rule)

      // The next turn takes the call to where the earlier hop did, which leads back here.
      prove identical(spot_of(last).next(), spot_of(last).sent_on(hop))
    }
  }
}

// Each hop led to where the call is now, so the call lasts from there if it does from here.
spec fn leads_here(audit: Audit, turns: Int) -> Bool {
  every hop in audit.hops {
    audit.plan.all_rules().has(hop.rule)
      and spot_of(audit).sent_on(hop) is some(sent)
      and if spot_of(audit).lasts(turns) { sent.lasts(turns) }
  }
}

spec fn runs_what_is_due(audit: Audit) -> Bool {
  if audit.running is some(rule) { audit.is_due() and audit.winner() == rule }
}

proof fn hops_lead_here(start: Audit, log: [Entry], turns: Int) {
  require start.hops.is_empty() and start.running is none and start.allows_all(log)
  claim leads_here(start.after_all(log), turns) and runs_what_is_due(start.after_all(log))

  if log.last() is some(entry) {
    hops_lead_here(start, log[..log.size - 1], turns)
    an_entry_leads_on(start.after_all(log[..log.size - 1]), entry, turns)
  }
}

proof fn an_entry_leads_on(audit: Audit, entry: Entry, turns: Int) {
  require audit.allows(entry) and leads_here(audit, turns) and runs_what_is_due(audit)
  claim leads_here(audit.after(entry), turns) and runs_what_is_due(audit.after(entry))

  lasts_for_fewer(spot_of(audit.after(entry)), turns)
  if entry.event is :entered(_, _)
      or (entry.event is :took_key(_, _) and not audit.pending.is_empty()) {
    prove identical(spot_of(audit).next(), some(spot_of(audit.after(entry))))
  }
}

proof fn lasts_for_fewer(spot: Spot, turns: Int) {
  decreases max(turns, 0)
  claim if spot.lasts(turns) { spot.lasts(turns - 1) }

  if turns > 0 and spot.next() is some(next) { lasts_for_fewer(next, turns - 1) }
}
