// Plays one call against the plan, a key at a time, and keeps a log of what was decided.
part calls_proof

import ./audit { Audit }
import ./availability { Availability }
import ./dialling { Dialling }
import ./events { Press, Session }
import ./keys { Key, Number }
import ./memo { Memo }
import ./plans { ContextId, LineId, Plan, Rule, RuleId, Rules }
import ./queues { Queue }
import ./routing { Action }
import ./source { max_time }
import ./visits { Visit, Visits }

pub data Call {
  log: List<Entry> = [],
  ending: Ending? = none,   // This stays none if the caller is left listening to a dial tone.
  left_over: Number = [],   // The keys from a goto that were still to be taken when the call ended.
  too_late: Number = [],    // The keys that the caller pressed after that, while still dialling.
  afterwards: Number = [],  // The keys that the caller pressed when they had finished dialling.
  needless_pauses: List<Wait> = [],
}

pub fn Call.dialled(self, session: Session) -> Number {
  session.presses[..session.presses.size - @afterwards.size].map(press => press.key)
}

// A call that a key ended without connecting it isn't cut off, whatever keys follow.
pub fn Call.is_cut_off(self) -> Bool {
  ending = @ending else return false
  not @too_late.is_empty() and (ending.has_timed_out or ending.outcome is :connected(_, _))
}

pub data Entry { at: Duration, event: Event }

pub type Event =
  | took_key(Key, possible: Rules)
  | waited(Wait)
  | ended_by_hash  // The caller's # ended a wait, and isn't part of the number.
  | matched(Rule, Number)
  | acted(Action)
  | entered(ContextId, Number)

// A time for which the number matched `rule`, and was held back because of `rivals`.
pub data Wait { rule: Rule, rivals: Rules, length: Duration, end: WaitEnd }
pub type WaitEnd = next_key | timer | hang_up

// `has_timed_out` says that the call ended as its timer expired, whatever the outcome.
pub data Ending { at: Duration, outcome: Outcome, has_timed_out: Bool = false }

pub type Outcome =
  | connected(LineId, Number)
  | announced
  | no_line
  | no_match(Number)
  | no_rules(ContextId)  // A goto with no keys left led to a context that reaches no rules.
  | incomplete(Number, possible: Rules)
  | looped(Rule)
  | too_many_returns(Rule)
  | hung_up

// A call in progress. `since` is when its timer was last started.
type Exchange {
  plan: read Plan,
  lines: read Availability,
  context: ContextId,
  dialling: Dialling,
  since: Duration,
  to_come: [Press],  // The presses that haven't been played.
  call: Call = Call {},
  start: ProofOnly<Audit>,  // Where the call began.
  audit: ProofOnly<Audit>,  // Where the log so far leaves it.
}
  claim every rule in @dialling.rules { @plan.all_rules().has(rule) }
  claim @start.allows_all(@call.log) and identical(@audit, @start.after_all(@call.log))
  claim identical(@audit.plan, @plan) and identical(@audit.lines, @lines)
  claim @audit.hung_up_at == @start.hung_up_at
  claim every method {
    identical(@start, old @start) and identical(@plan, old @plan) and identical(@lines, old @lines)
  }

pub fn play(plan: Plan, lines: Availability, session: Session, edit memo: Memo) -> Call {
  proved require identical(memo.plan, plan)
  claim identical(memo.plan, plan)
  claim terminates                                        // No plan can hold a call for ever.
  claim audit.start(plan, lines, session).passes(result)  // All that the result says is true.

  context = session.context
  dialling = memo.start(plan, context)
  spec start = audit.start(plan, lines, session)
  var exchange = Exchange {
    plan,
    lines,
    context,
    dialling,
    since: session.lifted_at,
    to_come: session.presses,
    start: proof_only(start),
    audit: proof_only(start),
  }

  while exchange.call.ending is none and exchange.to_come.first() is some(press) {
    decreases exchange.to_come.size

    // Between presses, the call is where the audit of its log says.
    invariant exchange.is_settled() and exchange.has_noted_waits()
    invariant if exchange.call.ending is none { exchange.audit.expiry() is none }

    exchange.press(press.key, press.at, edit memo)
    exchange.run_timer(until: exchange.to_come.first()?.at else session.hung_up_at, edit memo)
  }

  if exchange.call.ending is none and session.hung_up_at is some(at) { exchange.hang_up(at) }
  take exchange.call
}

// The timer runs only once there's a key in the number, so a dial tone lasts for ever.
fn Exchange.deadline(self) -> Duration? {
  if @call.ending is not none or @dialling.number.is_empty() { return none }
  @since + @plan.timer_in(@context)
}

// Lets time pass. A timer that's due at the same instant as a key or a hang-up comes first.
fn Exchange.run_timer(edit self, until: Duration?, edit memo: Memo) {
  proved require identical(memo.plan, @plan)
  proved require @is_settled() and until == (@to_come.first()?.at else @start.hung_up_at)
  proved require @has_noted_waits()
  claim @is_settled() and @has_noted_waits() and @to_come == old @to_come
  claim if @call.ending is none { @audit.expiry() is none }

  while @deadline() is some(now) and now <= (until else now) {
    decreases (if @call.ending is none { 1 } else { 0 }, if @is_held_back() { 1 } else { 0 })
    invariant @is_settled() and @has_noted_waits()

    if @end_wait(now, :timer) is some(wait) {
      @advance(now, is_wait_over: true, edit memo)
      @note_pause(wait)
    } else {
      @end(now, :incomplete(@dialling.number, @dialling.possible))
    }

    if edit @call.ending is some(ending) { ending.has_timed_out = true }
  }
}

fn Exchange.press(edit self, key: Key, now: Duration, edit memo: Memo) {
  proved require identical(memo.plan, @plan)
  proved require @is_settled() and @has_noted_waits()
  proved require @to_come.first() is some(press) and press.key == key and press.at == now
  proved require @call.ending is none and @audit.expiry() is none
  claim @is_settled() and @has_noted_waits() and @to_come == (old @to_come)[1..]

  @to_come = @to_come[1..]
  _ = @end_wait(now, :next_key)
  is_wait_over = @dialling.is_ended_by(key)
  if is_wait_over { @log(now, :ended_by_hash) } else { @take_key(key, now, edit memo) }
  @advance(now, is_wait_over, edit memo)
}

fn Exchange.take_key(edit self, key: Key, now: Duration, edit memo: Memo) {
  proved require identical(memo.plan, @plan)
  proved require @is_dialling() and @audit.may_take(key, now)

  claim @is_dialling() and @audit.now == now and not @dialling.number.is_empty()
  claim if (old @audit).pending.is_empty() {
    @audit.pending.is_empty()
      and @audit.presses == (old @audit).presses[1..]
      and not @audit.is_wait_over()
      and @audit.hops.is_empty()
      and @audit.sat_through == old @audit.sat_through
  } else {
    @audit.pending == (old @audit).pending[1..]
      and is_same_instant(@audit, old @audit)
      and identical(@audit.hops, old @audit.hops)
  }

  memo.press(@context, edit @dialling, key)
  @log(now, :took_key(key, @dialling.possible))
}

fn Exchange.hang_up(edit self, now: Duration) {
  proved require @is_settled() and @has_noted_waits()
  proved require @to_come.is_empty() and @start.hung_up_at == now
  proved require @call.ending is none and @audit.expiry() is none
  claim @is_settled() and @has_noted_waits() and @call.ending is not none

  if @end_wait(now, :hang_up) is some(wait) { @note_pause(wait) }
  @end(now, :hung_up)
}

// A wait that the timer or a hang-up ended was needless, unless the caller was only slow. They were
// if the call ended with the wait and they dialled on, so the rules have to be followed first.
fn Exchange.note_pause(edit self, take wait: Wait) {
  if @call.too_late.is_empty() { @call.needless_pauses.push(wait) }
}

// Logs and returns the wait that has just ended, if a whole number was held back for any time.
fn Exchange.end_wait(edit self, now: Duration, end: WaitEnd) -> Wait? {
  proved require @is_dialling() and @audit.idles_until(now, end)
  proved require @since == @audit.now and is_in_range(@audit)
  claim (result is none) == ((old @audit).winner() is none or now == @since)
  claim match result {
    some(wait) => wait.end == end
      and @since + wait.length == now
      and identical(@audit, (old @audit).after(Entry { at: @since, event: :waited(wait) }))
    none => identical(@audit, old @audit)
  }

  :pause(rule, rivals) = @dialling.verdict(is_wait_over: false) else return none
  if now == @since { return none }
  wait = Wait { rule, rivals, length: now - @since, end }
  @log(@since, :waited(wait))
  wait
}

// Follows rules until the call ends or has to wait. A goto puts its number in a queue, so that the
// new context sees it just as if it were being dialled.
fn Exchange.advance(edit self, now: Duration, is_wait_over: Bool, edit memo: Memo) {
  proved require identical(memo.plan, @plan)
  proved require @is_at([]) and @call.ending is none and is_in_range(@audit)
  proved require not @dialling.number.is_empty()
  proved require now == @audit.now
    and is_wait_over == @audit.is_wait_over()
    and @audit.hops.is_empty()
  claim @is_settled() and @to_come == old @to_come
  claim is_same_instant(@audit, old @audit) and @ends_only_at(now)
  claim if is_wait_over { not @is_held_back() }

  var queue = Queue([]), visited = Map<RuleId, Visits>()
  @since = now
  while @call.ending is none {
    // Each turn ends the call, meets a rule for the first time, uses up a return or takes a key.
    invariant every _, each in visited { each.has_any() }
    invariant @is_at(queue.keys()) and @call.left_over.is_empty()
    invariant if @call.ending is none { has_visits(@audit, visited) }
    invariant if @call.ending is none and @dialling.number.is_empty() { queue.is_empty() }
    invariant is_same_instant(@audit, old @audit)
    decreases (
      if @call.ending is none { 1 } else { 0 },
      visits.unvisited(@plan.all_rules(), visited),
      visits.returns_left(visited),
      queue.size,
    )

    match @dialling.verdict(is_wait_over and queue.is_empty()) {
      :pause(_, _) | :incomplete => if queue.is_empty() { return }
      :no_match if @dialling.number.is_empty() => @end(now, :no_rules(@context))
      :no_match => @end(now, :no_match(@dialling.number))
      :commit(rule) => @commit(rule, edit queue, edit visited, now, edit memo)
    }

    if @call.ending is none and queue.pop() is some(key) { @take_key(key, now, edit memo) }
  }

  @call.left_over = queue.list()
}

// Gives the number to a rule, unless the call has come back to it and is refused.
fn Exchange.commit(
  edit self,
  rule: Rule,
  edit queue: Queue,
  edit visited: Map<RuleId, Visits>,
  now: Duration,
  edit memo: Memo,
) {
  proved require identical(memo.plan, @plan)
  proved require @is_at(queue.keys()) and @call.ending is none
  proved require @audit.is_due() and @audit.winner() == rule and @audit.now == now
  proved require has_visits(@audit, visited)
  proved require every _, each in visited { each.has_any() }
  claim @is_at(queue.keys()) and @call.left_over.is_empty() and @to_come == old @to_come
  claim is_same_instant(@audit, old @audit) and @ends_only_at(now)
  claim if @call.ending is none { @audit.is_open() and has_visits(@audit, visited) }
  claim every _, each in visited { each.has_any() }

  // A call that goes on has met a rule for the first time, or has used up a return.
  spec rules = (old @plan).all_rules()
  claim visits.unvisited(rules, visited) <= visits.unvisited(rules, old visited)
  claim @call.ending is not none
    or visits.unvisited(rules, visited) < visits.unvisited(rules, old visited)
    or visits.returns_left(visited) < visits.returns_left(old visited)

  if rule.goto is not none {  // Otherwise there's no coming back.
    visit = Visit { number: @dialling.number, queue }
    admission = visited.get_or_insert(rule.id, Visits()).admit(visit)
    proof visits.first_visit_leaves_fewer(rules, rule, old visited, visited)
    prove rules.has(rule)
    prove if admission is :admitted and (old visited).has(rule.id) {
      visits.returns_left(visited) < visits.returns_left(old visited)
    }

    match admission {
      :admitted => {}
      :repeated => return @end(now, :looped(rule))
      :too_many_returns => return @end(now, :too_many_returns(rule))
    }
  }

  if @follow(rule, now, edit memo) is some(number) { queue.put_in_front(number) }
}

// Runs a rule, and either ends the call or returns the number to dial in its new context.
fn Exchange.follow(edit self, rule: Rule, now: Duration, edit memo: Memo) -> Number? {
  proved require identical(memo.plan, @plan)
  proved require @is_dialling() and @audit.is_due_at(rule, :admitted) and @audit.now == now
  proved require @audit.presses == @to_come
  claim is_same_instant(@audit, old @audit) and @audit.context == @context
  claim match result {
    some(number) => @is_dialling()
      and rule.goto is not none
      and @audit.number.is_empty()
      and (every id: RuleId {
        @audit.arrivals_at(id)
          == (old @audit).arrivals_at(id)
            + if id == rule.id { [(old @audit).arrival()] } else { [] }
      })
      and @audit.pending == number + old @audit.pending
    none => @call.ending is some(ending)
      and @audit.allows_ending(ending)
      and @has_sorted_late_keys(ending.at)
      and not ending.has_timed_out
      and @audit.pending == old @audit.pending
  }

  @log(now, :matched(rule, @dialling.number))
  route = routing.route(rule, @dialling.number, @lines, now)
  spec matched = @audit
  for done, action in route.actions {
    invariant identical(@audit, Audit { ..matched, actions: route.actions[..done] })

    @log(now, :acted(action))
  }

  if route.line is some(line) {
    @end(now, :connected(line, route.number))
  } else if rule.goto is some(context) {
    @context = context
    @dialling = memo.start(@plan, context)
    @log(now, :entered(context, route.number))
    return route.number
  } else {
    has_failed = route.actions.any(action => action is :failed(_, _, _))
    @end(now, if has_failed { :no_line } else { :announced })
  }

  none
}

fn Exchange.log(edit self, at: Duration, take event: Event) {
  proved require @audit.allows(Entry { at, event })
  claim identical(@audit, (old @audit).after(Entry { at, event: old event }))

  @audit = proof_only(@audit.after(Entry { at, event }))
  @call.log.push(Entry { at, event })
}

// Ends the call. The keys still to come are too late, until the caller has finished dialling.
fn Exchange.end(edit self, at: Duration, take outcome: Outcome) {
  proved require @audit.context == @context and @audit.presses == @to_come
  proved require @call.too_late.is_empty() and @call.afterwards.is_empty()
  claim @call.ending == Ending { at, outcome: old outcome } and @has_sorted_late_keys(at)

  @call.ending = Ending { at, outcome }
  if @to_come.is_empty() { return }  // This is only for speed.

  soon = @to_come[..@count_soon(at)]
  late = if soon.all(press => press.key is :hash) { 0 } else { soon.size }
  @call.too_late = @to_come[..late].map(press => press.key)
  @call.afterwards = @to_come[late..].map(press => press.key)
}

// How many presses come before a whole timer passes with no key. This is a guess at what a caller
// means by a key that comes after their call has ended.
fn Exchange.count_soon(self, ended_at: Duration) -> Size {
  proved require @audit.context == @context and @audit.presses == @to_come
  claim result <= @to_come.size and not @audit.comes_soon(result, ended_at)
  claim every at in 0..result { @audit.comes_soon(at, ended_at) }

  timer = @plan.timer_in(@context)
  var since = ended_at
  for done, press in @to_come {
    invariant since == max(ended_at, @to_come.get(done - 1)?.at else ended_at)

    if press.at - since >= timer { return done }
    since = max(ended_at, press.at)
  }

  @to_come.size
}
