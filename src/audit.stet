// Says what makes a call's log true. An audit reads the log an entry at a time, beside the plan,
// the lines and what the caller did, and each entry has to be one that they allow.
// calls.play is proved to pass it, so none of this runs.
import ./availability { Availability }
import ./calls { Call, Ending, Entry, Outcome, Wait, WaitEnd }
import ./events { Press, Session }
import ./keys { Key }
import ./plans { ContextId, Plan, Rule, RuleId }
import ./routing { Action }
import ./source { Time }
import ./visits { Admission, Arrival }

// Where a call stands, going by its log so far.
pub spec data Audit {
  plan: Plan,
  lines: Availability,
  presses: List<Press>,  // The caller's keys that haven't been taken yet.
  hung_up_at: Time?,
  now: Duration,              // The time of the last press, or the end of the last wait.
  has_expired: Bool = false,  // Whether the timer expired at that time,
  has_hash: Bool = false,     // or a # ended a wait.
  context: ContextId,
  number: List<Key> = [],        // The keys that this context has taken.
  pending: List<Key> = [],       // The keys that a goto put back, which come before any press.
  running: Rule? = none,         // The rule that has taken the number,
  actions: List<Action> = [],    // and what it has done so far.
  hops: List<Hop> = [],          // The gotos that were followed since the last press or wait.
  sat_through: List<Wait> = [],  // The waits that no key ended.
}

// A rule that sent the call on by its goto, and how the call had arrived at it.
pub spec data Hop { rule: Rule, arrival: Arrival }

pub spec fn start(plan: Plan, lines: Availability, session: Session) -> Audit {
  Audit {
    plan,
    lines,
    presses: session.presses,
    hung_up_at: session.hung_up_at,
    now: session.lifted_at,
    context: session.context,
  }
}

pub spec fn Audit.rules(self) -> [Rule] { @plan.reach(@context) }

pub spec fn Audit.winner(self) -> Rule? {
  @rules().first_where(rule => rule.pattern.matches(@number))
}

pub spec fn Audit.rivals(self) -> [Rule] {
  @rules().filter(rule => rule.pattern.matches_longer(@number))
}

pub spec fn Audit.is_wait_over(self) -> Bool { @has_expired or @has_hash }

// A whole number goes if no longer one could match, its rule is immediate or its wait has ended.
pub spec fn Audit.is_due(self) -> Bool {
  @winner() is some(rule)
    and (@rivals().is_empty() or rule.is_immediate or (@is_wait_over() and @pending.is_empty()))
}

// Whether the call needs another key.
pub spec fn Audit.is_open(self) -> Bool {
  @running is none and not @is_due() and (@number.is_empty() or not @rivals().is_empty())
}

// Time passes only when the call needs a key, and has none left from a goto.
pub spec fn Audit.is_idle(self) -> Bool { @is_open() and @pending.is_empty() }

pub spec fn Audit.next_move(self) -> Duration? { @presses.first()?.at else @hung_up_at }

// When the timer expires, unless the caller moves before that. It doesn't run for a dial tone.
pub spec fn Audit.expiry(self) -> Duration? {
  deadline = @now + @plan.nearest_timer(@context)
  if @number.is_empty() or (@next_move() is some(at) and at < deadline) { none } else { deadline }
}

// Whether the call is idle until exactly this time, and for this reason.
pub spec fn Audit.idles_until(self, at: Duration, end: WaitEnd) -> Bool {
  @is_idle() and match end {
    :timer => @expiry() == at
    :next_key => @expiry() is none and not @presses.is_empty() and @next_move() == at
    :hang_up => @expiry() is none and @presses.is_empty() and @next_move() == at
  }
}

// Whether the log can go on to this time without leaving out a wait. It has to show all the time
// for which a whole number is held back.
pub spec fn Audit.skips_to(self, at: Duration, end: WaitEnd) -> Bool {
  @idles_until(at, end) and (@winner() is none or at == @now)
}

// Whether this key ends the wait, if the caller presses it while the call is idle.
pub spec fn Audit.is_ended_by(self, key: Key) -> Bool {
  key is :hash
    and @winner() is not none
    and every rule in @rules() { not rule.pattern.is_possible(@number + [key]) }
}

// Keys are taken in order, and each at its own time.
pub spec fn Audit.may_take(self, key: Key, at: Duration) -> Bool {
  match @pending.first() {
    some(next) => key == next and at == @now and @is_open()
    none => @presses.first()?.key == key and @skips_to(at, :next_key) and not @is_ended_by(key)
  }
}

pub spec fn Audit.arrival(self) -> Arrival { Arrival { number: @number, pending: @pending } }

pub spec fn Audit.arrivals_at(self, id: RuleId) -> [Arrival] {
  @hops.filter(hop => hop.rule.id == id).map(hop => hop.arrival)
}

// Whether the number is due to go to this rule, and is admitted or refused as given. A call can't
// come back to a rule that has no goto.
pub spec fn Audit.is_due_at(self, rule: Rule, admission: Admission) -> Bool {
  @running is none
    and @is_due()
    and @winner() == rule
    and admission
      == if rule.goto is none {
        :admitted
      } else {
        visits.admission(@arrival(), @arrivals_at(rule.id))
      }
}

// Whether the running rule has done all that it should, and leaves the call with this number.
spec fn Audit.has_run(self, rule: Rule, number: [Key]) -> Bool {
  routing.are_actions(@actions, rule.steps, @number, @lines, @now)
    and number == routing.number_out(rule.steps, @number, @lines, @now)
}

pub spec fn Audit.allows(self, entry: Entry) -> Bool {
  match entry.event {
    :took_key(key, possible) => @may_take(key, entry.at)
      and possible.value == @rules().filter(rule => rule.pattern.is_possible(@number + [key]))
    :waited(wait) => entry.at == @now
      and wait.length != 0s
      and @idles_until(@now + wait.length, wait.end)
      and @winner() == wait.rule
      and wait.rivals.value == @rivals()
    :ended_by_hash =>
      @presses.first() is some(press) and @skips_to(entry.at, :next_key) and @is_ended_by(press.key)
    :matched(rule, number) => entry.at == @now and @is_due_at(rule, :admitted) and number == @number
    :acted(_) => @running is not none and entry.at == @now
    :entered(context, number) => @running is some(rule)
      and entry.at == @now
      and @has_run(rule, number)
      and routing.line_taken(rule.steps, @lines, @now) is none
      and rule.goto == context
  }
}

pub spec fn Audit.after(self, entry: Entry) -> Audit {
  match entry.event {
    :took_key(key, _) => if @pending.is_empty() {
      presses = @presses[min(1, @presses.size)..]
      Audit {
        ..self,
        number: @number + [key],
        presses,
        now: entry.at,
        has_expired: false,
        has_hash: false,
        hops: [],
      }
    } else {
      Audit { ..self, number: @number + [key], pending: @pending[1..] }
    }
    :waited(wait) => Audit {
      ..self,
      now: @now + wait.length,
      has_expired: wait.end is :timer,
      has_hash: false,
      hops: [],
      sat_through: if wait.end is :next_key { @sat_through } else { @sat_through + [wait] },
    }
    :ended_by_hash => Audit {
      ..self,
      presses: @presses[min(1, @presses.size)..],
      has_hash: true,
      hops: [],
    }
    :matched(rule, _) => Audit { ..self, running: rule, actions: [] }
    :acted(action) => Audit { ..self, actions: @actions + [action] }
    :entered(context, number) => {
      rule = @running else return self
      hops = @hops + [Hop { rule, arrival: @arrival() }]
      Audit { ..self, context, number: [], pending: number + @pending, running: none, hops }
    }
  }
}

pub spec fn Audit.after_all(self, log: [Entry]) -> Audit {
  last = log.last() else return self
  @after_all(log[..log.size - 1]).after(last)
}

pub spec fn Audit.allows_all(self, log: [Entry]) -> Bool {
  last = log.last() else return true
  before = log[..log.size - 1]
  @allows_all(before) and @after_all(before).allows(last)
}

pub spec fn Audit.allows_ending(self, ending: Ending) -> Bool {
  if @running is some(rule) {
    line_taken = routing.line_taken(rule.steps, @lines, @now)
    has_failed = @actions.any(action => action is :failed(_, _, _))
    return ending.at == @now and match ending.outcome {
      :connected(line, number) => line_taken == line and @has_run(rule, number)
      :announced | :no_line => line_taken is none
        and rule.goto is none
        and routing.are_actions(@actions, rule.steps, @number, @lines, @now)
        and (ending.outcome is :no_line) == has_failed
      else => false
    }
  }

  match ending.outcome {
    :no_match(number) => ending.at == @now
      and number == @number
      and not number.is_empty()
      and @winner() is none
      and @rivals().is_empty()
    :no_rules(context) => ending.at == @now
      and context == @context
      and @rules().is_empty()
      and @number.is_empty()
      and @pending.is_empty()
    :incomplete(number, possible) => @skips_to(ending.at, :timer)
      and number == @number
      and possible.value == @rules().filter(rule => rule.pattern.is_possible(@number))
    :looped(rule) => ending.at == @now and @is_due_at(rule, :repeated)
    :too_many_returns(rule) => ending.at == @now and @is_due_at(rule, :too_many_returns)
    :hung_up => @skips_to(ending.at, :hang_up)
    :connected(_, _) | :announced | :no_line => false
  }
}

pub spec fn keys_of(presses: [Press]) -> [Key] { presses.map(press => press.key) }

// The keys that the call hasn't taken.
pub spec fn Audit.keys_left(self) -> [Key] { @pending + keys_of(@presses) }

// Whether this press, of those that the call didn't take, comes less than one timer after the end
// of the call or the key before, whichever is later.
pub spec fn Audit.comes_soon(self, at: Int, ended_at: Duration) -> Bool {
  since = max(ended_at, @presses.get(at - 1)?.at else ended_at)
  @presses.get(at) is some(press) and press.at - since < @plan.nearest_timer(@context)
}

// Whether the caller gets to a key other than # before any press fails to come soon.
pub spec fn Audit.is_still_dialling(self, ended_at: Duration) -> Bool {
  any last, press in @presses {
    press.key is not :hash and every at in 0..=last { @comes_soon(at, ended_at) }
  }
}

// If the caller is still dialling, the presses that are left are too late, up to the first that
// doesn't come soon. All the rest are pressed afterwards.
pub spec fn Audit.allows_late_keys(self, call: Call, ended_at: Duration) -> Bool {
  if not @is_still_dialling(ended_at) { return call.too_late.is_empty() }
  (every at in 0..call.too_late.size { @comes_soon(at, ended_at) })
    and not @comes_soon(call.too_late.size, ended_at)
}

// Whether the timer ended the call, because its number was too short or by ending its wait.
pub spec fn Audit.has_timed_out(self, outcome: Outcome) -> Bool {
  match outcome {
    :incomplete(_, _) => true
    :hung_up => false
    else => @has_expired
  }
}

// A caller who goes on dialling after the timer has ended the call's wait, and the call with it,
// was only slow. Any other wait that no key ended was needless.
pub spec fn Audit.needless_pauses(self, ending: Ending?) -> [Wait] {
  was_slow = @has_expired
    and ending is some(end)
    and end.outcome is not :incomplete(_, _)
    and @is_still_dialling(end.at)
  if was_slow { @sat_through[..max(@sat_through.size - 1, 0)] } else { @sat_through }
}

// Every entry is allowed, and so is the ending. Each key that's left is shown.
pub spec fn Audit.passes(self, call: Call) -> Bool {
  last = @after_all(call.log)
  @allows_all(call.log)
    and call.left_over == last.pending
    and call.too_late + call.afterwards == keys_of(last.presses)
    and call.needless_pauses == last.needless_pauses(call.ending)
    and match call.ending {
      some(ending) => last.allows_ending(ending)
        and ending.has_timed_out == last.has_timed_out(ending.outcome)
        and last.allows_late_keys(call, ending.at)
      none => last.is_idle() and last.expiry() is none and last.next_move() is none
    }
}
