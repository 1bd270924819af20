// Says what makes a call's log true. An audit reads the log an entry at a time, beside the plan,
// the lines and what the caller did, and each entry has to be one that they allow.
// calls.play is proved to pass it, so none of this runs.
import ./availability { Availability }
import ./calls { Call, Ending, Entry }
import ./events { Press, Session }
import ./keys { Key }
import ./plans { ContextId, Plan, Rule }
import ./routing { Action }

// Where a call stands, going by its log so far.
pub spec data Audit {
  plan: Plan,
  lines: Availability,
  presses: List<Press>,  // The caller's keys that haven't been taken yet.
  now: Duration,
  context: ContextId,
  number: List<Key> = [],      // The keys that this context has taken.
  pending: List<Key> = [],     // The keys that a goto put back, which come before any press.
  running: Rule? = none,       // The rule that has taken the number,
  actions: List<Action> = [],  // and what it has done so far.
}

pub spec fn start(plan: Plan, lines: Availability, session: Session) -> Audit {
  Audit { plan, lines, presses: session.presses, now: session.lifted_at, context: session.context }
}

pub spec fn Audit.rules(self) -> [Rule] { @plan.reach(@context) }

pub spec fn Audit.winner(self) -> Rule? {
  @rules().first_where(rule => rule.pattern.matches(@number))
}

pub spec fn Audit.rivals(self) -> [Rule] {
  @rules().filter(rule => rule.pattern.matches_longer(@number))
}

// Whether the running rule has done all that it should, and leaves the call with this number.
spec fn Audit.has_run(self, rule: Rule, number: [Key]) -> Bool {
  routing.are_actions(@actions, rule.steps, @number, @lines, @now)
    and number == routing.number_out(rule.steps, @number, @lines, @now)
}

pub spec fn Audit.allows(self, entry: Entry) -> Bool {
  match entry.event {
    :took_key(key, possible) => @running is none
      and possible == @rules().filter(rule => rule.pattern.is_possible(@number + [key]))
      and match @pending.first() {
        some(next) => key == next and entry.at == @now
        none => @presses.first() is some(press) and key == press.key and entry.at == press.at
      }
    :waited(wait) => @running is none and @winner() == wait.rule and wait.rivals == @rivals()
    :matched(rule, number) => @running is none and @winner() == rule and number == @number
    :acted(_) => @running is not none and entry.at == @now
    :entered(context, number) => @running is some(rule)
      and entry.at == @now
      and @has_run(rule, number)
      and routing.line_taken(rule.steps, @lines, @now) is none
      and rule.goto == context
  }
}

pub spec fn Audit.after(self, entry: Entry) -> Audit {
  match entry.event {
    :took_key(key, _) => if @pending.is_empty() {
      presses = @presses[min(1, @presses.size)..]
      Audit { ..self, number: @number + [key], presses, now: entry.at }
    } else {
      Audit { ..self, number: @number + [key], pending: @pending[1..] }
    }
    :waited(_) => self
    :matched(rule, _) => Audit { ..self, running: rule, actions: [], now: entry.at }
    :acted(action) => Audit { ..self, actions: @actions + [action] }
    :entered(context, number) => Audit {
      ..self,
      context,
      number: [],
      pending: number + @pending,
      running: none,
    }
  }
}

pub spec fn Audit.after_all(self, log: [Entry]) -> Audit {
  last = log.last() else return self
  @after_all(log[..log.size - 1]).after(last)
}

pub spec fn Audit.allows_all(self, log: [Entry]) -> Bool {
  last = log.last() else return true
  before = log[..log.size - 1]
  @allows_all(before) and @after_all(before).allows(last)
}

pub spec fn Audit.allows_ending(self, ending: Ending) -> Bool {
  if @running is some(rule) {
    line_taken = routing.line_taken(rule.steps, @lines, @now)
    has_failed = @actions.any(action => action is :failed(_, _, _))
    return ending.at == @now and match ending.outcome {
      :connected(line, number) => line_taken == line and @has_run(rule, number)
      :announced | :no_line => line_taken is none
        and rule.goto is none
        and routing.are_actions(@actions, rule.steps, @number, @lines, @now)
        and (ending.outcome is :no_line) == has_failed
      else => false
    }
  }

  match ending.outcome {
    :no_match(number) => number == @number and @winner() is none and @rivals().is_empty()
    :incomplete(number, _) => number == @number
    :looped(rule) | :too_many_returns(rule) => @winner() == rule
    :hung_up => true
    :connected(_, _) | :announced | :no_line => false
  }
}

pub spec fn keys_of(presses: [Press]) -> [Key] { presses.map(press => press.key) }

// The keys that the call hasn't taken.
pub spec fn Audit.keys_left(self) -> [Key] { @pending + keys_of(@presses) }

// Every entry is allowed, and so is the ending. The keys that are left are shown as too late.
pub spec fn Audit.passes(self, call: Call) -> Bool {
  last = @after_all(call.log)
  @allows_all(call.log) and call.unsent == last.keys_left() and match call.ending {
    some(ending) => last.allows_ending(ending)
    none => last.running is none and call.unsent.is_empty()
  }
}
