// How an Exchange agrees with the audit of its log, for the proof that `play` passes it.
part of calls

// The call is taking keys, and has the context and the number that its log says.
spec fn Exchange.is_dialling(self) -> Bool {
  @call.ending is none
    and @call.left_over.is_empty()
    and @call.too_late.is_empty()
    and @call.afterwards.is_empty()
    and @audit.running is none
    and @audit.context == @context
    and @audit.number == @dialling.number
    and identical(@audit.rules(), @dialling.rules.value)
}

// The call is where its log says, with these keys in its queue.
spec fn Exchange.is_at(self, queued: [Key]) -> Bool {
  @audit.context == @context
    and @audit.presses == @to_come
    and @audit.pending == @call.left_over + queued
    and match @call.ending {
      some(ending) => @audit.allows_ending(ending) and @has_sorted_late_keys(ending.at)
      none => @is_dialling()
    }
}

// Each press that the call didn't take is too late or pressed afterwards, as the audit says.
spec fn Exchange.has_sorted_late_keys(self, ended_at: Duration) -> Bool {
  @call.too_late + @call.afterwards == audit.keys_of(@audit.presses)
    and @audit.allows_late_keys(@call, ended_at)
}

// The call has done all that it can until the caller moves or the timer expires.
spec fn Exchange.is_settled(self) -> Bool {
  @is_at([])
    and if @call.ending is none {
      @audit.is_idle() and @since == @audit.now and is_in_range(@audit)
    }
}

// The call's record says what came of its waits so far.
spec fn Exchange.has_noted_waits(self) -> Bool {
  @call.needless_pauses == @audit.needless_pauses(@call.ending)
    and if @call.ending is some(ending) {
      ending.has_timed_out == @audit.has_timed_out(ending.outcome)
    }
}

// If the call has ended, it was the plan that ended it, at this instant.
spec fn Exchange.ends_only_at(self, now: Duration) -> Bool {
  if @call.ending is some(ending) {
    ending.at == now
      and ending.outcome is not :hung_up | :incomplete(_, _)
      and not ending.has_timed_out
  }
}

// No time has passed between these, and no key has been pressed.
spec fn is_same_instant(audit: Audit, earlier: Audit) -> Bool {
  audit.now == earlier.now
    and audit.has_expired == earlier.has_expired
    and audit.has_hash == earlier.has_hash
    and audit.presses == earlier.presses
    and audit.sat_through == earlier.sat_through
}

// Each rule's visits are those that the log shows.
spec fn has_visits(audit: Audit, visited: Map<RuleId, Visits>) -> Bool {
  every id: RuleId {
    audit.arrivals_at(id) == if visited.get(id) is some(each) { each.arrivals() } else { [] }
  }
}

// The timer expires at most once before the next key, so no sum of times is ever clamped.
spec fn is_in_range(audit: Audit) -> Bool {
  0s <= audit.now <= if audit.has_expired { max_time * 2 } else { max_time }
}

spec fn Exchange.is_held_back(self) -> Bool {
  @call.ending is none and @dialling.verdict(is_wait_over: false) is :pause(_, _)
}
