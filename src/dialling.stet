// Follows a number a key at a time, and decides whether its call goes now or waits.
import ./keys { Key, Number }
import ./patterns
import ./plans { Rule, Rules }

// `rules` is those of the caller's context, in order of precedence.
pub type Dialling {
  pub readonly rules: Rules,
  pub readonly number: Number,
  pub readonly possible: Rules,
  whole: Rule?,  // These two are kept so that a verdict doesn't have to look through the rules.
  rivals: Rules,
}
  // A pattern is dropped exactly when the number can no longer become one that it matches.
  claim @possible.value == @rules.filter(rule => rule.pattern.is_possible(@number))
  claim @whole == @possible.first_where(rule => rule.pattern.min_size() <= @number.size)
  claim @rivals.value == @possible.filter(rule => rule.pattern.has_room_after(@number.size))

pub type Verdict =
  | commit(Rule)
  | pause(Rule, rivals: Rules)  // The number is whole, but a longer one could match.
  | incomplete                  // Only a longer number could match.
  | no_match

pub fn Dialling.new(take rules: List<Rule>) -> Dialling {
  claim result.number.is_empty() and result.rules.value == old rules

  all = Frozen.of(rules)
  Dialling { rules: all, number: [], possible: all, whole: none, rivals: all }
}

pub fn Dialling.press(edit self, key: Key) {
  claim @number == old @number + [key] and @rules == old @rules

  proof filter_twice(
    @rules,
    rule => rule.pattern.is_possible(@number),
    rule => rule.pattern.allows(@number.size, key),
    rule => rule.pattern.is_possible(@number + [key]),
  )
  @possible = Frozen.of(@possible.filter(rule => rule.pattern.allows(@number.size, key)))
  @number.push(key)
  @whole = @possible.first_where(rule => rule.pattern.min_size() <= @number.size)
  @rivals = Frozen.of(@possible.filter(rule => rule.pattern.has_room_after(@number.size)))
}

// `is_wait_over` says that the timer has just expired, or that a # has ended the wait as if it had.
pub fn Dialling.verdict(self, is_wait_over: Bool) -> Verdict {
  spec winner = @rules.first_where(rule => rule.pattern.matches(@number))
  spec longer = @rules.filter(rule => rule.pattern.matches_longer(@number))
  claim match result {
    :commit(rule) => winner == rule and (longer.is_empty() or rule.is_immediate or is_wait_over)
    :pause(rule, rivals) => winner == rule
      and rivals.value == longer
      and not (longer.is_empty() or rule.is_immediate or is_wait_over)
    :incomplete => winner is none and not longer.is_empty()
    :no_match => winner is none and longer.is_empty()
  }

  claim if result is :no_match and @number.is_empty() { @rules.is_empty() }

  dialled = @number.size
  prove every rule in @rules {
    rule.pattern.matches_longer(@number)
      == (rule.pattern.is_possible(@number) and rule.pattern.has_room_after(dialled))
  } by {
    patterns.room_means_longer(rule.pattern, @number)
  }

  proof filter_twice(
    @rules,
    rule => rule.pattern.is_possible(@number),
    rule => rule.pattern.has_room_after(dialled),
    rule => rule.pattern.matches_longer(@number),
  )
  whole = @whole else return if @rivals.is_empty() { :no_match } else { :incomplete }
  if @rivals.is_empty() or whole.is_immediate or is_wait_over {
    :commit(whole)
  } else {
    :pause(whole, @rivals)
  }
}

// Whether the key ends a wait. A # that a rival has next doesn't, since the caller could still be
// dialling that number.
pub fn Dialling.is_ended_by(self, key: Key) -> Bool {
  claim result
    == (key is :hash
      and @verdict(is_wait_over: false) is :pause(_, _)
      and every rule in @rules { not rule.pattern.is_possible(@number + [key]) })

  key is :hash
    and @verdict(is_wait_over: false) is :pause(_, rivals)
    and not rivals.any(rival => rival.pattern.allows(@number.size, key))
}

// A caller who is partway through a number that the plan knows is never refused, and while the
// timer runs, only an immediate rule can send them somewhere else.
pub proof fn lets_the_caller_finish(dialling: Dialling, wanted: Rule, rest: [Key]) {
  require dialling.rules.has(wanted), rest.size > 0, wanted.pattern.matches(dialling.number + rest)
  claim match dialling.verdict(is_wait_over: false) {
    :commit(rule) => rule.is_immediate
    :pause(_, rivals) => rivals.has(wanted)
    :incomplete => true
    :no_match => false
  }
}

proof fn filter_twice<T: Exact>(
  items: [T],
  first: fn(T) -> Bool,
  second: fn(T) -> Bool,
  both: fn(T) -> Bool,
) {
  require every item in items { both(item) == (first(item) and second(item)) }
  claim items.filter(first).filter(second) == items.filter(both)

  if items.size > 0 { filter_twice(items[..items.size - 1], first, second, both) }
}
