// Decides whether a call may come back to a rule, with no key press or timer expiry in between.
import ./keys { Key, Number }
import ./plans { Rule, RuleId }
import ./queues { Queue }

// The return that's refused. Those before it are followed.
pub const return_limit = 10

// The number that a rule matched, and the keys still to be taken after it. Time stands still
// between visits, so these settle all that the call does next.
pub data Visit { number: Number, queue: Queue }

fn Visit.size(self) -> Int { @number.size + @queue.size }

fn Visit.repeats(self, earlier: Visit) -> Bool {
  @number == earlier.number and @queue.has_same_keys(earlier.queue)
}

// The visits to one rule that were followed, the size of the shortest, and the returns that count.
pub type Visits { followed: List<Visit> = [], shortest: Int? = none, returns: Int = 0 }
  claim match @shortest {
    some(size) => @followed.any(visit => visit.arrival().size() == size)
      and @followed.all(visit => visit.arrival().size() >= size)
    none => @followed.is_empty()
  }
  claim @returns == counted_returns(@followed.map(visit => visit.arrival())) and @returns < 10

// A visit as the claims see it, with its queue written out.
pub spec data Arrival { number: List<Key>, pending: List<Key> }

spec fn Arrival.size(self) -> Int { @number.size + @pending.size }
pub spec fn Visit.arrival(self) -> Arrival { Arrival { number: @number, pending: @queue.keys() } }
pub spec fn Visits.arrivals(self) -> [Arrival] { @followed.map(visit => visit.arrival()) }

// Whether a return counts toward the limit.
spec fn counts(arrival: Arrival, before: [Arrival]) -> Bool {
  any earlier in before { arrival.size() >= earlier.size() }
}

spec fn counted_returns(arrivals: [Arrival]) -> Int {
  last = arrivals.last() else return 0
  before = arrivals[..arrivals.size - 1]
  counted_returns(before) + if counts(last, before) { 1 } else { 0 }
}

// A repeat is refused as a loop, and otherwise the tenth return that counts is refused.
pub spec fn admission(arrival: Arrival, before: [Arrival]) -> Admission {
  if before.has(arrival) { return :repeated }
  if counted_returns(before + [arrival]) == 10 { :too_many_returns } else { :admitted }
}

pub spec fn Visits.has_any(self) -> Bool { @shortest is not none }

// After the first visit, at most this many more are followed.
spec fn Visits.left(self) -> Int {
  claim result >= 0

  if @shortest is some(size) { size + 9 - @returns } else { 0 }
}

pub type Admission = admitted | repeated | too_many_returns

pub fn Visits.new() -> Visits { Visits {} }

pub fn Visits.admit(edit self, take visit: Visit) -> Admission {
  spec arrival = (old visit).arrival()
  spec before = (old self).arrivals()
  claim result == admission(arrival, before)
  claim @arrivals() == if result is :admitted { before + [arrival] } else { before }

  // No rule can be followed for ever.
  claim @has_any()
  claim if (old self).has_any() and result is :admitted { @left() < (old self).left() }

  if @shortest is some(shortest) and visit.size() >= shortest {
    if @followed.any(earlier => visit.repeats(earlier)) { return :repeated }
    if @returns + 1 == return_limit { return :too_many_returns }
    @returns += 1
  } else {
    @shortest = visit.size()  // A number can't get shorter for ever, so this needn't count.
  }

  @followed.push(visit)
  :admitted
}

// This and `unvisited` measure how much further a call can go.
pub spec fn returns_left(visited: Map<RuleId, Visits>) -> Int {
  visited.values().sum(visits => visits.left())
}

pub spec fn unvisited(rules: [Rule], visited: Map<RuleId, Visits>) -> Int {
  rules.count(rule => not visited.has(rule.id))
}

pub proof fn first_visit_leaves_fewer(
  rules: [Rule],
  rule: Rule,
  before: Map<RuleId, Visits>,
  after: Map<RuleId, Visits>,
) {
  require every id: RuleId { after.has(id) == (before.has(id) or id == rule.id) }
  claim unvisited(rules, after) <= unvisited(rules, before)
  claim if rules.has(rule) and not before.has(rule.id) {
    unvisited(rules, after) < unvisited(rules, before)
  }

  if rules.size > 0 {
    first_visit_leaves_fewer(rules[..rules.size - 1], rule, before, after)
  }
}
