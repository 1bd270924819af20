// Decides whether a call may come back to a rule, with no key press or timer expiry in between.
import ./keys { Number }
import ./queues { Queue }

// The return that's refused. Those before it are followed.
pub const return_limit = 10

// The number that a rule matched, and the keys still to be taken after it. Time stands still
// between visits, so these settle all that the call does next.
pub data Visit { number: Number, queue: Queue }

fn Visit.size(self) -> Int { @number.size + @queue.size }

fn Visit.repeats(self, earlier: Visit) -> Bool {
  @number == earlier.number and @queue.has_same_keys(earlier.queue)
}

// The visits to one rule that were followed, the size of the shortest, and the returns that count.
pub type Visits { followed: List<Visit> = [], shortest: Int? = none, returns: Int = 0 }

pub type Admission = admitted | repeated | too_many_returns

pub fn Visits.new() -> Visits { Visits {} }

pub fn Visits.admit(edit self, take visit: Visit) -> Admission {
  if @shortest is some(shortest) and visit.size() >= shortest {
    if @followed.any(earlier => visit.repeats(earlier)) { return :repeated }
    if @returns + 1 == return_limit { return :too_many_returns }
    @returns += 1
  } else {
    @shortest = visit.size()  // A number can't get shorter for ever, so this needn't count.
  }

  @followed.push(visit)
  :admitted
}
