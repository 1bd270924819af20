// The keys that a call still has to take.
import ./keys { Key, Number }

// Every visit to a rule keeps the queue as it was then, so this is a linked list, whose copies
// share their keys.
pub type Queue { pub readonly size: Size = 0, front: Frozen<Link>? = none }
  claim @size == if @front is some(link) { link.rest.size + 1 } else { 0 }

type Link { key: Key, rest: Queue }

pub spec fn Queue.keys(self) -> [Key] {
  claim result.size == @size

  link = @front else return []
  [link.key] + link.rest.keys()
}

pub fn Queue.new(number: [Key]) -> Queue {
  claim result.keys() == number

  var queue = Queue {}
  queue.put_in_front(number)
  queue
}

pub fn Queue.is_empty(self) -> Bool { @size == 0 }

pub fn Queue.put_in_front(edit self, number: [Key]) {
  claim @keys() == number + (old self).keys()

  for key in reverse number {
    self = Queue { size: @size + 1, front: Frozen.of(Link { key, rest: self }) }
  }
}

pub fn Queue.pop(edit self) -> Key? {
  claim (old self).keys() == if result is some(key) { [key] + @keys() } else { [] }
  claim if result is none { @is_empty() }

  link = copy try @front
  self = link.rest
  link.key
}

pub fn Queue.list(self) -> Number {
  claim result == @keys()

  var rest = copy self, number = Number()
  while rest.pop() is some(key) { number.push(key) }

  number
}

// Use this and not ==, which would run out of stack on a long queue.
pub fn Queue.has_same_keys(self, other: Queue) -> Bool {
  claim result == (@keys() == other.keys())

  if @size != other.size { return false }
  var mine = copy self, theirs = copy other
  while mine.pop() is some(key) {
    invariant mine.size == theirs.size
    invariant (mine.keys() == theirs.keys()) == (@keys() == other.keys())

    if theirs.pop() != key { return false }
  }

  true
}
