// Which lines can take a call, at any time.
import ./plans { LineId }

pub type Status = up | busy | down
pub data Change { at: Duration, line: LineId, status: Status }

// A change, and its position among those that were given.
type Entry { change: Change, position: Size }

fn Entry.is_before(self, other: Entry) -> Bool {
  (@change.at, @position) < (other.change.at, other.position)
}

// The changes that were given, filed by line, and in order of time.
pub type Availability {
  by_line: Map<LineId, List<Entry>>,
  pub readonly given: ProofOnly<List<Change>>,
}
  claim every line, entries in @by_line {
    every entry in entries {
      entry.change.line == line and @given.get(entry.position) == entry.change
    }
  }
  claim every _, entries in @by_line { entries.sorted((a, b) => a.is_before(b)) }
  claim every position, change in @given {
    @by_line.get(change.line) is some(entries) and entries.any(entry => entry.position == position)
  }

pub fn Availability.new(changes: [Change]) -> Availability {
  claim result.given == changes

  var entries =
    List.filled_by(changes.size, position => Entry { change: changes[position], position })
  entries.sort_with((a, b) => a.is_before(b))
  Availability { by_line: entries.group_by(entry => entry.change.line), given: proof_only(changes) }
}

// A change counts from its own instant.
spec fn has_happened(change: Change, line: LineId, at: Duration) -> Bool {
  change.line == line and change.at <= at
}

// Where the line's latest change is. Of those at the same instant, the last one given counts.
spec fn find_latest(changes: [Change], line: LineId, at: Duration) -> Int? {
  claim match result {
    some(found) => 0 <= found < changes.size
      and has_happened(changes[found], line, at)
      and every position, change in changes {
        if has_happened(change, line, at) {
          change.at < changes[found].at or (change.at == changes[found].at and position <= found)
        }
      }
    none => every change in changes { not has_happened(change, line, at) }
  }

  last = changes.last() else return none
  found = find_latest(changes[..changes.size - 1], line, at)
  is_later = found is not some(earlier) or changes[earlier].at <= last.at
  if has_happened(last, line, at) and is_later { changes.size - 1 } else { found }
}

// A line is up until its first change.
pub spec fn Availability.given_status(self, line: LineId, at: Duration) -> Status {
  if find_latest(@given, line, at) is some(found) { @given[found].status } else { :up }
}

pub fn Availability.status(self, line: LineId, at: Duration) -> Status {
  claim result == @given_status(line, at)

  entries = @by_line.get(line) else return :up
  past = entries[..entries.partition_point(entry => entry.change.at <= at)]
  past.last()?.change.status else :up
}

test "a line has the status of its latest change, whatever order they're given in" {
  var plan = plans.Plan()
  for name in ["cable", "radio"] { plan.add_line(name) }
  cable = LineId.at(plan.lines, 0)
  availability = Availability([
    Change { at: 5s, line: cable, status: :up },
    Change { at: 5s, line: cable, status: :busy },
    Change { at: 2s, line: cable, status: :down },
  ])
  expect availability.status(cable, 1999ms) == :up
  expect availability.status(cable, each(2s, 4999ms)) == :down
  expect availability.status(cable, each(5s, 1h)) == :busy
  expect availability.status(LineId.at(plan.lines, 1), 3s) == :up
}
