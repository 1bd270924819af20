// Which lines can take a call, at any time.
import ./plans { LineId }

pub type Status = up | busy | down
pub data Change { at: Duration, line: LineId, status: Status }

// Each line's changes are in order of time.
pub type Availability { changes: Map<LineId, List<Change>> }

pub fn Availability.new(changes: [Change]) -> Availability {
  Availability { changes: changes.sorted_by(change => change.at).group_by(change => change.line) }
}

// A change counts from its own instant, and a line is up until its first one.
pub fn Availability.status(self, line: LineId, at: Duration) -> Status {
  changes = @changes.get(line) else return :up
  past = changes[..changes.partition_point(change => change.at <= at)]
  past.last()?.status else :up
}

test "a line has the status of its latest change, whatever order they're given in" {
  plan = plans.Plan { lines: ["cable", "radio"] }
  cable = LineId.at(plan.lines, 0)
  availability = Availability([
    Change { at: 5s, line: cable, status: :up },
    Change { at: 5s, line: cable, status: :busy },
    Change { at: 2s, line: cable, status: :down },
  ])
  expect availability.status(cable, 1999ms) == :up
  expect availability.status(cable, each(2s, 4999ms)) == :down
  expect availability.status(cable, each(5s, 1h)) == :busy
  expect availability.status(LineId.at(plan.lines, 1), 3s) == :up
}
