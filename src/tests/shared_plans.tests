// The plans that several tests use. A report names a rule by its line, so a line that's added here
// changes what those tests expect.

pub const island_plan: Str = embed "../../examples/island.plan"
pub const morning_events: Str = embed "../../examples/morning.events"
pub const morning_report: Str = embed "../../examples/morning.report"

// Four-digit numbers are gaining the prefix 52, so the old ones from 5220 to 5259 look like the
// start of a new one. `first` goes on line 3, the new numbers' rule on line 4, the old numbers' on
// line 5, and `last` from line 6 on.
pub fn old_and_new_numbers(
  old_steps: Str = "prefix 52; goto island",
  first: Str = "",
  last: Str = "",
) -> Text {
  """
    line town
    context island \{
      timer 4s; {first}
      52[2-5]XXX \{ try town }
      [2-5]XXX \{ {old_steps} }
      {last}
    }
    """
}

// The same numbers, each a line further down, and a hotel whose rules begin on line 9.
pub fn island_with_hotel(rules: [Str]) -> Text {
  "line desk\n" + old_and_new_numbers(last: "context hotel \{\ntimer 2s\n{rules.join("\n")}\n}")
}

pub const front_desk = `0 { try desk }`
pub const rooms = `0XX { try desk strip 1 }`
pub const outside_line = `8 immediate { strip 1; goto island }`

// Every number that it takes could be the start of a longer one.
pub const overseas = """
  line cable
  line satellite
  context island \{
    timer 4s
    00ZXXXXX+ \{
      try cable strip 2 prefix 011
      try satellite prefix 0
      announce "All overseas lines are busy"
    }
  }
  """

// It forgets to strip the 6, which is then left over.
pub const six_for_emergencies = """
  line a
  context c \{
    6 \{ prefix 999; goto c }
    999 \{ try a }
  }
  """
