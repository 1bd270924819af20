// Remembers what the first keys of a number leave possible, so that the numbers which begin alike
// aren't each held against all the rules of a long plan.
import ./dialling { Dialling }
import ./keys { Key, Number }
import ./plans { ContextId, Plan }

// It's quicker to look through this many rules than to look a number up.
const few_rules = 16

// Space is counted in words of memory. A memo has this much room, and more for each rule that one
// context reaches. When it's full it starts again, so it doesn't grow with the numbers dialled.
const least_room = 500_000
const room_for_each_rule = 64
const entry_overhead = 32

pub type Memo {
  pub readonly plan: ProofOnly<Plan>,
  known: Map<(ContextId, Number), Dialling> = Map(),
  used: Int = 0,
  room: Int = least_room,
}
  // Nothing that's remembered differs from what would be worked out.
  claim every id, dialling in @known {
    dialling.rules.value == @plan.reach(id.0) and dialling.number == id.1
  }
  claim every method { identical(@plan, old @plan) }

pub fn Memo.new(plan: Plan) -> Memo {
  claim identical(result.plan, plan)

  Memo { plan: proof_only(plan) }
}

// Begins a number in the context.
pub fn Memo.start(edit self, plan: Plan, context: ContextId) -> Dialling {
  proved require identical(@plan, plan)
  claim result.rules.value == plan.reach(context) and result.number.is_empty()

  if @known.get((context, [])) is some(known) { return known }
  dialling = Dialling(plan.rules_in(context))
  @remember(context, dialling)
  dialling
}

// Adds a key to a number that began in the context.
pub fn Memo.press(edit self, context: ContextId, edit dialling: Dialling, key: Key) {
  proved require dialling.rules.value == @plan.reach(context)
  claim dialling.number == old dialling.number + [key] and dialling.rules == old dialling.rules

  // A lookup reads the whole number, which may be far longer than the list of rules.
  if dialling.possible.size <= few_rules + dialling.number.size { return dialling.press(key) }

  if @known.get((context, dialling.number + [key])) is some(known) {
    dialling = copy known
  } else {
    dialling.press(key)
    @remember(context, dialling)
  }
}

fn Memo.remember(edit self, context: ContextId, dialling: Dialling) {
  proved require dialling.rules.value == @plan.reach(context)

  @room = max(@room, least_room + room_for_each_rule * dialling.rules.size)
  if @used > @room {
    @known.clear()
    @used = 0
  }

  @known[(context, dialling.number)] = dialling
  @used += entry_overhead + dialling.number.size + 2 * dialling.possible.size
}
