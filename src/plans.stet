// A dial plan: lines to send calls on, and nested contexts of rules.
import ./keys { Key, Number }
import ./patterns { Pattern }
import ./source { Statement, Time }

const default_timer = 4s

pub type Timer = Time where it > 0s

pub type LineId = index of Plan.lines
pub type ContextId = index of Plan.contexts

pub type Plan { pub readonly lines: List<Text> = [], pub readonly contexts: List<Context> = [] }
  // A rule's id says where it is, so no two rules share one.
  claim every at, context in @contexts {
    every position, rule in context.rules { rule.id == RuleId { context: at, position } }
  }
  // A context begins after the one around it, so none are nested in a circle.
  claim every at, context in @contexts {
    if context.parent is some(parent) { Int(parent) < at }
  }

pub data Context {
  name: Text,
  parent: ContextId? = none,
  timer: Timer? = none,
  rules: List<Rule> = [],
}

// Every call holds lists of rules, so both are shared and not copied.
pub type Rule = Frozen<RuleBody>
pub type Rules = Frozen<List<Rule>>

// Where a rule is in the plan. This tells apart rules that are written alike.
pub data RuleId { context: Size, position: Size }

pub type RuleBody {
  pub readonly id: RuleId = RuleId { context: 0, position: 0 },  // Plan.add_rule sets this.
  pub readonly pattern: Pattern,
  pub is_immediate: Bool,
  pub line_number: Int,
  pub readonly steps: List<Step> = [],
  pub goto: ContextId? = none,  // Where the call goes on if no step connects it.
}
  // No step strips more keys than it will find, even if the shortest number was dialled.
  claim every at, step in @steps {
    step.stripped() <= size_after(@steps[..at], @pattern.min_size())
  }

pub type Step =
  | rewrite(Rewrite)          // This changes the number for all the later steps.
  | attempt(LineId, Rewrite)  // This rewrite is for the one line alone.
  | announce(Text)

// Takes `strip` keys off the front of a number, and then puts `prefix` there.
pub data Rewrite { strip: Size = 0, prefix: Number = [] }

pub spec fn Step.stripped(self) -> Int {
  if self is :rewrite(rewrite) | :attempt(_, rewrite) { rewrite.strip } else { 0 }
}

// How many keys a number of this size has after the steps.
pub spec fn size_after(steps: [Step], size: Int) -> Int {
  size + steps.sum(step => if step is :rewrite(rewrite) {
    rewrite.prefix.size - rewrite.strip
  } else {
    0
  })
}

pub fn RuleBody.new(take pattern: Pattern, is_immediate: Bool, line_number: Int) -> RuleBody {
  RuleBody { pattern, is_immediate, line_number }
}

pub fn RuleBody.add_step(edit self, take step: Step) {
  proved require step.stripped() <= size_after(@steps, @pattern.min_size())

  @steps.push(step)
}

pub fn Plan.new() -> Plan { Plan {} }

pub fn Plan.add_line(edit self, take name: Text) { @lines.push(name) }
pub fn Plan.add_context(edit self, take name: Text) { @contexts.push(Context { name }) }

pub fn Plan.nest(edit self, inner: ContextId, outer: ContextId) {
  require outer < inner

  @contexts[inner].parent = outer
}

pub fn Plan.set_timer(edit self, context: ContextId, timer: Timer) {
  @contexts[context].timer = timer
}

pub fn Plan.add_rule(edit self, context: ContextId, take rule: RuleBody) {
  rule.id = RuleId { context: Int(context), position: @contexts[context].rules.size }
  @contexts[context].rules.push(Frozen.of(rule))
}

pub fn Plan.find_line(self, name: Str) -> LineId? {
  LineId.at(@lines, try @lines.find_where(line => line == name))
}

pub fn Plan.find_context(self, name: Str) -> ContextId? {
  ContextId.at(@contexts, try @contexts.find_where(context => context.name == name))
}

pub fn Plan.read_line(self, statement: Statement, name: Str) -> LineId {
  @find_line(name) else fail statement.mistake("the plan has no line {name}")
}

pub fn Plan.read_context(self, statement: Statement, name: Str) -> ContextId {
  @find_context(name) else fail statement.mistake("the plan has no context {name}")
}

pub spec fn Plan.all_rules(self) -> [Rule] { @contexts.flat_map(context => context.rules) }

// A context has its own rules, and then those of the context around it.
pub spec fn Plan.reach(self, id: ContextId) -> [Rule] {
  decreases Int(id)
  claim every rule in result { @all_rules().has(rule) }

  context = @contexts.get(Int(id)) else return []
  context.rules + if context.parent is some(parent) { @reach(parent) } else { [] }
}

// A context has its own timer, or else that of the context around it, or else 4s.
pub spec fn Plan.nearest_timer(self, id: ContextId) -> Timer {
  decreases Int(id)

  context = @contexts.get(Int(id)) else return 4s
  context.timer else if context.parent is some(parent) { @nearest_timer(parent) } else { 4s }
}

// The rules that a caller in this context can reach. Where several match, the first one wins.
pub fn Plan.rules_in(self, context: ContextId) -> List<Rule> {
  claim result == @reach(context)

  var rules = copy @contexts[context].rules, inner = context
  while @contexts[inner].parent is some(outer) {
    decreases Int(inner)
    invariant rules + (if @contexts[inner].parent is some(next) { @reach(next) } else { [] })
      == @reach(context)

    rules.extend(@contexts[outer].rules)
    inner = outer
  }

  rules
}

pub fn Plan.timer_in(self, context: ContextId) -> Timer {
  claim result == @nearest_timer(context)

  var inner = context
  loop {
    decreases Int(inner)

    if @contexts[inner].timer is some(timer) { return timer }
    inner = @contexts[inner].parent else return default_timer
  }
}

// No outer rule takes a number that one of the caller's own context matches.
pub proof fn own_rules_come_first(plan: Plan, context: ContextId, number: [Key]) {
  require Int(context) < plan.contexts.size

  spec own = plan.contexts[context].rules
  claim if own.first_where(rule => rule.pattern.matches(number)) is some(first) {
    plan.reach(context).first_where(rule => rule.pattern.matches(number)) == first
  }
}

// One rule's visits are never taken for another's.
pub proof fn ids_tell_rules_apart(plan: Plan, a: Rule, b: Rule) {
  claim if plan.all_rules().has(a) and plan.all_rules().has(b) and a.id == b.id { a == b }
}
