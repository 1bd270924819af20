// A dial plan: lines to send calls on, and nested contexts of rules.
import ./keys { Number }
import ./patterns { Pattern }
import ./source { Statement }

const default_timer = 4s

pub type LineId = index of Plan.lines
pub type ContextId = index of Plan.contexts

pub data Plan { lines: List<Text> = [], contexts: List<Context> = [] }

pub data Context {
  name: Text,
  parent: ContextId? = none,
  timer: Duration? = none,
  rules: List<Rule> = [],
}

// Every call holds lists of rules, so they're shared and not copied.
pub type Rule = Frozen<RuleBody>

// Where a rule begins among the plan's statements. This tells apart rules that are written alike.
pub type RuleId = Size

pub data RuleBody {
  id: RuleId,
  pattern: Pattern,
  is_immediate: Bool,
  line_number: Int,
  steps: List<Step> = [],
  goto: ContextId? = none,  // Where the call goes on if no step connects it.
}

pub type Step =
  | rewrite(Rewrite)          // This changes the number for all the later steps.
  | attempt(LineId, Rewrite)  // This rewrite is for the one line alone.
  | announce(Text)

// Takes `strip` keys off the front of a number, and then puts `prefix` there.
pub data Rewrite { strip: Size = 0, prefix: Number = [] }

pub fn Plan.find_line(self, name: Str) -> LineId? {
  LineId.at(@lines, try @lines.find_where(line => line == name))
}

pub fn Plan.find_context(self, name: Str) -> ContextId? {
  ContextId.at(@contexts, try @contexts.find_where(context => context.name == name))
}

pub fn Plan.read_line(self, statement: Statement, name: Str) -> LineId {
  @find_line(name) else fail statement.mistake("the plan has no line {name}")
}

pub fn Plan.read_context(self, statement: Statement, name: Str) -> ContextId {
  @find_context(name) else fail statement.mistake("the plan has no context {name}")
}

// The context itself, and then those around it, from the inside out.
fn Plan.enclosing(self, context: ContextId) -> List<ContextId> {
  var chain: List<ContextId> = [context]
  while @contexts[chain[chain.size - 1]].parent is some(parent) {
    decreases Int(chain[chain.size - 1])

    if parent >= chain[chain.size - 1] { panic("a context begins after the one around it") }
    chain.push(parent)
  }

  chain
}

pub spec fn Plan.all_rules(self) -> [Rule] { @contexts.flat_map(context => context.rules) }

// The rules that a caller in this context can reach. Where several match, the first one wins.
pub fn Plan.rules_in(self, context: ContextId) -> List<Rule> {
  claim every rule in result { @all_rules().has(rule) }

  @enclosing(context).flat_map(id => copy @contexts[id].rules)
}

pub fn Plan.timer_in(self, context: ContextId) -> Duration {
  @enclosing(context).filter_map(id => @contexts[id].timer).first() else default_timer
}
