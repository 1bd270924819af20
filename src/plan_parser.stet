// Reads the text of a plan, and refuses one that a call couldn't safely follow.
import ./patterns
import ./plans { ContextId, Plan, Rewrite, RuleBody, Step }
import ./source { Statement }

// A rule whose `}` hasn't come yet. `shortest` is the fewest keys that its number can have after
// the steps so far.
type OpenRule { rule: RuleBody, shortest: Int }
  claim @shortest == plans.size_after(@rule.steps, @rule.pattern.min_size())

// A context whose `}` hasn't come yet, and the line of its `{`.
type OpenContext { id: ContextId, line_number: Int }

pub fn parse(text: Str) -> Plan {
  statements = source.statements(text)
  var plan = declare_names(statements), contexts = List<OpenContext>(), open_rule: OpenRule? = none
  for statement in statements {
    if edit open_rule is some(open) {
      if statement.words is ["}"] {
        add_rule(edit plan, contexts[contexts.size - 1].id, open.rule)
        open_rule = none
      } else {
        open.add_step(plan, statement)
      }
    } else {
      open_rule = parse_outside_rule(edit plan, edit contexts, statement)
    }
  }

  if (open_rule?.rule.line_number else contexts.last()?.line_number) is some(line_number) {
    fail source.Mistake { line_number, message: `this { has no }` }
  }

  plan
}

// Names are collected first, so that a rule can use a line or a context that's declared below it.
fn declare_names(statements: [Statement]) -> Plan {
  var plan = Plan()
  for statement in statements {
    if statement.words is ["line", name] {
      if plan.find_line(name) is not none {
        fail statement.mistake("line {name} is declared twice")
      }

      plan.add_line(statement.read_name(name))
    } else if statement.words is ["context", name, "\{"] {
      if plan.find_context(name) is not none {
        fail statement.mistake("context {name} is declared twice")
      }

      plan.add_context(statement.read_name(name))
    }
  }

  plan
}

// Returns the rule that the statement opens, if it opens one.
fn parse_outside_rule(
  edit plan: Plan,
  edit contexts: List<OpenContext>,
  statement: Statement,
) -> OpenRule? {
  inside = contexts.last()?.id
  match (statement.words, inside) {
    (["line", _], none) => {}
    (["context", name, "\{"], _) => {
      id = plan.read_context(statement, name)
      if inside is some(outer) { plan.nest(id, outer) }
      contexts.push(OpenContext { id, line_number: statement.line_number })
    }
    (_, none) => fail statement.mistake(`expected line NAME or context NAME {`)
    (["}"], _) => { _ = contexts.pop() }
    (["timer", word], some(id)) => set_timer(edit plan, id, statement, word)
    ([pattern, "\{"], _) => return begin_rule(statement, pattern, is_immediate: false)
    ([pattern, "immediate", "\{"], _) => return begin_rule(statement, pattern, is_immediate: true)
    else => fail statement.mistake(
      `expected PATTERN {, PATTERN immediate {, timer TIME, context NAME { or }`
    )
  }

  none
}

fn set_timer(edit plan: Plan, id: ContextId, statement: Statement, word: Str) {
  context = plan.contexts[id]
  if context.timer is not none { fail statement.mistake("{context.name} already has a timer") }
  timer = statement.read_time(word)
  if timer == 0s {
    fail statement.mistake("a timer of 0s leaves no time for a second key")
  }

  plan.set_timer(id, timer)
}

fn begin_rule(statement: Statement, word: Str, is_immediate: Bool) -> OpenRule {
  pattern = patterns.parse(word) catch e { fail statement.mistake("{word}: {e.message}") }
  shortest = pattern.min_size()
  OpenRule { rule: RuleBody(pattern, is_immediate, statement.line_number), shortest }
}

fn add_rule(edit plan: Plan, context: ContextId, take rule: RuleBody) {
  if rule.goto is none and rule.steps.all(step => step is :rewrite(_)) {
    message = "this rule needs a try, an announce or a goto"
    fail source.Mistake { line_number: rule.line_number, message }
  }

  plan.add_rule(context, rule)
}

fn OpenRule.add_step(edit self, plan: Plan, statement: Statement) {
  if @rule.goto is not none {
    fail statement.mistake("expected }, since a goto ends its rule")
  }

  match statement.words {
    ["strip" | "prefix", ..] => {
      rewrite = parse_rewrite(statement, statement.words, @shortest)
      @shortest += rewrite.prefix.size - rewrite.strip
      @rule.add_step(:rewrite(rewrite))
    }
    ["try", name, ..] => {
      line = plan.read_line(statement, name)
      @rule.add_step(:attempt(line, parse_rewrite(statement, statement.words[2..], @shortest)))
    }
    ["announce", word] if word.starts_with("\"") => {
      @rule.add_step(:announce(word.trim_chars("\"")))
    }
    ["goto", name] => @rule.goto = plan.read_context(statement, name)
    else => fail statement.mistake(
      `expected strip N, prefix KEYS, try LINE, announce "TEXT", goto CONTEXT or }`
    )
  }
}

fn parse_rewrite(statement: Statement, words: [Str], shortest: Int) -> Rewrite {
  var rewrite = Rewrite {}, rest = words
  if rest is ["strip", word, ..] {
    count = word.parse_digits(10) else fail statement.mistake("expected a count, but found {word}")
    if count > shortest {
      fail statement.mistake("can't strip {count} from a number that may have only {shortest}")
    }

    rewrite.strip = count
    rest = rest[2..]
  }

  match rest {
    [] => {}
    ["prefix", word] => rewrite.prefix = statement.read_number(word)
    else => fail statement.mistake("expected strip N, prefix KEYS or both, in that order")
  }

  rewrite
}
