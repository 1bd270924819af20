// Puts into words what happened to each call, and what each survey found.
//
// Only a name or an announcement can have characters that would upset a terminal, since the parsers
// allow none in a number or a pattern. Each has to go through one of the safe_ functions.
import printf
import unicode
import ./calls { Call, Entry, Event, Outcome, Wait }
import ./events { Session, Survey }
import ./keys { Key }
import ./plans { ContextId, LineId, Plan, Rule }
import ./routing { Action }
import ./surveys { Row, Span }
import ./visits { return_limit }

type Seconds = Decimal(6)

// The story of one call, with a line for each decision, or in a trace for each key too.
pub fn story(plan: Plan, session: Session, call: Call, is_trace: Bool) -> Text {
  who = "{safe_name(session.caller)} lifts in {name_context(plan, session.context)}"
  var lines: List<Text> = [
    "{who} at {seconds(session.lifted_at)} and dials {digits(call.dialled(session))}",
  ]
  for entry in if is_trace { call.log } else { decisions(call.log) } {
    lines.push(timed(entry.at, describe_event(plan, entry.event)))
  }

  if call.ending is some(ending) {
    lines.push(timed(ending.at, describe_outcome(plan, ending.outcome)))
  } else {
    lines.push(indented("", "left with a dial tone"))
  }

  uncounted = call.left_over + call.too_late
  if not uncounted.is_empty() {
    lines.push(indented("", "too late to count: {digits(uncounted)}"))
  }

  if not call.afterwards.is_empty() {
    lines.push(indented("", "pressed afterwards: {digits(call.afterwards)}"))
  }

  lines.join("\n") + "\n"
}

// Leaves out the single keys. A pattern such as 00X+ makes the same wait after every key, and only
// the last of those is kept.
fn decisions(log: [Entry]) -> List<Entry> {
  var kept = List<Entry>()
  for entry in log {
    if entry.event is :took_key(_, _) { continue }
    if entry.event is :waited(wait)
        and kept.last()?.event is some(:waited(earlier))
        and earlier.rule == wait.rule
        and earlier.rivals == wait.rivals {
      _ = kept.pop()
    }

    kept.push(entry)
  }

  kept
}

fn describe_event(plan: Plan, event: Event) -> Text {
  match event {
    :took_key(key, possible) => "key {digits([key])} leaves {list_rules(possible)}"
    :waited(wait) => describe_wait(wait)
    :ended_by_hash => "# ends the wait"
    :matched(rule, number) => "{digits(number)} matches {name_rule(rule)}"
    :acted(action) => describe_action(plan, action)
    :entered(context, number) => "goes to {name_context(plan, context)} with {digits(number)}"
  }
}

fn describe_wait(wait: Wait) -> Text {
  until = match wait.end {
    :next_key => "the next key"
    :timer => "the timer expires"
    :hang_up => "hanging up"
  }

  rivals = "{if wait.rivals.size == 1 { "rival" } else { "rivals" }} {list_rules(wait.rivals)}"
  "waits {seconds(wait.length)} until {until}: {name_rule(wait.rule)} has the {rivals}"
}

fn describe_action(plan: Plan, action: Action) -> Text {
  match action {
    :rewrote(number) => "rewritten to {digits(number)}"
    :announced(text) => "hears \"{safe_announcement(text)}\""
    :failed(line, status, offered) =>
      "can't send {digits(offered)} on {name_line(plan, line)}, which is {status.name}"
  }
}

fn describe_outcome(plan: Plan, outcome: Outcome) -> Text {
  match outcome {
    :connected(line, number) => "committed: sent {digits(number)} on {name_line(plan, line)}"
    :announced => "committed: an announcement only"
    :no_line => "committed, but no line could take it"
    :no_match(number) => "refused: no pattern fits {digits(number)}"
    :no_rules(context) => "refused: {name_context(plan, context)} has no rules"
    :incomplete(number, possible) =>
      "refused: the timer expired with {digits(number)} too short for {list_rules(possible)}"
    :looped(rule) => "refused: the plan loops back to {name_rule(rule)}"
    :too_many_returns(rule) => "refused: came back to {name_rule(rule)} {return_limit} times"
    :hung_up => "hangs up before the call is committed"
  }
}

// The callers whom the plan served badly, as the rows of three tables.
pub type Summary {
  calls: Int = 0,
  connected: Int = 0,
  pauses: List<List<Text>> = [],
  cut_off: List<List<Text>> = [],
  left_over: List<List<Text>> = [],
}

pub fn Summary.new() -> Summary { Summary {} }

pub fn Summary.add(edit self, session: Session, call: Call) {
  claim @cut_off.size == (old @cut_off).size + if call.is_cut_off() { 1 } else { 0 }

  who: List<Text> = [session.caller, seconds(session.lifted_at), digits(call.dialled(session))]
  @calls += 1
  for wait in call.needless_pauses {
    length = seconds(wait.length) + if wait.end is :hang_up { ", gave up" } else { "" }
    @pauses.push(who + [length, name_rule(wait.rule), list_rules(wait.rivals)])
  }

  var sent = "-"
  if call.ending?.outcome is some(:connected(_, number)) {
    @connected += 1
    sent = digits(number)
    if not call.left_over.is_empty() { @left_over.push(who + [sent, digits(call.left_over)]) }
  }

  if call.is_cut_off() { @cut_off.push(who + [sent, digits(call.too_late)]) }
}

pub fn Summary.text(self) -> Text {
  pauses = @pauses.size.with_noun("needless pause", "needless pauses")
  "{@calls.with_noun("call", "calls")}, {@connected.with_commas()} connected, {pauses}\n"
    + section("Needless pauses", ["pause", "matched", "rivals"], @pauses)
    + section("Cut off while still dialling", ["sent", "too late"], @cut_off)
    + section("Sent with keys left over", ["sent", "left over"], @left_over)
}

fn section(title: Str, headings: [Text], rows: [List<Text>]) -> Text {
  if rows.is_empty() { return "" }
  var table: List<List<Text>> = [["caller", "lifted", "dialled"]]
  table[0].extend(headings)
  table.extend(rows)
  "\n{title}\n{safe_table(table)}"
}

pub fn survey_text(plan: Plan, survey: Survey, rows: [Row]) -> Text {
  var table: List<List<Text>> = [["numbers", "count", "result", "matched", "pause", "rivals"]]
  var numbers = 0, connected = 0, paused = 0, with_unused = 0
  for row in rows {
    table.push(survey_cells(plan, row))
    numbers += row.count
    if row.finding.pause is not none { paused += row.count }
    if row.finding.result is :connected(_, unused_keys) {
      connected += row.count
      if unused_keys > 0 { with_unused += row.count }
    }
  }

  context = name_context(plan, survey.context)
  "Survey of {survey.pattern.text} in {context} at {seconds(survey.at)}\n"
    + "{numbers.with_noun("number")}, {connected.with_commas()} connected, "
    + "{paused.with_commas()} with a needless pause, {with_unused.with_commas()} with keys unused\n"
    + safe_table(table)
}

fn survey_cells(plan: Plan, row: Row) -> List<Text> {
  finding = row.finding
  [
    describe_span(row.numbers),
    row.count.with_commas(),
    describe_result(plan, row),
    if finding.matched.is_empty() { "-" } else { list_matched(finding.matched) },
    if finding.pause is some(pause) { seconds(pause.length) } else { "-" },
    if finding.pause is some(pause) { list_rules(pause.rivals) } else { "-" },
  ]
}

fn describe_span(span: Span) -> Text {
  first = digits(span.first)
  if span.first == span.last { first } else { "{first} to {digits(span.last)}" }
}

fn describe_result(plan: Plan, row: Row) -> Text {
  match row.finding.result {
    :connected(line, unused_keys) => "sent {describe_span(row.sent)} on {plan.lines[line]}"
      + if unused_keys > 0 { ", {unused_keys.with_noun("key")} unused" } else { "" }
    :announced => "announcement only"
    :no_line => "no line"
    :dial_tone => "dial tone"
    :no_match => "refused: no pattern"
    :incomplete => "refused: too short"
    :no_rules => "refused: no rules"
    :looped => "refused: loop"
    :too_many_returns => "refused: too many returns"
  }
}

// A rule that comes several times running is named once.
fn list_matched(rules: [Rule]) -> Text {
  var names = List<Text>()
  for run in rules.chunks_by(rule => rule.id) {
    names.push(
      name_rule(run[0]) + if run.size > 1 { " {run.size.with_commas()} times" } else { "" }
    )
  }

  names.join(", ")
}

fn timed(at: Duration, text: Str) -> Text { indented(seconds(at), text) }
fn indented(margin: Str, text: Str) -> Text { "{margin.pad_start(8)}  {text}" }

fn seconds(time: Duration) -> Text {
  "{Seconds.units(time.micros()).text().without_trailing_zeros()}s"
}

fn digits(number: [Key]) -> Text {
  if number.is_empty() { "nothing" } else { keys.spell(number) }
}

fn name_rule(rule: Rule) -> Text { "{rule.pattern.text} (plan:{rule.line_number})" }

fn list_rules(rules: [Rule]) -> Text {
  if rules.is_empty() { "nothing" } else { rules.map(rule => name_rule(rule)).join(", ") }
}

fn name_line(plan: Plan, line: LineId) -> Text { safe_name(plan.lines[line]) }
fn name_context(plan: Plan, context: ContextId) -> Text { safe_name(plan.contexts[context].name) }

// Shows each character that could upset a terminal as U+FFFD, even a direction mark.
fn safe_name(name: Str) -> Text { printf.replace_control_chars(name) }

// Does the same, but keeps the direction marks, which Hebrew and Arabic announcements need.
fn safe_announcement(text: Str) -> Text {
  var shown = ""
  for char in text.chars {
    is_mark = char is '\u{200e}' | '\u{200f}' | '\u{61c}'
    shown.push_char(if char.is_unsafe_to_print() and not is_mark { '\u{fffd}' } else { char })
  }

  shown
}

// format_table makes the cells safe itself. It leaves out the direction marks, and shows the other
// unsafe characters as U+FFFD. So a name goes into a cell as it was written, since safe_name would
// make its marks show.
fn safe_table(rows: [List<Text>]) -> Text { unicode.format_table(rows, []) }
