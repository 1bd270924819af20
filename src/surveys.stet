// Plays each number of a survey as a call of its own, and gathers those that fare alike into rows.
import ./availability { Availability }
import ./calls { Call }
import ./events { Press, Session, Survey }
import ./keys { Key, Number }
import ./plans { LineId, Plan, Rule }

// A run of a survey's numbers. If they aren't connected, what they sent is empty.
pub data Row { numbers: Span, count: Int, finding: Finding, sent: Span }
pub data Span { first: Number, last: Number }

// All that a row says about a call, apart from the number that it sent.
pub data Finding { result: Result, matched: List<Rule>, pause: Pause? }
pub data Pause { length: Duration, rivals: List<Rule> }

pub type Result =
  | connected(LineId, unused_keys: Int)
  | announced
  | no_line
  | dial_tone
  | no_match
  | incomplete
  | no_rules
  | looped
  | too_many_returns

// Only the rows are kept, and never a list of the numbers or their calls.
pub fn run(plan: Plan, lines: Availability, survey: Survey) -> List<Row> {
  var rows = List<Row>(), next: Number? = survey.pattern.first_number()
  while next is some(number) {
    add(edit rows, number, calls.play(plan, lines, session_for(survey, number)))
    next = survey.pattern.number_after(number)
  }

  rows
}

// The caller presses all the keys as they lift, and never hangs up.
fn session_for(survey: Survey, number: [Key]) -> Session {
  presses = number.map(key => Press { at: survey.at, key })
  Session { caller: "", context: survey.context, lifted_at: survey.at, presses }
}

fn add(edit rows: List<Row>, number: Number, call: Call) {
  finding = finding_of(call)
  sent = number_sent(call)
  if edit rows.last() is some(row)
      and row.finding == finding
      and not keys.is_earlier(sent, than: row.sent.last) {
    row.numbers.last = number
    row.count += 1
    row.sent.last = sent
  } else {
    numbers = Span { first: number, last: number }
    rows.push(Row { numbers, count: 1, finding, sent: Span { first: sent, last: sent } })
  }
}

fn finding_of(call: Call) -> Finding {
  matched =
    call.log.filter_map(entry => if entry.event is :matched(rule, _) { some(rule) } else { none })

  // A caller who presses all their keys at once sits through at most one wait.
  pause =
    call.needless_pauses.first().map(wait => Pause { length: wait.length, rivals: wait.rivals })
  Finding { result: result_of(call), matched, pause }
}

fn result_of(call: Call) -> Result {
  ending = call.ending else return :dial_tone
  match ending.outcome {
    :connected(line, _) => :connected(line, call.left_over.size + call.too_late.size)
    :announced => :announced
    :no_line => :no_line
    :no_match(_) => :no_match
    :no_rules(_) => :no_rules
    :incomplete(_, _) => :incomplete
    :looped(_) => :looped
    :too_many_returns(_) => :too_many_returns
    :hung_up => panic("a survey's caller never hangs up")
  }
}

fn number_sent(call: Call) -> Number {
  if call.ending?.outcome is some(:connected(_, number)) { number } else { [] }
}
