// Plays each number of a survey as a call of its own, and gathers those that fare alike into rows.
part surveys_proof

import ./audit { Audit }
import ./availability { Availability }
import ./calls { Call, Entry }
import ./events { Press, Session, Survey }
import ./keys { Key, Number, precedes }
import ./memo { Memo }
import ./patterns { Pattern }
import ./plans { LineId, Plan, Rule, Rules }
import ./source { Time }

// A run of a survey's numbers. If they aren't connected, what they sent is empty.
pub type Row {
  pub readonly numbers: Span,
  pub readonly count: Int,
  pub readonly finding: Finding,
  pub readonly sent: Span,
  trials: ProofOnly<List<Trial>>,
}
  claim @count == @trials.size and @count > 0
  claim @numbers.first == @trials[0].number and @numbers.last == @trials[@count - 1].number
  claim @sent.first == @trials[0].sent() and @sent.last == @trials[@count - 1].sent()
  claim every trial in @trials { @finding.tells_of(trial.call) }
  // What the numbers send never goes back, so it all lies within the span.
  claim @trials.sorted((a, b) => precedes(a.sent(), b.sent()))

pub data Span { first: Number, last: Number }

// All that a row says about a call, apart from the number that it sent.
pub data Finding { result: Result, matched: List<Rule>, pause: Pause? }
pub data Pause { length: Duration, rivals: Rules }

pub type Result =
  | connected(LineId, unused_keys: Int)
  | announced
  | no_line
  | dial_tone
  | no_match
  | incomplete
  | no_rules
  | looped
  | too_many_returns

// Only the rows are kept, and never a list of the numbers or their calls.
pub fn run(plan: Plan, lines: Availability, survey: Survey) -> List<Row> {
  // The rows have each of the pattern's numbers once, in order, and no others.
  claim every number: [Key] {
    has_number(trials_in(result), number) == survey.pattern.matches(number)
  }

  claim is_rising(trials_in(result))

  // Each has the true record of a call that dialled it.
  claim every trial in trials_in(result) {
    trial_start(plan, lines, survey, trial.number).passes(trial.call)
  }

  claim has_no_needless_break(result)

  var rows = List<Row>(), next: Number? = survey.pattern.first_number(), memo = Memo(plan)
  while next is some(number) {
    invariant has_reached(survey.pattern, trials_in(rows), next)

    call = calls.play(plan, lines, session_for(survey, number), edit memo)
    following = survey.pattern.number_after(number)
    proof one_more_number(survey.pattern, trials_in(rows), Trial { number, call }, following)
    add(edit rows, number, call)
    next = following
  }

  rows
}

// The caller presses all the keys as they lift, and never hangs up.
fn session_for(survey: Survey, number: [Key]) -> Session {
  presses = number.map(key => Press { at: survey.at, key })
  Session { caller: "", context: survey.context, lifted_at: survey.at, presses }
}

fn add(edit rows: List<Row>, number: Number, call: Call) {
  proved require has_no_needless_break(rows)
  claim has_no_needless_break(rows)
  claim trials_in(rows) == trials_in(old rows) + [Trial { number, call }]

  finding = finding_of(call)
  sent = number_sent(call)
  if edit rows.last() is some(row)
      and row.finding == finding
      and not keys.is_earlier(sent, than: row.sent.last) {
    row.numbers.last = number
    row.count += 1
    row.sent.last = sent
    row.trials = proof_only(row.trials + [Trial { number, call }])
  } else {
    numbers = Span { first: number, last: number }
    rows.push(Row {
      numbers,
      count: 1,
      finding,
      sent: Span { first: sent, last: sent },
      trials: proof_only([Trial { number, call }]),
    })
  }
}

fn finding_of(call: Call) -> Finding {
  claim result.tells_of(call)

  matched =
    call.log.filter_map(entry => if entry.event is :matched(rule, _) { some(rule) } else { none })

  // A caller who presses all their keys at once sits through at most one wait.
  pause =
    call.needless_pauses.first().map(wait => Pause { length: wait.length, rivals: wait.rivals })
  Finding { result: result_of(call), matched, pause }
}

fn result_of(call: Call) -> Result {
  ending = call.ending else return :dial_tone
  match ending.outcome {
    :connected(line, _) => :connected(line, call.left_over.size + call.too_late.size)
    :announced => :announced
    :no_line => :no_line
    :no_match(_) => :no_match
    :no_rules(_) => :no_rules
    :incomplete(_, _) => :incomplete
    :looped(_) => :looped
    :too_many_returns(_) => :too_many_returns
    :hung_up => panic("a survey's caller never hangs up")
  }
}

fn number_sent(call: Call) -> Number {
  if call.ending?.outcome is some(:connected(_, number)) { number } else { [] }
}
