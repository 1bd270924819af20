// Reads the timed key presses, line changes and surveys, and sorts the presses into calls.
import ./availability { Availability, Change, Status }
import ./keys { Key }
import ./patterns { Pattern }
import ./plans { ContextId, Plan }
import ./source { Statement, Time }

const survey_limit = 1_000_000

// The sessions and the surveys are each in the order in which they began.
pub data Events { sessions: List<Session>, lines: Availability, surveys: List<Survey> }

// All that a caller did after lifting the receiver once, in order of time.
pub data Session {
  caller: Text,
  context: ContextId,
  lifted_at: Time,
  presses: List<Press> = [],
  hung_up_at: Time? = none,
}

pub data Press { at: Time, key: Key }

// The lift comes first, then the presses in order, and then any hang-up, all by this time.
pub spec fn Session.is_in_order(self, by: Duration) -> Bool {
  end = @hung_up_at else by
  @lifted_at <= end <= by
    and (every press in @presses { @lifted_at <= press.at <= end })
    and @presses.sorted((a, b) => a.at < b.at)
}

// A request to try every number that the pattern matches.
pub data Survey { at: Time, pattern: Pattern, context: ContextId } where not pattern.repeats

// A presses makes a move for each of its keys.
type Move = lift(ContextId) | press(Key, Position) | hang_up

// Where a key comes in its presses.
type Position = only | first | middle | last

type CallerEvent { at: Time, caller: Str, move: Move, line_number: Int }

fn CallerEvent.mistake(self, take message: Text) -> source.Mistake {
  source.Mistake { line_number: @line_number, message }
}

const usage = "expected a time, and then CALLER lifts in CONTEXT, CALLER presses KEYS [every TIME], CALLER hangs up, survey PATTERN in CONTEXT, or LINE is up, busy or down"

pub fn parse(text: Str, plan: Plan) -> Events {
  // calls.play takes a session's moves as they're listed, so time would run backward without this.
  claim if succeeds {
    every session in result.sessions { session.is_in_order(source.max_time) }
  }

  var events = List<CallerEvent>(), changes = List<Change>(), surveys = List<Survey>()
  for statement in source.statements(text) {
    [time, name, _, _, ..] = statement.words else fail statement.mistake(usage)
    at = statement.read_time(time)
    if statement.words[2..] is ["is", word] {
      status = Status.from_name(word) else fail statement.mistake(usage)
      changes.push(Change { at, line: plan.read_line(statement, name), status })
    } else if statement.words[1..] is ["survey", pattern, "in", context] and pattern != "lifts" {
      // "survey lifts in CONTEXT" has this shape too, but it's a lift by a caller named survey.
      surveys.push(parse_survey(statement, plan, at, pattern, context))
    } else {
      line_number = statement.line_number
      for (delay, move) in parse_moves(statement, plan, longest: source.max_time - at) {
        events.push(CallerEvent { at: at + delay, caller: name, move, line_number })
      }
    }
  }

  // The sort is stable, so events at the same instant stay in the file's order.
  events.sort_by(event => event.at)
  surveys.sort_by(survey => survey.at)
  Events { sessions: gather_sessions(events), lines: Availability(changes), surveys }
}

fn parse_survey(statement: Statement, plan: Plan, at: Time, word: Str, context: Str) -> Survey {
  pattern = patterns.parse(word) catch e { fail statement.mistake("{word}: {e.message}") }
  if pattern.repeats {
    fail statement.mistake("{word}: a survey can't try an endless pattern")
  }

  if pattern.matches_more_than(survey_limit) {
    fail statement.mistake("{word}: a survey can try at most {survey_limit.with_commas()} numbers")
  }

  Survey { at, pattern, context: plan.read_context(statement, context) }
}

// Returns the caller's moves, each with how long after the statement's time it's made.
fn parse_moves(statement: Statement, plan: Plan, longest: Duration) -> List<(Duration, Move)> {
  match statement.words[2..] {
    ["lifts", "in", context] => [(0s, :lift(plan.read_context(statement, context)))]
    ["hangs", "up"] => [(0s, :hang_up)]
    ["presses", word] => moves_for(statement.read_number(word), gap: 0s)
    ["presses", word, "every", time] => {
      number = statement.read_number(word)
      gap = statement.read_time(time)
      if gap * (number.size - 1) > longest {
        fail statement.mistake("the last key comes after 10,000 years")
      }

      moves_for(number, gap)
    }
    else => fail statement.mistake(usage)
  }
}

fn moves_for(number: [Key], gap: Duration) -> List<(Duration, Move)> {
  List.filled_by(number.size, index => {
    position = position_of(is_first: index == 0, is_last: index == number.size - 1)
    (gap * index, Move.press(number[index], position))
  })
}

table position_of(is_first: Bool, is_last: Bool) -> Position {
  true  | true  => :only
  true  | false => :first
  false | false => :middle
  false | true  => :last
}

// Only one mistake is reported. Each event gets all its checks before the next gets any, so that
// it's the first in the order of play.
fn gather_sessions(events: [CallerEvent]) -> List<Session> {
  proved require events.sorted((a, b) => a.at < b.at)
  claim if succeeds {
    every session in result { session.is_in_order(source.max_time) }
  }

  var sessions = List<Session>(), off_hook = Map<Text, Size>(), pressing = Pressing {}
  for done, event in events {
    invariant every session in sessions { done > 0 and session.is_in_order(events[done - 1].at) }
    invariant every caller, index in off_hook {
      index < sessions.size
        and sessions[index].caller == caller
        and sessions[index].hung_up_at is none
    }

    current = off_hook.get(event.caller)
    match (event.move, current) {
      (:lift(context), _) => {
        // Nobody can lift a receiver again without putting it down.
        if current is some(index) { sessions[index].hung_up_at = event.at }
        off_hook[event.caller] = sessions.size
        sessions.push(Session { caller: event.caller, context, lifted_at: event.at })
      }
      (:press(key, _), some(index)) => sessions[index].presses.push(Press { at: event.at, key })
      (:hang_up, some(index)) => {
        sessions[index].hung_up_at = event.at
        _ = off_hook.swap_remove(event.caller)
      }
      (_, none) => fail event.mistake("{event.caller}'s receiver is down at {event.at}")
    }

    // A key after a hang-up may also interrupt a presses. This check comes second, so that the
    // receiver's being down is what's reported.
    pressing.follow(event)
  }

  sessions
}

// The callers who are between two keys of one presses. Hanging up doesn't take a caller out, or
// they could lift again and have the rest of those keys go to another call.
type Pressing { callers: Set<Text> = Set() }

// Takes the next event in the order of play, and fails if it interrupts its caller's presses.
fn Pressing.follow(edit self, event: CallerEvent) {
  if event.move is :lift(_) | :press(_, :only | :first) and @callers.has(event.caller) {
    fail event.mistake("{event.caller} is still pressing keys at {event.at}")
  }

  match event.move {
    :press(_, :first) => @callers.add(event.caller)
    :press(_, :last) => { _ = @callers.swap_remove(event.caller) }
    :press(_, :only | :middle) | :lift(_) | :hang_up => {}
  }
}
