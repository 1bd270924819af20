import random
import ./plan_parser

fn island() -> Plan {
  plan_parser.parse(`line cable; context island { context hotel { } }`)
}

fn sessions(text: Str) -> List<Text> {
  plan = island()
  parse(text, plan).sessions.map(session => {
    presses = session.presses.map(press => " {Char(press.key.symbol)}@{press.at}").join("")
    end = session.hung_up_at.map(at => " to {at}") else ""
    "{session.caller} {plan.contexts[session.context].name} from {session.lifted_at}{presses}{end}"
  })
}

fn mistake(text: Str) -> Text {
  _ = parse(text, island()) catch e { return "{e.line_number}: {e.message}" }
  "no mistake"
}

test "callers' events may be interleaved, and needn't be in order" {
  text = """
    9s ann hangs up
    2s ann lifts in island
    3s ann presses 007 every 1.5s
    1s bo lifts in hotel
    4s bo presses *#
    7s ann presses 1
    """
  expect sessions(text)
    == ["bo hotel from 1s *@4s #@4s", "ann island from 2s 0@3s 0@4.5s 7@6s 1@7s to 9s"]
}

test "lifting again ends the caller's last call" {
  expect sessions("1s ann lifts in island; 2s ann lifts in hotel; 2s ann presses 0")
    == ["ann island from 1s to 2s", "ann hotel from 2s 0@2s"]
}

test "line changes are read" {
  plan = island()
  lines = parse("3s cable is up; 2s cable is busy; 1s cable is down", plan).lines
  cable = try plan.find_line("cable")
  expect [0s, 1s, 2s, 3s].map(at => lines.status(cable, at)) == [:up, :down, :busy, :up]
}

test "of a line's changes at one instant, the last in the file counts" {
  plan = island()
  lines = parse("2s cable is down; 2s cable is up; 2s cable is down; 0s cable is busy", plan).lines
  cable = try plan.find_line("cable")
  expect [0s, 1999999us, 2s].map(at => lines.status(cable, at)) == [:busy, :busy, :down]
}

test "a mistake is reported with its line" {
  expect mistake(each("1s ann presses 1", "1s ann hangs up")) == "1: ann's receiver is down at 1s"
  expect mistake("0s a lifts in hotel\n1s a presses 123 every 1s\n2.5s a hangs up")
    == "2: a's receiver is down at 3s"
  expect mistake("\n1s ann lifts in moon") == "2: the plan has no context moon"
  expect mistake("1s radio is up") == "1: the plan has no line radio"
  expect mistake("1s ann presses 5X") == "1: expected keys (0-9, * and #), but found 5X"
  expect mistake("1 ann hangs up") == "1: expected a time such as 1.5s or 300ms, but found 1"
  expect mistake("1s ann presses 123456 every 3650000d")
    == "1: the last key comes after 10,000 years"
  expect mistake(each("1s", "}", "1s cable is fine", "1s ann lifts island")) == "1: {usage}"
}

test "what interrupts a presses goes by the order of play, and not by the lines" {
  lift = "0s a lifts in hotel"
  keys = "1s a presses 12 every 1s"
  move = each("presses 3", "lifts in hotel")
  expect mistake("{lift}; {keys}; 1.5s a {move}") == "1: a is still pressing keys at 1.5s"
  expect mistake("{lift}\n{keys}\n1s a {move}") == "3: a is still pressing keys at 1s"
  expect mistake("{lift}\n2s a {move}\n{keys}") == "2: a is still pressing keys at 2s"
  expect mistake("{lift}\n1s a {move}\n{keys}\n2s a {move}") == "no mistake"
}

test "hanging up doesn't let the rest of a presses into another call" {
  start = "0s a lifts in hotel\n1s a presses 12 every 1s\n1.2s a hangs up"
  expect mistake("{start}\n1.5s a lifts in hotel") == "4: a is still pressing keys at 1.5s"
  expect mistake("{start}\n1.5s a presses 3") == "4: a's receiver is down at 1.5s"
}

// Each presses repeats a key that no other has, so its keys can be told wherever they end up.
test "all the keys of one presses go to one call, with no other key between them" (seed: u64) {
  var rng = random.new(seed), text = "0s a lifts in hotel; 0s b lifts in hotel", runs = List<Text>()
  for digit in 0..2 + rng.below(5) {
    text += "{["\n", "; "][rng.below(2)]}{rng.below(8)}s {["a", "b"][rng.below(2)]} "
    match rng.below(6) {
      0 => text += "hangs up"
      1 => text += "lifts in hotel"
      else => {
        run = "{digit}".repeat(1 + rng.below(3))
        text += "presses {run} every {rng.below(3)}s"
        runs.push(run)
      }
    }
  }

  given = parse(text, island()) catch _ { return }  // The model says which files are mistakes.
  dialled = given.sessions.map(session => keys.spell(session.presses.map(press => press.key)))
  expect (text, runs.filter(run => not dialled.any(number => number.contains(run)))) == (text, [])
}

test "surveys are in order of time, and then of the file" {
  plan = island()
  text = "2s survey 9 in hotel; 1s survey 5X in island; 2s survey [#1] in island"
  expect parse(text, plan).surveys.map(survey => {
    "{survey.pattern.text} {plan.contexts[survey.context].name} {survey.at}"
  }) == ["5X island 1s", "9 hotel 2s", "[#1] island 2s"]

  expect sessions(text) == []
}

test "a caller or a line may be named survey" {
  text = "1s survey lifts in hotel; 2s survey presses 01 every 1s; 5s survey hangs up"
  expect sessions("{text}; 4s survey 7 in hotel") == ["survey hotel from 1s 0@2s 1@3s to 5s"]

  plan = plan_parser.parse("line survey")
  expect parse("1s survey is busy", plan).lines.status(try plan.find_line("survey"), 1s) == :busy
}

test "a survey needs a context, and a pattern of at most a million numbers" {
  expect mistake("\n1s survey 5X in moon") == "2: the plan has no context moon"
  expect mistake("1s survey [12 in hotel") == "1: [12: a [ has no ]"
  expect mistake(each("1s survey 5X", "1s survey 5X in", "1s ann 5X in hotel")) == "1: {usage}"
  for pattern in ["0+", "XXXXXXX+"] {
    expect mistake("1s survey {pattern} in hotel")
      == "1: {pattern}: a survey can't try an endless pattern"
  }

  expect mistake("1s survey XXXXXX in hotel; 1s survey 00XXXXXX in hotel") == "no mistake"
  pattern = each("[0-9*]XXXXX", "[01]XXXXXX", "X".repeat(19), "[01]".repeat(64))
  expect mistake("1s survey {pattern} in hotel")
    == "1: {pattern}: a survey can try at most 1,000,000 numbers"
}
