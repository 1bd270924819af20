// Compares calls with a slow, plain model, on random plans and events. The model works on text,
// moves a second at a time, and finds rivals by trying longer numbers.
import random { Rng }
import ./calls
import ./events
import ./keys
import ./plan_parser

// Context 1 is inside 0, and 2 stands alone. Keys are 0 and 1, so that patterns often overlap.
const reach: List<List<Int>> = [[0], [1, 0], [2]]

// A step with no line is a rewrite for the rest of the rule.
type Step { line: Text?, strip: Int, prefix: Text }

type Rule {
  name: Int,  // This is also its line in the plan.
  context: Int,
  places: Text,
  repeats: Bool,
  is_immediate: Bool,
  steps: List<Step>,
  goto: Int?,
}

type World {
  rules: List<Rule>,
  timers: List<Int?>,
  context: Int,
  presses: List<(Int, Text)>,
  hang_up: Int?,
  changes: List<(Int, Text, Text)>,
}

fn pick(edit rng: Rng, choices: [Str]) -> Text { choices[rng.below(choices.size)] }

fn random_text(edit rng: Rng, size: Int, symbols: [Str]) -> Text {
  var text = ""
  for _ in 0..size { text += pick(edit rng, symbols) }
  text
}

fn random_rule(edit rng: Rng, name: Int, context: Int) -> Rule {
  places = random_text(edit rng, 1 + rng.below(3), ["0", "1", "X"])
  var steps = List<Step>(), shortest = places.size
  for _ in 0..rng.below(4) {
    line: Text? = if rng.below(3) > 0 { pick(edit rng, ["a", "b"]) } else { none }
    strip = rng.below(shortest + 1)
    prefix = random_text(edit rng, rng.below(3), ["0", "1"])
    if line is none { shortest += prefix.size - strip }
    steps.push(Step { line, strip, prefix })
  }

  goto: Int? = if rng.below(2) == 0 { rng.below(3) } else { none }
  repeats = rng.below(6) == 0
  Rule { name, context, places, repeats, is_immediate: rng.below(5) == 0, steps, goto }
}

fn random_world(seed: u64) -> World {
  var rng = random.new(seed), rules = List<Rule>(), timers = List<Int?>()
  for context in 0..3 {
    timers.push(if rng.below(3) > 0 { 1 + rng.below(3) } else { none })
    for _ in 0..rng.below(5) { rules.push(random_rule(edit rng, rules.size + 2, context)) }
  }

  var presses = List<(Int, Text)>(), now = 0
  for _ in 0..rng.below(6) {
    now += if rng.below(5) == 0 { rng.below(6) } else { rng.below(2) }
    presses.push((now, pick(edit rng, ["0", "1"])))
  }

  var changes = List<(Int, Text, Text)>()
  for _ in 0..rng.below(6) {
    changes.push((rng.below(7), pick(edit rng, ["a", "b"]), pick(edit rng, ["up", "busy", "down"])))
  }

  hang_up: Int? = if rng.below(3) == 0 { now + rng.below(5) } else { none }
  World { rules, timers, context: rng.below(3), presses, hang_up, changes }
}

// A rule that replaces `strip` keys and nearly always sends the call on.
fn forwarding_rule(edit rng: Rng, name: Int, context: Int, places: Str, strip: Int) -> Rule {
  size = if rng.below(4) == 0 { rng.below(strip + 3) } else { strip }
  line: Text? = if rng.below(8) == 0 { "a" } else { none }
  steps: List<Step> = [Step { line, strip, prefix: random_text(edit rng, size, ["0", "1"]) }]
  repeats = rng.below(20) == 0
  Rule { name, context, places, repeats, is_immediate: false, steps, goto: rng.below(3) }
}

// A world in which calls keep coming back to the same rules. Context 0 has a rule that every three
// keys match, and context 2 forwards each of those numbers to another.
fn forwarding_world(seed: u64) -> World {
  var rng = random.new(seed), rules = List<Rule>()
  for context, places in ["XXX", random_text(edit rng, 1 + rng.below(3), ["0", "1", "X"])] {
    rules.push(forwarding_rule(edit rng, rules.size + 2, context, places, strip: rng.below(2)))
  }

  for number in 0..8 {
    rules.push(forwarding_rule(edit rng, rules.size + 2, 2, number.to_radix(2, 3), strip: 3))
  }

  presses = List.filled_by(3 + rng.below(3), at => (at, pick(edit rng, ["0", "1"])))
  World { ..random_world(seed), rules, presses, hang_up: none }
}

fn Rule.text(self) -> Text {
  var text = "{@places}{if @repeats { "+" } else { "" }}"
  if @is_immediate { text += " immediate" }
  text += ` { announce "Hello"`
  for step in @steps {
    text += "; {step.line.map(line => "try {line}") else ""} strip {step.strip}"
    if not step.prefix.is_empty() { text += " prefix {step.prefix}" }
  }

  "{text}; {@goto.map(context => "goto c{context}") else ""} }"
}

fn World.plan_text(self) -> Text {
  var text = "line a; line b"
  for context, opening in [`; context c0 {`, `; context c1 {`, `} }; context c2 {`] {
    text += "{opening} {@timers[context].map(timer => "timer {timer}s;") else ""}"
    for rule in @rules.filter(rule => rule.context == context) { text += "\n{rule.text()}" }
  }

  text + "}"
}

fn World.events_text(self) -> Text {
  var text = "0s ann lifts in c{@context}"
  for (at, key) in @presses { text += "\n{at}s ann presses {key}" }
  if @hang_up is some(at) { text += "\n{at}s ann hangs up" }
  for (at, line, status) in @changes { text += "\n{at}s {line} is {status}" }
  text
}

fn Rule.matches(self, number: Str) -> Bool {
  var places = copy @places
  while @repeats and places.size < number.size { places += @places.last_bytes(1) }
  if places.size != number.size { return false }
  for at, place in places.bytes {
    if place != 'X' and place != number[at] { return false }
  }

  true
}

// No pattern has more than three places, so three more keys are enough to try.
fn Rule.matches_longer(self, number: Str, more: Int = 3) -> Bool {
  more > 0
    and ["{number}0", "{number}1"].any(
      longer => @matches(longer) or @matches_longer(longer, more - 1)
    )
}

fn World.is_up(self, line: Str, now: Int) -> Bool {
  var is_up = true
  for second in 0..=now {
    for (at, name, status) in @changes {
      if at == second and name == line { is_up = status == "up" }
    }
  }

  is_up
}

type Visit { rule: Int, number: Text, rest: Text }

// Why the call is refused at the last of these visits, if it is.
fn refusal(visits: [Visit]) -> Text? {
  latest = visits[visits.size - 1]
  same_rule = visits.filter(visit => visit.rule == latest.rule)
  if same_rule.count(visit => visit == latest) > 1 { return "loop" }
  sizes = same_rule.map(visit => (visit.number + visit.rest).size)
  var returns = 0
  for at, size in sizes {
    if sizes[..at].any(earlier => size >= earlier) { returns += 1 }
  }

  if returns == 10 { "too_many" } else { none }
}

// If it doesn't stop loops, the model follows this many rules in a row and calls the call endless.
const patience = 100

type Model {
  world: World,
  stops_loops: Bool,
  context: Int,
  number: Text = "",
  idle: Int = 0,
  ending: Text? = none,
  pauses: List<Text> = [],
  unsent: Text = "",
}

fn Model.rules(self) -> List<Rule> {
  reach[@context].flat_map(context => @world.rules.filter(rule => rule.context == context))
}

fn Model.winner(self) -> Rule? { @rules().first_where(rule => rule.matches(@number)) }

fn Model.rivals(self) -> List<Int> {
  @rules().filter(rule => rule.matches_longer(@number)).map(rule => rule.name)
}

fn Model.timer(self) -> Int {
  reach[@context].filter_map(context => @world.timers[context]).first() else 4
}

fn Model.pause(self) -> Text? { "{@idle}s at {(try @winner()).name} for {@rivals()}" }

fn Model.end(edit self, now: Int, how: Str, unsent: Str = "") {
  @ending = "{how} at {now}s"
  @unsent = unsent
}

// Adds the first of the keys to the number, decides, and goes on with the rest.
fn Model.dial(edit self, keys: Str, now: Int, is_final: Bool, followed: List<Visit>) {
  @idle = 0
  @number += keys.first_bytes(1)
  rest = keys[min(1, keys.size)..]
  if @winner() is some(rule)
      and (@rivals().is_empty() or rule.is_immediate or (is_final and rest.is_empty())) {
    visits = followed + [Visit { rule: rule.name, number: @number, rest }]
    if not @stops_loops {
      if followed.size == patience { return @end(now, "endless") }
    } else if refusal(visits) is some(why) {
      return @end(now, why, rest)
    }

    var number = copy @number
    for step in rule.steps {
      changed = step.prefix + number[step.strip..]
      if step.line is some(line) {
        if @world.is_up(line, now) { return @end(now, "sent {changed} on {line}", rest) }
      } else {
        number = changed
      }
    }

    has_tried = rule.steps.any(step => step.line is not none)
    @context =
      rule.goto else return @end(now, if has_tried { "no_line" } else { "announced" }, rest)
    @number = ""
    @dial(number + rest, now, is_final, visits)
  } else if @rivals().is_empty() {
    @end(now, "no_match {@number}", rest)
  } else if not rest.is_empty() {
    @dial(rest, now, is_final, followed)
  }
}

fn expected(world: World, stops_loops: Bool = true) -> Text {
  var model = Model { world, stops_loops, context: world.context }
  for now in 0..40 {
    if model.ending is none and not model.number.is_empty() and model.idle == model.timer() {
      if model.pause() is some(pause) {
        model.dial("", now, is_final: true, followed: [])
        was_slow = model.ending is not none and world.presses.any(((at, _)) => at >= now)
        if not was_slow { model.pauses.push(pause) }
      } else {
        model.end(now, "incomplete {model.number}")
      }
    }

    for (_, key) in world.presses.filter(((at, _)) => at == now) {
      if model.ending is none {
        model.dial(key, now, is_final: false, followed: [])
      } else {
        model.unsent += key
      }
    }

    if world.hang_up == now and model.ending is none {
      if model.idle > 0 and model.pause() is some(pause) { model.pauses.push(pause) }
      model.end(now, "hung_up")
    }

    model.idle += 1
  }

  "{model.ending else "dial_tone"}, paused {model.pauses}, unsent {model.unsent}"
}

fn actual(world: World) -> Text {
  plan = plan_parser.parse(world.plan_text())
  given = events.parse(world.events_text(), plan)
  call = calls.play(plan, given.lines, given.sessions[0])
  ending = call.ending.map(end => {
    how = match end.outcome {
      :connected(line, number) => "sent {keys.spell(number)} on {plan.lines[line]}"
      :no_match(number) => "no_match {keys.spell(number)}"
      :incomplete(number, _) => "incomplete {keys.spell(number)}"
      :looped(_) => "loop"
      :too_many_returns(_) => "too_many"
      :announced => "announced"
      :no_line => "no_line"
      :hung_up => "hung_up"
    }

    "{how} at {end.at.float_seconds()}s"
  })

  pauses = call.needless_pauses.map(wait => {
    "{wait.length} at {wait.rule.line_number} for {wait.rivals.map(rival => rival.line_number)}"
  })

  "{ending else "dial_tone"}, paused {pauses}, unsent {keys.spell(call.unsent)}"
}

// The plan and the events, for a failure to show.
fn World.input(self) -> Text { "{@plan_text()}\n{@events_text()}\n" }

fn how_it_ended(story: Str) -> Text { story.cut(',').0.cut(' ').0 }

// Returns how the call ended.
fn compare(world: World) -> Text {
  story = expected(world)
  expect world.input() + actual(world) == world.input() + story
  how_it_ended(story)
}

test "a call agrees with the model" (seed: u64) {
  _ = compare(random_world(seed))
  _ = compare(forwarding_world(seed))
}

test "the random worlds reach every way for a call to end" {
  var endings = Set<Text>()
  for seed in 0..3000 { endings.add(compare(random_world(u64(seed)))) }
  expect endings.keys().sorted() == [
    "announced", "dial_tone", "hung_up", "incomplete", "loop", "no_line", "no_match", "sent",
    "too_many",
  ]
}

// This knows no rule about loops. It lets the call run, and sees whether it ends.
test "the plan is said to loop only if the call really goes on and on" (seed: u64) {
  for world in [random_world(seed), forwarding_world(seed)] {
    when = actual(world).cut(',').0.strip_prefix("loop") else continue
    expect world.input() + expected(world, stops_loops: false).cut(',').0
      == world.input() + "endless{when}"
  }
}
