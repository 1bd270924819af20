// Draws random worlds, each a plan and its events, and writes them out as the two files. A world
// knows nothing of the program, or of what its report should be.
import random { Rng }

// A way to nest three contexts: what opens each, what closes the last, and which each can reach.
pub data Layout { openings: List<Text>, closing: Text, reach: List<List<Int>> }

const layouts: List<Layout> = [
  Layout { openings: ["", "", "} }"], closing: "}", reach: [[0], [1, 0], [2]] },
  Layout { openings: ["", "", "}"], closing: "} }", reach: [[0], [1, 0], [2, 0]] },
  Layout { openings: ["", "", ""], closing: "} } }", reach: [[0], [1, 0], [2, 1, 0]] },
  Layout { openings: ["", "}", ""], closing: "} }", reach: [[0], [1], [2, 1]] },
]

// The places of a pattern that allow several keys, and those keys.
pub const wildcards = Map<Text, Text>.of_pairs([
  ("X", "0123456789"),
  ("Z", "123456789"),
  ("N", "23456789"),
  ("[02-5#]", "02345#"),
  ("[*#]", "*#"),
  ("[7-91]", "1789"),
  ("[0-14-4*6-8]", "014678*"),
])

pub fn keys_for(place: Str) -> Text { wildcards.get(place) else place }

// A world uses only a few keys, so that its patterns often overlap.
type Alphabet { keys: List<Text>, places: List<Text> }

const binary = Alphabet { keys: ["0", "1"], places: ["0", "1", "X"] }

fn random_alphabet(edit rng: Rng) -> Alphabet {
  var keys: List<Text> = ["0", "1", "2", "3", "4", "5", "6", "7", "8", "9", "*", "#"]
  rng.shuffle(edit keys)
  keys.truncate(2 + rng.below(2))
  Alphabet { keys, places: keys + List.filled_by(3, _ => pick(edit rng, wildcards.keys())) }
}

// A step with no line is a rewrite for the rest of the rule.
pub data Step { line: Text?, strip: Int, prefix: Text }

pub data Rule {
  name: Int,  // This is also its line in the plan.
  context: Int,
  places: List<Text>,
  repeats: Bool,
  is_immediate: Bool,
  steps: List<Step>,
  goto: Int?,
}

// A statement of the events, about a caller, a line or a survey.
pub data Order { at: Duration, name: Text, deed: Deed }

pub type Deed =
  | lifts(context: Int)
  | presses(Text, gap: Duration)
  | hangs_up
  | becomes(status: Text)
  | surveys(places: List<Text>, context: Int)

pub data World { layout: Layout, rules: List<Rule>, timers: List<Duration?>, script: List<Order> }

// These worlds are built on another that's drawn from the same seed. Each offsets the seed for its
// own choices, or they'd follow from that world's, and some combinations would never be drawn. Any
// offsets would do, so long as they differ. A forwarding world does without, since it takes
// neither its rules nor its keys from the world that it's built on.
table Variation | offset: u64 {
  surveyed      | 1
  hash          | 2
  tangled       | 3
  long          | 4
}

fn rng_for(variation: Variation, seed: u64) -> Rng { random.new(seed +% variation.offset) }

fn pick(edit rng: Rng, choices: [Text]) -> Text { choices[rng.below(choices.size)] }

fn random_text(edit rng: Rng, size: Int, symbols: [Text]) -> Text {
  var text = ""
  for _ in 0..size { text += pick(edit rng, symbols) }
  text
}

fn random_places(edit rng: Rng, alphabet: Alphabet) -> List<Text> {
  List.filled_by(1 + rng.below(3), _ => pick(edit rng, alphabet.places))
}

fn random_rule(edit rng: Rng, alphabet: Alphabet, name: Int, context: Int) -> Rule {
  places = random_places(edit rng, alphabet)
  var steps = List<Step>(), shortest = places.size
  for _ in 0..rng.below(4) {
    line: Text? = if rng.below(3) > 0 { pick(edit rng, ["a", "b"]) } else { none }
    strip = rng.below(shortest + 1)
    prefix = random_text(edit rng, rng.below(3), alphabet.keys)
    if line is none { shortest += prefix.size - strip }
    steps.push(Step { line, strip, prefix })
  }

  goto: Int? = if rng.below(2) == 0 { rng.below(3) } else { none }
  repeats = rng.below(6) == 0
  Rule { name, context, places, repeats, is_immediate: rng.below(5) == 0, steps, goto }
}

fn random_rules(edit rng: Rng, alphabet: Alphabet) -> List<Rule> {
  var rules = List<Rule>()
  for context in 0..3 {
    for _ in 0..rng.below(5) {
      rules.push(random_rule(edit rng, alphabet, rules.size + 2, context))
    }
  }

  rules
}

fn line_change(edit rng: Rng, at: Duration) -> Order {
  Order {
    at,
    name: pick(edit rng, ["a", "b"]),
    deed: :becomes(pick(edit rng, ["up", "busy", "down"])),
  }
}

fn press_by_ann(edit rng: Rng, at: Duration) -> Order {
  Order { at, name: "ann", deed: :presses(pick(edit rng, ["0", "1"]), 0s) }
}

// One call in whole seconds, so that keys, timers and line changes often tie.
pub fn random_world(seed: u64) -> World {
  var rng = random.new(seed), timers = List<Duration?>()
  for _ in 0..3 {
    timers.push(if rng.below(3) > 0 { 1s * (1 + rng.below(3)) } else { none })
  }

  var script: List<Order> = [Order { at: 0s, name: "ann", deed: :lifts(rng.below(3)) }], now = 0s
  for _ in 0..rng.below(6) {
    now += 1s * if rng.below(5) == 0 { rng.below(6) } else { rng.below(2) }
    script.push(press_by_ann(edit rng, now))
  }

  if rng.below(3) == 0 {
    script.push(Order { at: now + 1s * rng.below(5), name: "ann", deed: :hangs_up })
  }

  for _ in 0..rng.below(6) { script.push(line_change(edit rng, 1s * rng.below(7))) }
  World { layout: layouts[0], rules: random_rules(edit rng, binary), timers, script }
}

// One long call with # among its keys. Most rules send it on, so that it often waits again. Half of
// the plans have # in their numbers too.
pub fn hash_world(seed: u64) -> World {
  var rng = rng_for(:hash, seed), rules = List<Rule>()
  keys = binary.keys + ["#"]
  alphabet = if rng.below(2) == 0 { binary } else { Alphabet { keys, places: keys + ["[02-5#]"] } }
  for context in 0..3 {
    for _ in 0..3 + rng.below(4) {
      rule = random_rule(edit rng, alphabet, rules.size + 2, context)
      steps: List<Step> = [Step { line: none, strip: rule.places.size, prefix: "" }]
      rules.push(if rng.below(2) == 0 { Rule { ..rule, steps, goto: rng.below(3) } } else { rule })
    }
  }

  world = random_world(seed)
  var script = world.script.filter(order => order.deed is :lifts(_) | :becomes(_)), now = 0s
  for _ in 0..2 + rng.below(8) {
    now += 1s * if rng.below(4) == 0 { rng.below(6) } else { rng.below(2) }
    script.push(Order { at: now, name: "ann", deed: :presses(pick(edit rng, keys), 0s) })
  }

  if rng.below(3) == 0 {
    script.push(Order { at: now + 1s * rng.below(3), name: "ann", deed: :hangs_up })
  }

  World { ..world, rules, script }
}

// A multiple of half a second, or now and then a microsecond either side of one.
fn random_time(edit rng: Rng, halves: Int) -> Duration {
  error = if rng.below(4) == 0 { 1us * (rng.below(3) - 1) } else { 0s }
  max(500ms * rng.below(halves) + error, 0s)
}

// Up to three callers, who each make a few calls. The statements are often out of order, which may
// put a key before its lift. Some worlds are set thousands of years on.
pub fn crowded_world(seed: u64) -> World {
  var rng = random.new(seed), script = List<Order>()
  alphabet = random_alphabet(edit rng)
  start = if rng.below(8) == 0 { 24h * 365 * 9_999 } else { 0s }
  for name in ["ann", "bo", "charlotte"][..1 + rng.below(3)] {
    var now = start
    for _ in 0..1 + rng.below(3) {
      now += random_time(edit rng, 8)
      script.push(Order { at: now, name, deed: :lifts(rng.below(3)) })
      for _ in 0..rng.below(4) {
        keys = random_text(edit rng, 1 + rng.below(2), alphabet.keys)
        gap = random_time(edit rng, 3)
        now += random_time(edit rng, 7)
        script.push(Order { at: now, name, deed: :presses(keys, gap) })
        now += gap * (keys.size - 1)
      }

      now += random_time(edit rng, 10)
      if rng.below(2) == 0 { script.push(Order { at: now, name, deed: :hangs_up }) }
    }
  }

  for _ in 0..rng.below(10) {
    script.push(line_change(edit rng, start + random_time(edit rng, 30)))
  }

  if rng.below(3) == 0 { rng.shuffle(edit script) }
  timers = List.filled_by(3, _ => {
    if rng.below(3) > 0 { some(max(random_time(edit rng, 6), 1us)) } else { none }
  })

  rules = random_rules(edit rng, alphabet)
  World { layout: layouts[rng.below(layouts.size)], rules, timers, script }
}

// Two callers whose moves come at any time, so that they often fall among the keys of a presses.
pub fn tangled_world(seed: u64) -> World {
  var rng = rng_for(:tangled, seed)
  names: List<Text> = ["ann", "bo"]
  var script = names.map(name => Order { at: 0s, name, deed: :lifts(0) })
  for _ in 0..2 + rng.below(5) {
    deed: Deed = match rng.below(6) {
      0 => :hangs_up
      1 => :lifts(rng.below(3))
      else => :presses(random_text(edit rng, 1 + rng.below(3), binary.keys), 1s * rng.below(3))
    }

    script.push(Order { at: 1s * rng.below(8), name: pick(edit rng, names), deed })
  }

  World { ..random_world(seed), script }
}

// A rule that replaces `strip` keys and nearly always sends the call on.
fn forwarding_rule(edit rng: Rng, name: Int, context: Int, places: [Text], strip: Int) -> Rule {
  size = if rng.below(4) == 0 { rng.below(strip + 3) } else { strip }
  line: Text? = if rng.below(8) == 0 { "a" } else { none }
  steps: List<Step> = [Step { line, strip, prefix: random_text(edit rng, size, ["0", "1"]) }]
  repeats = rng.below(20) == 0
  Rule { name, context, places, repeats, is_immediate: false, steps, goto: rng.below(3) }
}

// A world in which calls keep coming back to the same rules. Context 0 has a rule that every three
// keys match, and context 2 forwards each of those numbers to another.
pub fn forwarding_world(seed: u64) -> World {
  var rng = random.new(seed), rules = List<Rule>()
  for context, places in [List.filled(3, Text("X")), random_places(edit rng, binary)] {
    rules.push(forwarding_rule(edit rng, rules.size + 2, context, places, strip: rng.below(2)))
  }

  for number in 0..8 {
    places = number.to_radix(2, 3).char_list().map(digit => "{digit}")
    rules.push(forwarding_rule(edit rng, rules.size + 2, 2, places, strip: 3))
  }

  world = random_world(seed)
  script = world.script.filter(order => order.deed is :lifts(_) | :becomes(_))
    + List.filled_by(3 + rng.below(3), at => press_by_ann(edit rng, 1s * at))
  World { ..world, rules, script }
}

// One of the other worlds, with surveys anywhere in its script, and now and then with no calls.
pub fn surveyed_world(seed: u64) -> World {
  var rng = rng_for(:surveyed, seed)
  var world = match rng.below(3) {
    0 => random_world(seed)
    1 => forwarding_world(seed)
    else => crowded_world(seed)
  }

  // Otherwise a goto almost never leads to a context with no rules.
  if rng.below(4) == 0 { world.rules.retain(rule => rule.context != 2) }

  times = world.script.map(order => order.at)
  if rng.below(4) == 0 { world.script.retain(order => order.deed is :becomes(_)) }
  for _ in 0..1 + rng.below(3) {
    at = times[rng.below(times.size)]
    deed = Deed.surveys(surveyed_places(edit rng, world.rules), rng.below(3))
    world.script.insert(rng.below(world.script.size + 1), Order { at, name: "survey", deed })
  }

  world
}

// A surveyed world with so many more rules that its calls and numbers go through the memo.
pub fn long_world(seed: u64) -> World {
  var rng = rng_for(:long, seed), rules = List<Rule>()
  for context in 0..3 {
    for _ in 0..15 + rng.below(20) {
      rules.push(random_rule(edit rng, binary, rules.size + 2, context))
    }
  }

  World { ..surveyed_world(seed), rules }
}

// The keys are mostly those that the rules name. Only one place is wide, since the model is slow.
fn surveyed_places(edit rng: Rng, rules: [Rule]) -> List<Text> {
  keys = rules.flat_map(
    rule => rule.places.filter(place => place.size == 1 and not wildcards.has(place))
  ) + ["0", "1"]
  var places = List.filled_by(rng.below(4), _ => "[{random_text(edit rng, 2, keys)}]")
  places.insert(rng.below(places.size + 1), pick(edit rng, keys + wildcards.keys()))
  places
}

pub fn seconds(time: Duration) -> Text {
  var text = "{time / 1s}.{(time % 1s).micros().zero_pad(6)}"
  while text.ends_with("0") { _ = text.pop() }
  "{text.trim_suffix(".")}s"
}

pub fn Rule.pattern(self) -> Text { "{@places.join("")}{if @repeats { "+" } else { "" }}" }

fn Rule.text(self) -> Text {
  var text = @pattern()
  if @is_immediate { text += " immediate" }
  text += ` { announce "Hello"`
  for step in @steps {
    text += "; {step.line.map(line => "try {line}") else ""} strip {step.strip}"
    if not step.prefix.is_empty() { text += " prefix {step.prefix}" }
  }

  "{text}; {@goto.map(context => "goto c{context}") else ""} }"
}

pub fn World.plan_text(self) -> Text {
  var text = "line a; line b"
  for context, opening in @layout.openings {
    text += "{opening}; context c{context} \{ {@timers[context].map(timer => "timer {seconds(timer)};") else ""}"
    for rule in @rules.filter(rule => rule.context == context) { text += "\n{rule.text()}" }
  }

  text + @layout.closing
}

pub fn World.events_text(self) -> Text {
  @script
    .map(order => {
      deed = match order.deed {
        :lifts(context) => "lifts in c{context}"
        :presses(keys, gap) => "presses {keys}{if gap > 0s { " every {seconds(gap)}" } else { "" }}"
        :hangs_up => "hangs up"
        :becomes(status) => "is {status}"
        :surveys(places, context) => "{places.join("")} in c{context}"
      }

      "{seconds(order.at)} {order.name} {deed}\n"
    })
    .join("")
}

// The plan and the events, for a failure to show.
pub fn World.input(self) -> Text { "{@plan_text()}\n{@events_text()}\n" }

// Every instant at which anything could happen: a move, or one or two timers after it.
pub fn World.instants(self) -> List<Duration> {
  var found = Set<Duration>()
  delays = Set.of([0s, 4s] + @timers.filter_map(timer => timer))
  for order in @script {
    times: List<Duration> = match order.deed {
      :presses(keys, gap) => List.filled_by(keys.size, index => order.at + gap * index)
      else => [order.at]
    }

    for at in times {
      for first in delays {
        for second in delays { found.add(at + first + second) }
      }
    }
  }

  found.keys().sorted()
}
