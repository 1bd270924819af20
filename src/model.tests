// Compares whole reports with those of a slow, plain model, on random plans and events. The model
// works on text, plays all the callers on one clock, and finds rivals by trying longer numbers.
import random { Rng }
import ./events
import ./plan_parser
import ./report

// A way to nest three contexts: what opens each, what closes the last, and which each can reach.
type Layout { openings: List<Text>, closing: Text, reach: List<List<Int>> }

const layouts: List<Layout> = [
  Layout { openings: ["", "", "} }"], closing: "}", reach: [[0], [1, 0], [2]] },
  Layout { openings: ["", "", "}"], closing: "} }", reach: [[0], [1, 0], [2, 0]] },
  Layout { openings: ["", "", ""], closing: "} } }", reach: [[0], [1, 0], [2, 1, 0]] },
  Layout { openings: ["", "}", ""], closing: "} }", reach: [[0], [1], [2, 1]] },
]

// The places of a pattern that allow several keys, and those keys.
const wildcards = Map<Text, Text>.of_pairs([
  ("X", "0123456789"),
  ("Z", "123456789"),
  ("N", "23456789"),
  ("[02-5#]", "02345#"),
  ("[*#]", "*#"),
  ("[7-91]", "1789"),
  ("[0-14-4*6-8]", "014678*"),
])

fn keys_for(place: Str) -> Text { wildcards.get(place) else place }

// A world uses only a few keys, so that its patterns often overlap.
type Alphabet { keys: List<Text>, places: List<Text> }

const binary = Alphabet { keys: ["0", "1"], places: ["0", "1", "X"] }

fn random_alphabet(edit rng: Rng) -> Alphabet {
  var keys: List<Text> = ["0", "1", "2", "3", "4", "5", "6", "7", "8", "9", "*", "#"]
  rng.shuffle(edit keys)
  keys.truncate(2 + rng.below(2))
  Alphabet { keys, places: keys + List.filled_by(3, _ => pick(edit rng, wildcards.keys())) }
}

// A step with no line is a rewrite for the rest of the rule.
type Step { line: Text?, strip: Int, prefix: Text }

type Rule {
  name: Int,  // This is also its line in the plan.
  context: Int,
  places: List<Text>,
  repeats: Bool,
  is_immediate: Bool,
  steps: List<Step>,
  goto: Int?,
}

// A statement of the events, about a caller, a line or a survey.
type Order { at: Duration, name: Text, deed: Deed }

type Deed =
  | lifts(context: Int)
  | presses(Text, gap: Duration)
  | hangs_up
  | becomes(status: Text)
  | surveys(places: List<Text>, context: Int)

type World { layout: Layout, rules: List<Rule>, timers: List<Duration?>, script: List<Order> }

fn pick(edit rng: Rng, choices: [Text]) -> Text { choices[rng.below(choices.size)] }

fn random_text(edit rng: Rng, size: Int, symbols: [Text]) -> Text {
  var text = ""
  for _ in 0..size { text += pick(edit rng, symbols) }
  text
}

fn random_places(edit rng: Rng, alphabet: Alphabet) -> List<Text> {
  List.filled_by(1 + rng.below(3), _ => pick(edit rng, alphabet.places))
}

fn random_rule(edit rng: Rng, alphabet: Alphabet, name: Int, context: Int) -> Rule {
  places = random_places(edit rng, alphabet)
  var steps = List<Step>(), shortest = places.size
  for _ in 0..rng.below(4) {
    line: Text? = if rng.below(3) > 0 { pick(edit rng, ["a", "b"]) } else { none }
    strip = rng.below(shortest + 1)
    prefix = random_text(edit rng, rng.below(3), alphabet.keys)
    if line is none { shortest += prefix.size - strip }
    steps.push(Step { line, strip, prefix })
  }

  goto: Int? = if rng.below(2) == 0 { rng.below(3) } else { none }
  repeats = rng.below(6) == 0
  Rule { name, context, places, repeats, is_immediate: rng.below(5) == 0, steps, goto }
}

fn random_rules(edit rng: Rng, alphabet: Alphabet) -> List<Rule> {
  var rules = List<Rule>()
  for context in 0..3 {
    for _ in 0..rng.below(5) {
      rules.push(random_rule(edit rng, alphabet, rules.size + 2, context))
    }
  }

  rules
}

fn line_change(edit rng: Rng, at: Duration) -> Order {
  Order {
    at,
    name: pick(edit rng, ["a", "b"]),
    deed: :becomes(pick(edit rng, ["up", "busy", "down"])),
  }
}

fn press_by_ann(edit rng: Rng, at: Duration) -> Order {
  Order { at, name: "ann", deed: :presses(pick(edit rng, ["0", "1"]), 0s) }
}

// One call in whole seconds, so that keys, timers and line changes often tie.
fn random_world(seed: u64) -> World {
  var rng = random.new(seed), timers = List<Duration?>()
  for _ in 0..3 {
    timers.push(if rng.below(3) > 0 { 1s * (1 + rng.below(3)) } else { none })
  }

  var script: List<Order> = [Order { at: 0s, name: "ann", deed: :lifts(rng.below(3)) }], now = 0s
  for _ in 0..rng.below(6) {
    now += 1s * if rng.below(5) == 0 { rng.below(6) } else { rng.below(2) }
    script.push(press_by_ann(edit rng, now))
  }

  if rng.below(3) == 0 {
    script.push(Order { at: now + 1s * rng.below(5), name: "ann", deed: :hangs_up })
  }

  for _ in 0..rng.below(6) { script.push(line_change(edit rng, 1s * rng.below(7))) }
  World { layout: layouts[0], rules: random_rules(edit rng, binary), timers, script }
}

// One long call with # among its keys. Most rules send it on, so that it often waits again. Half of
// the plans have # in their numbers too.
fn hash_world(seed: u64) -> World {
  var rng = random.new(seed +% 2), rules = List<Rule>()
  keys = binary.keys + ["#"]
  alphabet = if rng.below(2) == 0 { binary } else { Alphabet { keys, places: keys + ["[02-5#]"] } }
  for context in 0..3 {
    for _ in 0..3 + rng.below(4) {
      rule = random_rule(edit rng, alphabet, rules.size + 2, context)
      steps: List<Step> = [Step { line: none, strip: rule.places.size, prefix: "" }]
      rules.push(if rng.below(2) == 0 { Rule { ..rule, steps, goto: rng.below(3) } } else { rule })
    }
  }

  world = random_world(seed)
  var script = world.script.filter(order => order.deed is :lifts(_) | :becomes(_)), now = 0s
  for _ in 0..2 + rng.below(8) {
    now += 1s * if rng.below(4) == 0 { rng.below(6) } else { rng.below(2) }
    script.push(Order { at: now, name: "ann", deed: :presses(pick(edit rng, keys), 0s) })
  }

  if rng.below(3) == 0 {
    script.push(Order { at: now + 1s * rng.below(3), name: "ann", deed: :hangs_up })
  }

  World { ..world, rules, script }
}

// A multiple of half a second, or now and then a microsecond either side of one.
fn random_time(edit rng: Rng, halves: Int) -> Duration {
  error = if rng.below(4) == 0 { 1us * (rng.below(3) - 1) } else { 0s }
  max(500ms * rng.below(halves) + error, 0s)
}

// Up to three callers, who each make a few calls. The statements are often out of order, which may
// put a key before its lift. Some worlds are set thousands of years on.
fn crowded_world(seed: u64) -> World {
  var rng = random.new(seed), script = List<Order>()
  alphabet = random_alphabet(edit rng)
  start = if rng.below(8) == 0 { 24h * 365 * 9_999 } else { 0s }
  for name in ["ann", "bo", "charlotte"][..1 + rng.below(3)] {
    var now = start
    for _ in 0..1 + rng.below(3) {
      now += random_time(edit rng, 8)
      script.push(Order { at: now, name, deed: :lifts(rng.below(3)) })
      for _ in 0..rng.below(4) {
        keys = random_text(edit rng, 1 + rng.below(2), alphabet.keys)
        gap = random_time(edit rng, 3)
        now += random_time(edit rng, 7)
        script.push(Order { at: now, name, deed: :presses(keys, gap) })
        now += gap * (keys.size - 1)
      }

      now += random_time(edit rng, 10)
      if rng.below(2) == 0 { script.push(Order { at: now, name, deed: :hangs_up }) }
    }
  }

  for _ in 0..rng.below(10) {
    script.push(line_change(edit rng, start + random_time(edit rng, 30)))
  }

  if rng.below(3) == 0 { rng.shuffle(edit script) }
  timers = List.filled_by(3, _ => {
    if rng.below(3) > 0 { some(max(random_time(edit rng, 6), 1us)) } else { none }
  })

  rules = random_rules(edit rng, alphabet)
  World { layout: layouts[rng.below(layouts.size)], rules, timers, script }
}

// Two callers whose moves come at any time, so that they often fall among the keys of a presses.
fn tangled_world(seed: u64) -> World {
  var rng = random.new(seed +% 3)
  names: List<Text> = ["ann", "bo"]
  var script = names.map(name => Order { at: 0s, name, deed: :lifts(0) })
  for _ in 0..2 + rng.below(5) {
    deed: Deed = match rng.below(6) {
      0 => :hangs_up
      1 => :lifts(rng.below(3))
      else => :presses(random_text(edit rng, 1 + rng.below(3), binary.keys), 1s * rng.below(3))
    }

    script.push(Order { at: 1s * rng.below(8), name: pick(edit rng, names), deed })
  }

  World { ..random_world(seed), script }
}

// A rule that replaces `strip` keys and nearly always sends the call on.
fn forwarding_rule(edit rng: Rng, name: Int, context: Int, places: [Text], strip: Int) -> Rule {
  size = if rng.below(4) == 0 { rng.below(strip + 3) } else { strip }
  line: Text? = if rng.below(8) == 0 { "a" } else { none }
  steps: List<Step> = [Step { line, strip, prefix: random_text(edit rng, size, ["0", "1"]) }]
  repeats = rng.below(20) == 0
  Rule { name, context, places, repeats, is_immediate: false, steps, goto: rng.below(3) }
}

// A world in which calls keep coming back to the same rules. Context 0 has a rule that every three
// keys match, and context 2 forwards each of those numbers to another.
fn forwarding_world(seed: u64) -> World {
  var rng = random.new(seed), rules = List<Rule>()
  for context, places in [List.filled(3, Text("X")), random_places(edit rng, binary)] {
    rules.push(forwarding_rule(edit rng, rules.size + 2, context, places, strip: rng.below(2)))
  }

  for number in 0..8 {
    places = number.to_radix(2, 3).char_list().map(digit => "{digit}")
    rules.push(forwarding_rule(edit rng, rules.size + 2, 2, places, strip: 3))
  }

  world = random_world(seed)
  script = world.script.filter(order => order.deed is :lifts(_) | :becomes(_))
    + List.filled_by(3 + rng.below(3), at => press_by_ann(edit rng, 1s * at))
  World { ..world, rules, script }
}

// One of the other worlds, with surveys anywhere in its script, and now and then with no calls.
fn surveyed_world(seed: u64) -> World {
  var rng = random.new(seed +% 1)
  var world = match rng.below(3) {
    0 => random_world(seed)
    1 => forwarding_world(seed)
    else => crowded_world(seed)
  }

  // Otherwise a goto almost never leads to a context with no rules.
  if rng.below(4) == 0 { world.rules.retain(rule => rule.context != 2) }

  times = world.script.map(order => order.at)
  if rng.below(4) == 0 { world.script.retain(order => order.deed is :becomes(_)) }
  for _ in 0..1 + rng.below(3) {
    at = times[rng.below(times.size)]
    deed = Deed.surveys(surveyed_places(edit rng, world.rules), rng.below(3))
    world.script.insert(rng.below(world.script.size + 1), Order { at, name: "survey", deed })
  }

  world
}

// A surveyed world with so many more rules that its calls and numbers go through the memo.
fn long_world(seed: u64) -> World {
  var rng = random.new(seed +% 4), rules = List<Rule>()
  for context in 0..3 {
    for _ in 0..15 + rng.below(20) {
      rules.push(random_rule(edit rng, binary, rules.size + 2, context))
    }
  }

  World { ..surveyed_world(seed), rules }
}

// The keys are mostly those that the rules name. Only one place is wide, since the model is slow.
fn surveyed_places(edit rng: Rng, rules: [Rule]) -> List<Text> {
  keys = rules.flat_map(
    rule => rule.places.filter(place => place.size == 1 and not wildcards.has(place))
  ) + ["0", "1"]
  var places = List.filled_by(rng.below(4), _ => "[{random_text(edit rng, 2, keys)}]")
  places.insert(rng.below(places.size + 1), pick(edit rng, keys + wildcards.keys()))
  places
}

fn seconds(time: Duration) -> Text {
  var text = "{time / 1s}.{(time % 1s).micros().zero_pad(6)}"
  while text.ends_with("0") { _ = text.pop() }
  "{text.trim_suffix(".")}s"
}

fn Rule.pattern(self) -> Text { "{@places.join("")}{if @repeats { "+" } else { "" }}" }
fn Rule.label(self) -> Text { "{@pattern()} (plan:{@name})" }

fn Rule.text(self) -> Text {
  var text = @pattern()
  if @is_immediate { text += " immediate" }
  text += ` { announce "Hello"`
  for step in @steps {
    text += "; {step.line.map(line => "try {line}") else ""} strip {step.strip}"
    if not step.prefix.is_empty() { text += " prefix {step.prefix}" }
  }

  "{text}; {@goto.map(context => "goto c{context}") else ""} }"
}

fn World.plan_text(self) -> Text {
  var text = "line a; line b"
  for context, opening in @layout.openings {
    text += "{opening}; context c{context} \{ {@timers[context].map(timer => "timer {seconds(timer)};") else ""}"
    for rule in @rules.filter(rule => rule.context == context) { text += "\n{rule.text()}" }
  }

  text + @layout.closing
}

fn World.events_text(self) -> Text {
  @script
    .map(order => {
      deed = match order.deed {
        :lifts(context) => "lifts in c{context}"
        :presses(keys, gap) => "presses {keys}{if gap > 0s { " every {seconds(gap)}" } else { "" }}"
        :hangs_up => "hangs up"
        :becomes(status) => "is {status}"
        :surveys(places, context) => "{places.join("")} in c{context}"
      }

      "{seconds(order.at)} {order.name} {deed}\n"
    })
    .join("")
}

fn Rule.matches(self, number: Str) -> Bool {
  var places = copy @places
  while @repeats and places.size < number.size { places.push(places[places.size - 1]) }
  if places.size != number.size { return false }
  for at, place in places {
    if not keys_for(place).contains(number[at..at + 1]) { return false }
  }

  true
}

// Adds a key that suits the next place, and tries again. No pattern has more than three places.
fn Rule.matches_longer(self, number: Str, more: Int = 3) -> Bool {
  longer = "{number}{keys_for(@places[min(number.size, @places.size - 1)]).first_bytes(1)}"
  more > 0 and (@matches(longer) or @matches_longer(longer, more - 1))
}

fn World.status(self, line: Str, now: Duration) -> Text {
  var latest = "up", since = 0s
  for order in @script {
    if order.deed is :becomes(status) and order.name == line and since <= order.at <= now {
      (latest, since) = (status, order.at)
    }
  }

  latest
}

fn Order.keys_at(self, now: Duration) -> List<Text> {
  :presses(keys, gap) = @deed else return []
  var due = List<Text>()
  for index in 0..keys.size {
    if @at + gap * index == now { due.push(keys[index..index + 1]) }
  }

  due
}

// Whether the order's move at this time comes between two keys of another by the same caller.
fn World.interrupts(self, index: Int, now: Duration) -> Bool {
  for other, order in @script {
    :presses(keys, gap) = order.deed else continue
    if order.name == @script[index].name
        and (order.at, other) < (now, index)
        and (now, index) < (order.at + gap * (keys.size - 1), other)
        and other != index {
      return true
    }
  }

  false
}

// Every instant at which anything could happen: a move, or one or two timers after it.
fn World.instants(self) -> List<Duration> {
  var found = Set<Duration>()
  delays = Set.of([0s, 4s] + @timers.filter_map(timer => timer))
  for order in @script {
    times: List<Duration> = match order.deed {
      :presses(keys, gap) => List.filled_by(keys.size, index => order.at + gap * index)
      else => [order.at]
    }

    for at in times {
      for first in delays {
        for second in delays { found.add(at + first + second) }
      }
    }
  }

  found.keys().sorted()
}

type Visit { rule: Int, number: Text, rest: Text }

// Why the call is refused at the last of these visits, if it is.
fn refusal(visits: [Visit]) -> Text? {
  latest = visits[visits.size - 1]
  same_rule = visits.filter(visit => visit.rule == latest.rule)
  if same_rule.count(visit => visit == latest) > 1 { return "the plan loops back to RULE" }
  sizes = same_rule.map(visit => (visit.number + visit.rest).size)
  var returns = 0
  for at, size in sizes {
    if sizes[..at].any(earlier => size >= earlier) { returns += 1 }
  }

  if returns == 10 { "came back to RULE 10 times" } else { none }
}

// If it doesn't stop loops, the model follows this many rules in a row and calls the call endless.
const patience = 100

fn shown(number: Str) -> Text {
  if number.is_empty() { "nothing" } else { number }
}

fn labels(rules: [Rule]) -> Text { shown(rules.map(rule => rule.label()).join(", ")) }

// A line of a call's story. For a wait, `cause` is its rule and its rivals.
type Line { margin: Text, text: Text, cause: Text? = none }

// One call. `pauses` has the last three columns of its needless pauses.
type Model {
  world: World,
  stops_loops: Bool,
  is_trace: Bool,
  lift: Order,
  context: Int,
  dialled: Text = "",
  number: Text = "",
  since: Duration = 0s,
  lines: List<Line> = [],
  has_ended: Bool = false,
  has_timed_out: Bool = false,         // It ended as its timer expired.
  has_just_sat_through: Bool = false,  // The last pause ended the call, and no key was too late.
  sent: Text? = none,
  pauses: List<List<Text>> = [],
  left_over: Text = "",
  too_late: Text = "",
  afterwards: Text = "",
}

fn Model.rules(self) -> List<Rule> {
  @world.layout.reach[@context].flat_map(
    context => @world.rules.filter(rule => rule.context == context)
  )
}

fn Model.winner(self) -> Rule? { @rules().first_where(rule => rule.matches(@number)) }
fn Model.rivals(self) -> List<Rule> { @rules().filter(rule => rule.matches_longer(@number)) }

fn Model.timer(self) -> Duration {
  @world.layout.reach[@context].filter_map(context => @world.timers[context]).first() else 4s
}

fn Model.say(edit self, now: Duration, text: Str) {
  @lines.push(Line { margin: seconds(now), text })
}

fn Model.end(edit self, now: Duration, how: Str, left_over: Str = "") {
  @say(now, how)
  @has_ended = true
  @since = now
  @left_over = left_over
}

// Tells of the wait that ends now, if there was one, and returns it as a needless pause.
fn Model.stop_waiting(edit self, now: Duration, until: Str, remark: Str = "") -> List<Text>? {
  rule = try @winner()
  if now == @since { return none }
  rivals = @rivals()
  cause = "{rule.label()} has the rival{if rivals.size > 1 { "s" } else { "" }} {labels(rivals)}"
  if not @is_trace and @lines.last()?.cause == cause { _ = @lines.pop() }
  @lines.push(Line {
    margin: seconds(@since),
    text: "waits {seconds(now - @since)} until {until}: {cause}",
    cause,
  })

  ["{seconds(now - @since)}{remark}", rule.label(), labels(rivals)]
}

// Runs the rule's steps, and returns the number that's left if no line took the call.
fn Model.run(edit self, rule: Rule, now: Duration, rest: Str) -> Text? {
  @say(now, "{@number} matches {rule.label()}")
  @say(now, `hears "Hello"`)
  var number = copy @number
  for step in rule.steps {
    changed = step.prefix + number[step.strip..]
    if step.line is some(line) {
      status = @world.status(line, now)
      if status == "up" {
        @sent = changed
        @end(now, "committed: sent {shown(changed)} on {line}", rest)
        return none
      }

      @say(now, "can't send {shown(changed)} on {line}, which is {status}")
    } else {
      number = changed
      @say(now, "rewritten to {shown(number)}")
    }
  }

  number
}

// Adds the first of the keys to the number, decides, and goes on with the rest.
fn Model.dial(edit self, keys: Str, now: Duration, is_final: Bool, followed: List<Visit>) {
  @since = now
  @number += keys.first_bytes(1)
  if @is_trace and not keys.is_empty() {
    possible = @rules().filter(rule => rule.matches(@number) or rule.matches_longer(@number))
    @say(now, "key {keys.first_bytes(1)} leaves {labels(possible)}")
  }

  rest = keys[min(1, keys.size)..]
  if @winner() is some(rule)
      and (@rivals().is_empty() or rule.is_immediate or (is_final and rest.is_empty())) {
    visits = followed + [Visit { rule: rule.name, number: @number, rest }]
    if not @stops_loops {
      if followed.size == patience { return @end(now, "endless") }
    } else if refusal(visits) is some(why) {
      return @end(now, "refused: {why.replace("RULE", rule.label())}", rest)
    }

    number = @run(rule, now, rest) else return
    has_tried = rule.steps.any(step => step.line is not none)
    how = if has_tried { ", but no line could take it" } else { ": an announcement only" }
    @context = rule.goto else return @end(now, "committed{how}", rest)
    @say(now, "goes to c{@context} with {shown(number)}")
    if number + rest == "" and @rules().is_empty() {
      return @end(now, "refused: c{@context} has no rules")
    }

    @number = ""
    @dial(number + rest, now, is_final, visits)
  } else if @rivals().is_empty() {
    @end(now, "refused: no pattern fits {@number}", rest)
  } else if not rest.is_empty() {
    @dial(rest, now, is_final, followed)
  }
}

fn Model.check_timer(edit self, now: Duration) {
  if @has_ended or @number.is_empty() or now - @since != @timer() { return }
  if @stop_waiting(now, "the timer expires") is some(pause) {
    @dial("", now, is_final: true, followed: [])
    @pauses.push(pause)
    @has_just_sat_through = @has_ended
  } else {
    @end(now, "refused: the timer expired with {@number} too short for {labels(@rivals())}")
  }

  @has_timed_out = @has_ended
}

fn Model.press(edit self, key: Str, now: Duration) {
  if @has_ended {
    @afterwards.add(key)
    if now - @since >= @timer() { return }  // Every later key is further still from `since`.
    @since = now
    if key == "#" and @too_late.is_empty() { return }  // That's all, unless another key follows.
    @dialled += @afterwards
    @too_late += replace(edit @afterwards, "")

    // The caller was only slow.
    if replace(edit @has_just_sat_through, false) { _ = @pauses.pop() }
    return
  }

  @dialled += key
  _ = @stop_waiting(now, "the next key")
  could_go_on =
    @rules().any(rule => rule.matches("{@number}#") or rule.matches_longer("{@number}#"))
  if key == "#" and @winner() is not none and not could_go_on {
    @say(now, "# ends the wait")
    return @dial("", now, is_final: true, followed: [])
  }

  @dial(key, now, is_final: false, followed: [])
}

fn Model.hang_up(edit self, now: Duration) {
  if @has_ended { return }
  if @stop_waiting(now, "hanging up", ", gave up") is some(pause) { @pauses.push(pause) }
  @end(now, "hangs up before the call is committed")
}

fn Model.story(self) -> Text {
  var lines = copy @lines
  if not @has_ended {
    lines.push(Line { margin: "", text: "left with a dial tone" })
  }

  if @left_over + @too_late != "" {
    lines.push(Line { margin: "", text: "too late to count: {@left_over}{@too_late}" })
  }

  if not @afterwards.is_empty() {
    lines.push(Line { margin: "", text: "pressed afterwards: {@afterwards}" })
  }

  :lifts(context) = @lift.deed else panic("a call begins with a lift")
  "{@lift.name} lifts in c{context} at {seconds(@lift.at)} and dials {shown(@dialled)}\n"
    + lines.map(line => "{line.margin.pad_start(8)}  {line.text}\n").join("")
}

fn section(title: Str, headings: [Text], rows: [List<Text>]) -> Text {
  if rows.is_empty() { return "" }
  who: List<Text> = ["caller", "lifted", "dialled"]
  "\n{title}\n{aligned([who + headings] + rows)}"
}

fn aligned(table: [List<Text>]) -> Text {
  widths = List.filled_by(table[0].size, at => table.map(row => row[at].size).max() else 0)
  var text = ""
  for row in table {
    text += List.filled_by(row.size, at => row[at].pad_end(widths[at])).join("  ").trim_end()
    text += "\n"
  }

  text
}

fn summary(models: [Model]) -> Text {
  var pauses = List<List<Text>>(), cut_off = List<List<Text>>(), left_over = List<List<Text>>()
  for model in models {
    who: List<Text> = [model.lift.name, seconds(model.lift.at), shown(model.dialled)]
    for pause in model.pauses { pauses.push(who + pause) }
    sent = model.sent.map(number => shown(number))
    if model.too_late != "" and (sent is not none or model.has_timed_out) {
      cut_off.push(who + [sent else "-", model.too_late])
    }

    if model.left_over != "" and sent is some(number) {
      left_over.push(who + [number, model.left_over])
    }
  }

  connected = models.count(model => model.sent is not none)
  "{models.size.with_noun("call", "calls")}, {connected} connected, "
    + "{pauses.size.with_noun("needless pause", "needless pauses")}\n"
    + section("Needless pauses", ["pause", "matched", "rivals"], pauses)
    + section("Cut off while still dialling", ["sent", "too late"], cut_off)
    + section("Sent with keys left over", ["sent", "left over"], left_over)
}

const key_order = "0123456789*#"

fn ranks(number: Str) -> List<Int> { number.bytes.filter_map(key => key_order.find(key)) }

fn numbers_for(places: [Text]) -> List<Text> {
  first = places.first() else return [""]
  endings = numbers_for(places[1..])
  key_order.bytes
    .filter(key => keys_for(first).has(key))
    .flat_map(key => endings.map(ending => "{Char(key)}{ending}"))
}

// A survey's result for each way that a story can end, apart from a connection.
const results: List<(Text, Text)> = [
  ("committed: an announcement only", "announcement only"),
  ("committed, but no line", "no line"),
  ("no pattern fits", "refused: no pattern"),
  ("too short for", "refused: too short"),
  ("has no rules", "refused: no rules"),
  ("loops back", "refused: loop"),
  ("came back to", "refused: too many returns"),
]

// One of a survey's numbers. `cells` has the last four columns, with SENT for the number sent.
type Tried { number: Text, sent: Text, cells: List<Text> }

fn Model.result(self) -> Text {
  if not @has_ended { return "dial tone" }
  ending = @lines[@lines.size - 1].text
  if @sent is none {
    return (results.first_where(pair => ending.contains(pair.0)) else panic("it ended somehow")).1
  }

  unused = match (@left_over + @too_late).size {
    0 => Text("")
    1 => ", 1 key unused"
    count => ", {count} keys unused"
  }

  "sent SENT on {ending.last_bytes(1)}{unused}"
}

fn Model.matched(self) -> Text {
  var runs = List<(Text, Int)>()
  for line in @lines {
    (_, some(label)) = line.text.cut_text(" matches ") else continue
    if runs.last()?.0 == label { runs[runs.size - 1].1 += 1 } else { runs.push((label, 1)) }
  }

  if runs.is_empty() { return "-" }
  runs.map(((label, times)) => if times == 1 { label } else { "{label} {times} times" }).join(", ")
}

fn Model.tried(self, number: Str) -> Tried {
  pause: List<Text> = match @pauses {
    [] => ["-", "-"]
    [only] => [only[0], only[2]]
    else => panic("the ticket has room for only one pause")
  }

  Tried { number, sent: @sent else "", cells: [@result(), @matched()] + pause }
}

fn span(first: Str, last: Str) -> Text {
  if first == last { shown(first) } else { "{shown(first)} to {shown(last)}" }
}

fn survey_table(all: [Tried]) -> Text {
  var table: List<List<Text>> = [["numbers", "count", "result", "matched", "pause", "rivals"]]
  var start = 0
  for at, last in all {
    if all.get(at + 1) is some(next)
        and next.cells == last.cells
        and ranks(next.sent) >= ranks(last.sent) {
      continue
    }

    first = all[start]
    cells = last.cells.map(cell => cell.replace("SENT", span(first.sent, last.sent)))
    table.push([span(first.number, last.number), "{at + 1 - start}"] + cells)
    start = at + 1
  }

  aligned(table)
}

fn World.survey(self, order: Order) -> Text? {
  :surveys(places, context) = order.deed else return none
  instants = @instants()
  all = numbers_for(places).map(number => {
    var model = Model { world: self, stops_loops: true, is_trace: false, lift: order, context }
    for at in 0..number.size { model.press(number[at..at + 1], order.at) }
    for now in instants { model.check_timer(now) }
    model.tried(number)
  })

  "Survey of {places.join("")} in c{context} at {seconds(order.at)}\n"
    + "{all.size} number{if all.size == 1 { "" } else { "s" }}, "
    + "{all.count(each => each.cells[0].starts_with("sent"))} connected, "
    + "{all.count(each => each.cells[2] != "-")} with a needless pause, "
    + "{all.count(each => each.cells[0].ends_with("unused"))} with keys unused\n"
    + survey_table(all)
}

fn expected(world: World, is_trace: Bool, stops_loops: Bool = true) -> Text {
  var models = List<Model>(), off_hook = Set<Text>()
  for now in world.instants() {
    for edit model in models { model.check_timer(now) }
    for index, order in world.script {
      keys = order.keys_at(now)
      if order.deed is :becomes(_) | :surveys(_, _) or (order.at != now and keys.is_empty()) {
        continue
      }

      is_heard = order.deed is :lifts(_) or (off_hook.has(order.name) and not keys.is_empty())
      if is_heard and world.interrupts(index, now) {
        return "{index + 1}: {order.name} is still pressing keys at {now}"
      }

      if off_hook.has(order.name) {
        edit model = models.last_where(each => each.lift.name == order.name) else panic("it lifted")
        for key in keys { model.press(key, now) }
        if keys.is_empty() {
          model.hang_up(now)
          _ = off_hook.swap_remove(order.name)
        }
      } else if order.deed is not :lifts(_) {
        return "{index + 1}: {order.name}'s receiver is down at {now}"
      }

      if order.deed is :lifts(context) {
        models.push(Model { world, stops_loops, is_trace, lift: order, context })
        off_hook.add(order.name)
      }
    }
  }

  surveyed = world.script.sorted_by(order => order.at).filter_map(order => world.survey(order))
  if models.is_empty() and not surveyed.is_empty() { return surveyed.join("\n") }
  ([models.map(model => "{model.story()}\n").join("") + summary(models)] + surveyed).join("\n")
}

fn actual(world: World, is_trace: Bool) -> Text {
  plan = plan_parser.parse(world.plan_text())
  given = events.parse(world.events_text(), plan) catch e { return "{e.line_number}: {e.message}" }
  var printed = List<u8>()
  report.write(plan, given, is_trace, piece => printed.extend(piece))
  printed.into_text() else panic("a report is text")
}

// The plan and the events, for a failure to show.
fn World.input(self) -> Text { "{@plan_text()}\n{@events_text()}\n" }

// A world's two files, and its report or its mistake, for a test of the whole command.
pub data Sample { plan: Text, events: Text, report: Text }

pub fn Sample.is_mistake(self) -> Bool {
  @report.contains("receiver is down") or @report.contains("still pressing keys")
}

pub fn sample(seed: u64, is_trace: Bool, has_surveys: Bool = false) -> Sample {
  world = if has_surveys { surveyed_world(seed) } else { crowded_world(seed) }
  Sample { plan: world.plan_text(), events: world.events_text(), report: expected(world, is_trace) }
}

// Returns the report.
fn compare(world: World, is_trace: Bool) -> Text {
  text = expected(world, is_trace)
  expect world.input() + actual(world, is_trace) == world.input() + text
  text
}

test "a report agrees with the model's" (seed: u64) {
  for is_trace in [false, true] {
    _ = compare(random_world(seed), is_trace)
    _ = compare(forwarding_world(seed), is_trace)
    _ = compare(crowded_world(seed), is_trace)
    _ = compare(surveyed_world(seed), is_trace)
    _ = compare(hash_world(seed), is_trace)
    _ = compare(tangled_world(seed), is_trace)
  }
}

test "a report on a long plan agrees with the model's" {
  for seed in 0..60 { _ = compare(long_world(u64(seed)), is_trace: seed % 2 == 0) }
}

test "the random worlds reach every way for a call or a wait to end" {
  var missing: List<Str> = [
    "an announcement only",
    "left with a dial tone",
    "hangs up before",
    "too short for",
    "loops back",
    "no line could",
    "no pattern fits",
    "has no rules",
    "committed: sent",
    "10 times",
    "until the next key",
    "until the timer",
    "until hanging up",
    "has the rivals",
    "which is busy",
    "which is down",
    "Cut off",
    "keys left over",
    "pressed afterwards",
  ]
  for seed in 0..3000 {
    text = compare(random_world(u64(seed)), is_trace: seed % 2 == 0)
    missing.retain(words => not text.contains(words))
  }

  expect missing == []
}

test "the crowded worlds reach mistakes, waits and every kind of place" {
  reports = List.filled_by(500, seed => compare(crowded_world(u64(seed)), is_trace: seed % 2 == 0))
  expect 0 < reports.count(text => text.contains("receiver is down")) < 150
  expect reports.count(text => text.contains("until the next key")) > 50
  for place in wildcards.keys() + ["* (", "# ("] {
    expect reports.any(text => text.contains("matches {place}"))
  }
}

test "the tangled worlds reach both mistakes, and reports" {
  reports = List.filled_by(500, seed => compare(tangled_world(u64(seed)), is_trace: false))
  for words in ["still pressing keys", "receiver is down", " connected, "] {
    expect reports.count(text => text.contains(words)) > 50
  }
}

test "the worlds with # reach every way for it to be taken, and for the call to go on" {
  var before: List<Str> = ["until the next key", "until the timer", "goes to", "key # leaves"]
  var after: List<Str> = [
    "committed: sent",
    "no line could",
    "no pattern fits",
    "too short for",
    "loops back",
    "left with a dial tone",
    "# ends the wait",
    "until the timer",
    "key # leaves",
    "Cut off",
    "Needless pauses",
    "too late to count: #1",
    "pressed afterwards: #",
  ]
  var has_kept_hash = false
  for seed in 0..4000 {
    text = compare(hash_world(u64(seed)), is_trace: seed % 2 == 0)
    lines = text.lines()
    for at in 1..lines.size {
      if lines[at - 1].contains("until the next key") and lines[at].contains("key # leaves") {
        has_kept_hash = true
      }
    }

    (first, some(rest)) = text.cut_text("# ends the wait") else continue
    before.retain(words => not first.contains(words))
    after.retain(words => not rest.contains(words))
  }

  expect before == [] and after == [] and has_kept_hash
}

test "the surveyed worlds reach every result, and every kind of cell" {
  var missing = results.map(pair => pair.1) + [
    "dial tone",
    "sent nothing on",
    "1 key unused",
    "keys unused  ",
    "times, ",
    "\n1 number,",
    "# to ",
    "4s  ",
  ]
  for seed in 0..1500 {
    text = compare(surveyed_world(u64(seed)), is_trace: seed % 2 == 0)
    (_, some(surveyed)) = text.cut_text("Survey of") else continue
    missing.retain(words => not surveyed.contains(words))
  }

  expect missing == []
}

fn from_second_line(text: Str) -> Text { text[text.find_or_end('\n')..] }

// This knows no rule about loops. It lets the call run, and sees whether it ends. What the caller
// "dials" depends on the context in which the call is stopped, so the first lines aren't compared.
test "the plan is said to loop only if the call really goes on and on" (seed: u64) {
  for world in [random_world(seed), forwarding_world(seed)] {
    (story, some(_)) = from_second_line(actual(world, is_trace: false))
        .cut_text("refused: the plan loops")
      else continue
    when = story[story.find_last('\n') else 0..]
    unstopped = from_second_line(expected(world, is_trace: false, stops_loops: false))
    expect world.input() + unstopped.first_bytes(story.size) == world.input() + story
    expect unstopped.contains("{when}endless")
  }
}

// This doesn't use the model. The last caller stays on the line, and presses keys when all is over.
test "keys pressed afterwards change only their own line" (seed: u64, is_trace: Bool) {
  for drawn in [random_world(seed), forwarding_world(seed), crowded_world(seed)] {
    world = World { ..drawn, script: drawn.script.filter(order => order.deed is not :hangs_up) }
    stories = actual(world, is_trace).split_text("\n\n").list()
    last = stories.find_last_where(story => story.contains(" lifts in ")) else continue
    if stories[last].ends_with("left with a dial tone") { continue }

    var wanted = stories.map(story => Text(story))
    if not stories[last].contains("pressed afterwards") {
      wanted[last] += "\n          pressed afterwards: "
    }

    wanted[last] += "01#"
    at = (try world.instants().last()) + 4s  // No world has a longer timer.
    menu = Order { at, name: stories[last].cut(' ').0, deed: :presses("01#", 1s) }
    longer = World { ..world, script: world.script + [menu] }
    expect longer.input() + actual(longer, is_trace) == longer.input() + wanted.join("\n\n")
  }
}

// This doesn't use the model. With the lines left up, only the times and the waits can differ.
test "after # a call goes just as it would after the timer" (seed: u64) {
  drawn = random_world(seed)
  lift = drawn.script[0]
  for keys in ["0", "1", "00", "01", "10", "11", "010", "101"] {
    [slow, quick] = [Text(keys), "{keys}#"].map(pressed => {
      press = Order { at: 0s, name: "ann", deed: :presses(pressed, 0s) }
      actual(World { ..drawn, script: [lift, press] }, is_trace: true)
    }) else panic("there are two")

    expect quick.contains("# ends the wait") == slow.contains("until the timer expires")
    if not quick.contains("# ends the wait") { continue }
    expect untimed(quick, without: "# ends the wait") == untimed(slow, without: "waits ")
    expect quick.contains(" 0 needless pauses") and slow.contains(" 1 needless pause")
  }
}

// The first story's lines, without its heading and its times.
fn untimed(text: Str, without: Str) -> List<Text> {
  lines = text.cut_text("\n\n").0.lines()[1..].map(line => Text(line[10..]))
  lines.filter(line => not line.starts_with(without))
}

// The world with only its first few presses.
fn World.stopping_after(self, presses: Int) -> World {
  var script = List<Order>(), left = presses
  for order in @script {
    if order.deed is :presses(_, _) { left -= 1 }
    if order.deed is not :presses(_, _) or left >= 0 { script.push(order) }
  }

  World { ..self, script }
}

// This doesn't use the model. Without those keys the call goes just the same, and isn't cut off.
test "a caller is cut off only by keys that they pressed after the call had gone" (seed: u64) {
  for world in [random_world(seed), forwarding_world(seed)] {
    (stories, some(rows)) =
      actual(world, is_trace: false).cut_text("Cut off while still dialling\n") else continue
    [_, _, dialled, _, too_late] = rows.lines()[1].words().list() else panic("it has five columns")
    ending = try stories.lines()
      .first_where(line => line.contains("  committed") or line.contains("  refused: "))
    expect dialled.ends_with(too_late)

    finished = actual(world.stopping_after(dialled.size - too_late.size), is_trace: false)
    expect finished.contains("{ending}\n") and not finished.contains("Cut off")
  }
}
