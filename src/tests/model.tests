// A slow, plain model of what the report on a world should be. It works on text, plays all the
// callers on one clock, and finds rivals by trying longer numbers. It mustn't use any of the
// program's code, or one slip would change both.
import ./worlds { Order, Rule, World, keys_for, seconds }

fn Rule.label(self) -> Text { "{@pattern()} (plan:{@name})" }

fn Rule.matches(self, number: Str) -> Bool {
  var places = copy @places
  while @repeats and places.size < number.size { places.push(places[places.size - 1]) }
  if places.size != number.size { return false }
  for at, place in places {
    if not keys_for(place).contains(number[at..at + 1]) { return false }
  }

  true
}

// Adds a key that suits the next place, and tries again. No pattern has more than three places.
fn Rule.matches_longer(self, number: Str, more: Int = 3) -> Bool {
  longer = "{number}{keys_for(@places[min(number.size, @places.size - 1)]).first_bytes(1)}"
  more > 0 and (@matches(longer) or @matches_longer(longer, more - 1))
}

fn World.status(self, line: Str, now: Duration) -> Text {
  var latest = "up", since = 0s
  for order in @script {
    if order.deed is :becomes(status) and order.name == line and since <= order.at <= now {
      (latest, since) = (status, order.at)
    }
  }

  latest
}

fn Order.keys_at(self, now: Duration) -> List<Text> {
  :presses(keys, gap) = @deed else return []
  var due = List<Text>()
  for index in 0..keys.size {
    if @at + gap * index == now { due.push(keys[index..index + 1]) }
  }

  due
}

// Whether the order's move at this time comes between two keys of another by the same caller.
fn World.interrupts(self, index: Int, now: Duration) -> Bool {
  for other, order in @script {
    :presses(keys, gap) = order.deed else continue
    if order.name == @script[index].name
        and (order.at, other) < (now, index)
        and (now, index) < (order.at + gap * (keys.size - 1), other)
        and other != index {
      return true
    }
  }

  false
}

type Visit { rule: Int, number: Text, rest: Text }

// Why the call is refused at the last of these visits, if it is.
fn refusal(visits: [Visit]) -> Text? {
  latest = visits[visits.size - 1]
  same_rule = visits.filter(visit => visit.rule == latest.rule)
  if same_rule.count(visit => visit == latest) > 1 { return "the plan loops back to RULE" }
  sizes = same_rule.map(visit => (visit.number + visit.rest).size)
  var returns = 0
  for at, size in sizes {
    if sizes[..at].any(earlier => size >= earlier) { returns += 1 }
  }

  if returns == 10 { "came back to RULE 10 times" } else { none }
}

// If it doesn't stop loops, the model follows this many rules in a row and calls the call endless.
const patience = 100

fn shown(number: Str) -> Text {
  if number.is_empty() { "nothing" } else { number }
}

fn labels(rules: [Rule]) -> Text { shown(rules.map(rule => rule.label()).join(", ")) }

// A line of a call's story. For a wait, `cause` is its rule and its rivals.
type Line { margin: Text, text: Text, cause: Text? = none }

// One call. `pauses` has the last three columns of its needless pauses.
type Model {
  world: World,
  stops_loops: Bool,
  is_trace: Bool,
  lift: Order,
  context: Int,
  dialled: Text = "",
  number: Text = "",
  since: Duration = 0s,
  lines: List<Line> = [],
  has_ended: Bool = false,
  has_timed_out: Bool = false,         // It ended as its timer expired.
  has_just_sat_through: Bool = false,  // The last pause ended the call, and no key was too late.
  sent: Text? = none,
  pauses: List<List<Text>> = [],
  left_over: Text = "",
  too_late: Text = "",
  afterwards: Text = "",
}

fn Model.rules(self) -> List<Rule> {
  @world.layout.reach[@context].flat_map(
    context => @world.rules.filter(rule => rule.context == context)
  )
}

fn Model.winner(self) -> Rule? { @rules().first_where(rule => rule.matches(@number)) }
fn Model.rivals(self) -> List<Rule> { @rules().filter(rule => rule.matches_longer(@number)) }

fn Model.timer(self) -> Duration {
  @world.layout.reach[@context].filter_map(context => @world.timers[context]).first() else 4s
}

fn Model.say(edit self, now: Duration, text: Str) {
  @lines.push(Line { margin: seconds(now), text })
}

fn Model.end(edit self, now: Duration, how: Str, left_over: Str = "") {
  @say(now, how)
  @has_ended = true
  @since = now
  @left_over = left_over
}

// Tells of the wait that ends now, if there was one, and returns it as a needless pause.
fn Model.stop_waiting(edit self, now: Duration, until: Str, remark: Str = "") -> List<Text>? {
  rule = try @winner()
  if now == @since { return none }
  rivals = @rivals()
  cause = "{rule.label()} has the rival{if rivals.size > 1 { "s" } else { "" }} {labels(rivals)}"
  if not @is_trace and @lines.last()?.cause == cause { _ = @lines.pop() }
  @lines.push(Line {
    margin: seconds(@since),
    text: "waits {seconds(now - @since)} until {until}: {cause}",
    cause,
  })

  ["{seconds(now - @since)}{remark}", rule.label(), labels(rivals)]
}

// Runs the rule's steps, and returns the number that's left if no line took the call.
fn Model.run(edit self, rule: Rule, now: Duration, rest: Str) -> Text? {
  @say(now, "{@number} matches {rule.label()}")
  @say(now, `hears "Hello"`)
  var number = copy @number
  for step in rule.steps {
    changed = step.prefix + number[step.strip..]
    if step.line is some(line) {
      status = @world.status(line, now)
      if status == "up" {
        @sent = changed
        @end(now, "committed: sent {shown(changed)} on {line}", rest)
        return none
      }

      @say(now, "can't send {shown(changed)} on {line}, which is {status}")
    } else {
      number = changed
      @say(now, "rewritten to {shown(number)}")
    }
  }

  number
}

// Adds the first of the keys to the number, decides, and goes on with the rest.
fn Model.dial(edit self, keys: Str, now: Duration, is_wait_over: Bool, followed: List<Visit>) {
  @since = now
  @number += keys.first_bytes(1)
  if @is_trace and not keys.is_empty() {
    possible = @rules().filter(rule => rule.matches(@number) or rule.matches_longer(@number))
    @say(now, "key {keys.first_bytes(1)} leaves {labels(possible)}")
  }

  rest = keys[min(1, keys.size)..]
  if @winner() is some(rule)
      and (@rivals().is_empty() or rule.is_immediate or (is_wait_over and rest.is_empty())) {
    visits = followed + [Visit { rule: rule.name, number: @number, rest }]
    if not @stops_loops {
      if followed.size == patience { return @end(now, "endless") }
    } else if refusal(visits) is some(why) {
      return @end(now, "refused: {why.replace("RULE", rule.label())}", rest)
    }

    number = @run(rule, now, rest) else return
    has_tried = rule.steps.any(step => step.line is not none)
    how = if has_tried { ", but no line could take it" } else { ": an announcement only" }
    @context = rule.goto else return @end(now, "committed{how}", rest)
    @say(now, "goes to c{@context} with {shown(number)}")
    if number + rest == "" and @rules().is_empty() {
      return @end(now, "refused: c{@context} has no rules")
    }

    @number = ""
    @dial(number + rest, now, is_wait_over, visits)
  } else if @rivals().is_empty() {
    @end(now, "refused: no pattern fits {@number}", rest)
  } else if not rest.is_empty() {
    @dial(rest, now, is_wait_over, followed)
  }
}

fn Model.check_timer(edit self, now: Duration) {
  if @has_ended or @number.is_empty() or now - @since != @timer() { return }
  if @stop_waiting(now, "the timer expires") is some(pause) {
    @dial("", now, is_wait_over: true, followed: [])
    @pauses.push(pause)
    @has_just_sat_through = @has_ended
  } else {
    @end(now, "refused: the timer expired with {@number} too short for {labels(@rivals())}")
  }

  @has_timed_out = @has_ended
}

fn Model.press(edit self, key: Str, now: Duration) {
  if @has_ended {
    @afterwards.add(key)
    if now - @since >= @timer() { return }  // Every later key is further still from `since`.
    @since = now
    if key == "#" and @too_late.is_empty() { return }  // That's all, unless another key follows.
    @dialled += @afterwards
    @too_late += replace(edit @afterwards, "")

    // The caller was only slow.
    if replace(edit @has_just_sat_through, false) { _ = @pauses.pop() }
    return
  }

  @dialled += key
  _ = @stop_waiting(now, "the next key")
  could_go_on =
    @rules().any(rule => rule.matches("{@number}#") or rule.matches_longer("{@number}#"))
  if key == "#" and @winner() is not none and not could_go_on {
    @say(now, "# ends the wait")
    return @dial("", now, is_wait_over: true, followed: [])
  }

  @dial(key, now, is_wait_over: false, followed: [])
}

fn Model.hang_up(edit self, now: Duration) {
  if @has_ended { return }
  if @stop_waiting(now, "hanging up", ", gave up") is some(pause) { @pauses.push(pause) }
  @end(now, "hangs up before the call is committed")
}

fn Model.story(self) -> Text {
  var lines = copy @lines
  if not @has_ended {
    lines.push(Line { margin: "", text: "left with a dial tone" })
  }

  if @left_over + @too_late != "" {
    lines.push(Line { margin: "", text: "too late to count: {@left_over}{@too_late}" })
  }

  if not @afterwards.is_empty() {
    lines.push(Line { margin: "", text: "pressed afterwards: {@afterwards}" })
  }

  :lifts(context) = @lift.deed else panic("a call begins with a lift")
  "{@lift.name} lifts in c{context} at {seconds(@lift.at)} and dials {shown(@dialled)}\n"
    + lines.map(line => "{line.margin.pad_start(8)}  {line.text}\n").join("")
}

fn section(title: Str, headings: [Text], rows: [List<Text>]) -> Text {
  if rows.is_empty() { return "" }
  who: List<Text> = ["caller", "lifted", "dialled"]
  "\n{title}\n{aligned([who + headings] + rows)}"
}

fn aligned(table: [List<Text>]) -> Text {
  widths = List.filled_by(table[0].size, at => table.map(row => row[at].size).max() else 0)
  var text = ""
  for row in table {
    text += List.filled_by(row.size, at => row[at].pad_end(widths[at])).join("  ").trim_end()
    text += "\n"
  }

  text
}

fn summary(models: [Model]) -> Text {
  var pauses = List<List<Text>>(), cut_off = List<List<Text>>(), left_over = List<List<Text>>()
  for model in models {
    who: List<Text> = [model.lift.name, seconds(model.lift.at), shown(model.dialled)]
    for pause in model.pauses { pauses.push(who + pause) }
    sent = model.sent.map(number => shown(number))
    if model.too_late != "" and (sent is not none or model.has_timed_out) {
      cut_off.push(who + [sent else "-", model.too_late])
    }

    if model.left_over != "" and sent is some(number) {
      left_over.push(who + [number, model.left_over])
    }
  }

  connected = models.count(model => model.sent is not none)
  "{models.size.with_noun("call", "calls")}, {connected} connected, "
    + "{pauses.size.with_noun("needless pause", "needless pauses")}\n"
    + section("Needless pauses", ["pause", "matched", "rivals"], pauses)
    + section("Cut off while still dialling", ["sent", "too late"], cut_off)
    + section("Sent with keys left over", ["sent", "left over"], left_over)
}

const key_order = "0123456789*#"

fn ranks(number: Str) -> List<Int> { number.bytes.filter_map(key => key_order.find(key)) }

fn numbers_for(places: [Text]) -> List<Text> {
  first = places.first() else return [""]
  endings = numbers_for(places[1..])
  key_order.bytes
    .filter(key => keys_for(first).has(key))
    .flat_map(key => endings.map(ending => "{Char(key)}{ending}"))
}

// A survey's result for each way that a story can end, apart from a connection.
pub const results: List<(Text, Text)> = [
  ("committed: an announcement only", "announcement only"),
  ("committed, but no line", "no line"),
  ("no pattern fits", "refused: no pattern"),
  ("too short for", "refused: too short"),
  ("has no rules", "refused: no rules"),
  ("loops back", "refused: loop"),
  ("came back to", "refused: too many returns"),
]

// One of a survey's numbers. `cells` has the last four columns, with SENT for the number sent.
type Tried { number: Text, sent: Text, cells: List<Text> }

fn Model.result(self) -> Text {
  if not @has_ended { return "dial tone" }
  ending = @lines[@lines.size - 1].text
  if @sent is none {
    return (results.first_where(pair => ending.contains(pair.0)) else panic("it ended somehow")).1
  }

  unused = match (@left_over + @too_late).size {
    0 => Text("")
    1 => ", 1 key unused"
    count => ", {count} keys unused"
  }

  "sent SENT on {ending.last_bytes(1)}{unused}"
}

fn Model.matched(self) -> Text {
  var runs = List<(Text, Int)>()
  for line in @lines {
    (_, some(label)) = line.text.cut_text(" matches ") else continue
    if runs.last()?.0 == label { runs[runs.size - 1].1 += 1 } else { runs.push((label, 1)) }
  }

  if runs.is_empty() { return "-" }
  runs.map(((label, times)) => if times == 1 { label } else { "{label} {times} times" }).join(", ")
}

fn Model.tried(self, number: Str) -> Tried {
  pause: List<Text> = match @pauses {
    [] => ["-", "-"]
    [only] => [only[0], only[2]]
    else => panic("a caller who presses all their keys at once pauses at most once")
  }

  Tried { number, sent: @sent else "", cells: [@result(), @matched()] + pause }
}

fn span(first: Str, last: Str) -> Text {
  if first == last { shown(first) } else { "{shown(first)} to {shown(last)}" }
}

fn survey_table(all: [Tried]) -> Text {
  var table: List<List<Text>> = [["numbers", "count", "result", "matched", "pause", "rivals"]]
  var start = 0
  for at, last in all {
    if all.get(at + 1) is some(next)
        and next.cells == last.cells
        and ranks(next.sent) >= ranks(last.sent) {
      continue
    }

    first = all[start]
    cells = last.cells.map(cell => cell.replace("SENT", span(first.sent, last.sent)))
    table.push([span(first.number, last.number), "{at + 1 - start}"] + cells)
    start = at + 1
  }

  aligned(table)
}

fn World.survey(self, order: Order) -> Text? {
  :surveys(places, context) = order.deed else return none
  instants = @instants()
  all = numbers_for(places).map(number => {
    var model = Model { world: self, stops_loops: true, is_trace: false, lift: order, context }
    for at in 0..number.size { model.press(number[at..at + 1], order.at) }
    for now in instants { model.check_timer(now) }
    model.tried(number)
  })

  "Survey of {places.join("")} in c{context} at {seconds(order.at)}\n"
    + "{all.size} number{if all.size == 1 { "" } else { "s" }}, "
    + "{all.count(each => each.cells[0].starts_with("sent"))} connected, "
    + "{all.count(each => each.cells[2] != "-")} with a needless pause, "
    + "{all.count(each => each.cells[0].ends_with("unused"))} with keys unused\n"
    + survey_table(all)
}

// Returns the report, or the mistake in the events as LINE: MESSAGE.
pub fn expected(world: World, is_trace: Bool, stops_loops: Bool = true) -> Text {
  var models = List<Model>(), off_hook = Set<Text>()
  for now in world.instants() {
    for edit model in models { model.check_timer(now) }
    for index, order in world.script {
      keys = order.keys_at(now)
      if order.deed is :becomes(_) | :surveys(_, _) or (order.at != now and keys.is_empty()) {
        continue
      }

      is_heard = order.deed is :lifts(_) or (off_hook.has(order.name) and not keys.is_empty())
      if is_heard and world.interrupts(index, now) {
        return "{index + 1}: {order.name} is still pressing keys at {now}"
      }

      if off_hook.has(order.name) {
        edit model = models.last_where(each => each.lift.name == order.name) else panic("it lifted")
        for key in keys { model.press(key, now) }
        if keys.is_empty() {
          model.hang_up(now)
          _ = off_hook.swap_remove(order.name)
        }
      } else if order.deed is not :lifts(_) {
        return "{index + 1}: {order.name}'s receiver is down at {now}"
      }

      if order.deed is :lifts(context) {
        models.push(Model { world, stops_loops, is_trace, lift: order, context })
        off_hook.add(order.name)
      }
    }
  }

  surveyed = world.script.sorted_by(order => order.at).filter_map(order => world.survey(order))
  if models.is_empty() and not surveyed.is_empty() { return surveyed.join("\n") }
  ([models.map(model => "{model.story()}\n").join("") + summary(models)] + surveyed).join("\n")
}

pub fn is_mistake(report: Str) -> Bool {
  report.contains("receiver is down") or report.contains("still pressing keys")
}
