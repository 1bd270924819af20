// Compares whole reports with the model's on random worlds, and checks that those worlds reach all
// that a report can say.
import server/scenarios { CommandResult, run_command, write_file }
import ../main { actual, with_tool }
import ./model
import ./worlds {
  World, crowded_world, forwarding_world, hash_world, long_world, random_world, surveyed_world,
  tangled_world, wildcards,
}

// Returns the report.
fn compare(world: World, is_trace: Bool) -> Text {
  text = model.expected(world, is_trace)
  expect world.input() + actual(world, is_trace) == world.input() + text
  text
}

test "a report agrees with the model's" (seed: u64) {
  for is_trace in [false, true] {
    _ = compare(random_world(seed), is_trace)
    _ = compare(forwarding_world(seed), is_trace)
    _ = compare(crowded_world(seed), is_trace)
    _ = compare(surveyed_world(seed), is_trace)
    _ = compare(hash_world(seed), is_trace)
    _ = compare(tangled_world(seed), is_trace)
  }
}

test "a report on a long plan agrees with the model's" {
  for seed in 0..60 { _ = compare(long_world(u64(seed)), is_trace: seed % 2 == 0) }
}

test "the command prints the model's report" (seed: u64, is_trace: Bool) with scenarios {
  world = if each(false, true) { surveyed_world(seed) } else { crowded_world(seed) }
  text = model.expected(world, is_trace)
  with_tool(() => {
    write_file("plan", world.plan_text())
    command = if is_trace { "plan - --trace" } else { "plan -" }
    expect run_command(command, input: world.events_text())
      == if model.is_mistake(text) {
        CommandResult { exit_code: 1, stderr: "one-digit: -:{text}\n" }
      } else {
        CommandResult { stdout: text }
      }
  })
}

test "the random worlds reach every way for a call or a wait to end" {
  var missing: List<Str> = [
    "an announcement only",
    "left with a dial tone",
    "hangs up before",
    "too short for",
    "loops back",
    "no line could",
    "no pattern fits",
    "has no rules",
    "committed: sent",
    "10 times",
    "until the next key",
    "until the timer",
    "until hanging up",
    "has the rivals",
    "which is busy",
    "which is down",
    "Cut off",
    "keys left over",
    "pressed afterwards",
  ]
  for seed in 0..3000 {
    text = compare(random_world(u64(seed)), is_trace: seed % 2 == 0)
    missing.retain(words => not text.contains(words))
  }

  expect missing == []
}

test "the crowded worlds reach mistakes, waits and every kind of place" {
  reports = List.filled_by(500, seed => compare(crowded_world(u64(seed)), is_trace: seed % 2 == 0))
  expect 0 < reports.count(text => text.contains("receiver is down")) < 150
  expect reports.count(text => text.contains("until the next key")) > 50
  for place in wildcards.keys() + ["* (", "# ("] {
    expect reports.any(text => text.contains("matches {place}"))
  }
}

test "the tangled worlds reach both mistakes, and reports" {
  reports = List.filled_by(500, seed => compare(tangled_world(u64(seed)), is_trace: false))
  for words in ["still pressing keys", "receiver is down", " connected, "] {
    expect reports.count(text => text.contains(words)) > 50
  }
}

test "the worlds with # reach every way for it to be taken, and for the call to go on" {
  var before: List<Str> = ["until the next key", "until the timer", "goes to", "key # leaves"]
  var after: List<Str> = [
    "committed: sent",
    "no line could",
    "no pattern fits",
    "too short for",
    "loops back",
    "left with a dial tone",
    "# ends the wait",
    "until the timer",
    "key # leaves",
    "Cut off",
    "Needless pauses",
    "too late to count: #1",
    "pressed afterwards: #",
  ]
  var has_kept_hash = false
  for seed in 0..4000 {
    text = compare(hash_world(u64(seed)), is_trace: seed % 2 == 0)
    lines = text.lines()
    for at in 1..lines.size {
      if lines[at - 1].contains("until the next key") and lines[at].contains("key # leaves") {
        has_kept_hash = true
      }
    }

    (first, some(rest)) = text.cut_text("# ends the wait") else continue
    before.retain(words => not first.contains(words))
    after.retain(words => not rest.contains(words))
  }

  expect before == [] and after == [] and has_kept_hash
}

test "the surveyed worlds reach every result, and every kind of cell" {
  var missing = model.results.map(pair => pair.1) + [
    "dial tone",
    "sent nothing on",
    "1 key unused",
    "keys unused  ",
    "times, ",
    "\n1 number,",
    "# to ",
    "4s  ",
  ]
  for seed in 0..1500 {
    text = compare(surveyed_world(u64(seed)), is_trace: seed % 2 == 0)
    (_, some(surveyed)) = text.cut_text("Survey of") else continue
    missing.retain(words => not surveyed.contains(words))
  }

  expect missing == []
}

fn from_second_line(text: Str) -> Text { text[text.find_or_end('\n')..] }

// This knows no rule about loops. It lets the call run, and sees whether it ends. What the caller
// "dials" depends on the context in which the call is stopped, so the first lines aren't compared.
test "the plan is said to loop only if the call really goes on and on" (seed: u64) {
  for world in [random_world(seed), forwarding_world(seed)] {
    (story, some(_)) = from_second_line(actual(world, is_trace: false))
        .cut_text("refused: the plan loops")
      else continue
    when = story[story.find_last('\n') else 0..]
    unstopped = from_second_line(model.expected(world, is_trace: false, stops_loops: false))
    expect world.input() + unstopped.first_bytes(story.size) == world.input() + story
    expect unstopped.contains("{when}endless")
  }
}
