// Runs the real main on a simulated machine. The tests here are of the command itself, and those in
// tests/ use these helpers, with a file for each subject.
import tasks
import server/scenarios { CommandResult, run_command, start_command, write_file }
import ./tests/shared_plans { island_plan, morning_events, morning_report, old_and_new_numbers }
import ./tests/worlds { World }

// Runs the scene on a machine that has the tool, and the example's files as island and morning.
pub fn with_tool(scene: fn()) {
  files = [("island", island_plan), ("morning", morning_events)]
  scenarios.run(main, autostart: false, files: files.map(x => (x.0, x.1.bytes)), scene)
}

// Returns the story of a call that begins at 0s in the context c, without its first line.
pub fn story(rules: Str, events: Str, options: Str = "") -> List<Text> {
  write_file("plan", "line a; line b; context c \{ {rules} }")
  result = run_command("plan - {options}", input: "0s ann lifts in c; {events}")
  expect result.exit_code == 0 and result.stderr == ""
  result.stdout.cut_text("\n\n").0.lines()[1..].map(line => Text(line.trim()))
}

// Returns the whole report.
pub fn report_for(plan: Str, events: Str, options: Str = "") -> Text {
  write_file("plan", plan)
  result = run_command("plan - {options}", input: events)
  expect result.exit_code == 0 and result.stderr == ""
  result.stdout
}

// Returns the world's report, or the mistake in its events as LINE: MESSAGE. This has no simulated
// machine to start, so a test can afford thousands of worlds.
pub fn actual(world: World, is_trace: Bool) -> Text {
  plan = plan_parser.parse(world.plan_text())
  given = events.parse(world.events_text(), plan) catch e { return "{e.line_number}: {e.message}" }
  var printed = List<u8>()
  write_report(plan, given, is_trace, piece => printed.extend(piece))
  printed.into_text() else panic("a report is text")
}

test "the example" with scenarios {
  with_tool(() => {
    expect run_command("island morning") == CommandResult { stdout: morning_report }
    expect run_command("island -", input: morning_events).stdout == morning_report
  })
}

test "bad input prints no report, and each kind has its exit code" with scenarios {
  with_tool(() => {
    expect run_command("morning island") == CommandResult {
      exit_code: 1,
      stderr: "one-digit: morning:2: expected line NAME or context NAME \{\n",
    }

    expect run_command("island -", input: "0s ann lifts in island\n1s bo presses 1")
      == CommandResult { exit_code: 1, stderr: "one-digit: -:2: bo's receiver is down at 1s\n" }
    write_file("binary", [u8(0xff)])
    expect run_command("binary morning")
      == CommandResult { exit_code: 1, stderr: "one-digit: binary isn't UTF-8 text\n" }
    expect run_command("island x")
      == CommandResult { exit_code: 2, stderr: "one-digit: \"x\": no such file or folder\n" }
    expect run_command("island").exit_code == 2
    expect run_command("--help").stdout.contains("usage")
  })
}

test "a plan that could strip too much is refused, even if no call would" with scenarios {
  with_tool(() => {
    write_file("plan", "line a\ncontext c \{\n  0X+ \{ strip 1; try a strip 2 }\n}\n")
    expect run_command("plan -", input: "0s ann lifts in c; 1s ann presses 0123") == CommandResult {
      exit_code: 1,
      stderr: "one-digit: plan:3: can't strip 2 from a number that may have only 1\n",
    }
  })
}

test "a missing file of events isn't taken for an empty one" with scenarios {
  with_tool(() => {
    write_file("plan", old_and_new_numbers(old_steps: "try town prefix 52"))
    expect run_command("plan missing", input: "")
      == CommandResult { exit_code: 2, stderr: "one-digit: \"missing\": no such file or folder\n" }
  })
}

// Changes one byte of the text, or cuts the text off there.
fn damaged(text: Str, position: u16, new_byte: u8?) -> Text {
  var bytes = copy text.bytes
  index = Int(position) % bytes.size
  if new_byte is some(byte) { bytes[index] = byte } else { bytes.truncate(index) }
  bytes.utf8_lossy()
}

test "damaged input doesn't crash or hang the program" (
  position: u16,
  new_byte: u8?,
  in_plan: Bool,
) {
  plan_text = if in_plan { damaged(island_plan, position, new_byte) } else { Text(island_plan) }
  events_text = if in_plan {
    Text(morning_events)
  } else {
    damaged(morning_events, position, new_byte)
  }

  _ = tasks.isolated(limits: tasks.Limits { cpu: :total(1s), memory: 1 << 28 }, () => {
    plan = plan_parser.parse(plan_text) catch _ { return 0 }
    given = events.parse(events_text, plan) catch _ { return 0 }
    var size = 0
    write_report(plan, given, is_trace: true, piece => size += piece.size)
    size
  })
}

test "a reader that goes away ends the tool with 141" with scenarios {
  with_tool(() => {
    process = start_command("island morning")
    process.close_output()
    expect process.wait_for_exit(1m) == 141
  })
}
