// When a # ends a wait, and when it's an ordinary key.
import server/scenarios
import ../main { actual, report_for, story, with_tool }
import ./shared_plans { front_desk, island_with_hotel, outside_line, overseas, rooms }
import ./worlds { Order, World, random_world }

test "# ends a wait, and isn't sent" with scenarios {
  given = """
    0s ann lifts in island
    1s ann presses 00441234# every 0.5s
    """
  with_tool(() => {
    expect report_for(overseas, given) == """
      ann lifts in island at 0s and dials 00441234#
          4.5s  waits 0.5s until the next key: 00ZXXXXX+ (plan:5) has the rival 00ZXXXXX+ (plan:5)
            5s  # ends the wait
            5s  00441234 matches 00ZXXXXX+ (plan:5)
            5s  committed: sent 011441234 on cable

      1 call, 1 connected, 0 needless pauses

      """
  })
}

test "after # the lines are tried at that instant, and the pause isn't needless" with scenarios {
  given = """
    0s ann lifts in island; 1s ann presses 00441234; 3s ann presses #
    0s bob lifts in island; 1s bob presses 00441234
    0s cy lifts in island; 1s cy presses 00441234; 2s cy presses #; 20s cy presses 1#
    3s cable is down; 4s satellite is busy
    """
  with_tool(() => {
    expect report_for(overseas, given) == """
      ann lifts in island at 0s and dials 00441234#
            1s  waits 2s until the next key: 00ZXXXXX+ (plan:5) has the rival 00ZXXXXX+ (plan:5)
            3s  # ends the wait
            3s  00441234 matches 00ZXXXXX+ (plan:5)
            3s  can't send 011441234 on cable, which is down
            3s  committed: sent 000441234 on satellite

      bob lifts in island at 0s and dials 00441234
            1s  waits 4s until the timer expires: 00ZXXXXX+ (plan:5) has the rival 00ZXXXXX+ (plan:5)
            5s  00441234 matches 00ZXXXXX+ (plan:5)
            5s  can't send 011441234 on cable, which is down
            5s  can't send 000441234 on satellite, which is busy
            5s  hears "All overseas lines are busy"
            5s  committed, but no line could take it

      cy lifts in island at 0s and dials 00441234#
            1s  waits 1s until the next key: 00ZXXXXX+ (plan:5) has the rival 00ZXXXXX+ (plan:5)
            2s  # ends the wait
            2s  00441234 matches 00ZXXXXX+ (plan:5)
            2s  committed: sent 011441234 on cable
                pressed afterwards: 1#

      3 calls, 2 connected, 1 needless pause

      Needless pauses
      caller  lifted  dialled   pause  matched             rivals
      bob     0s      00441234  4s     00ZXXXXX+ (plan:5)  00ZXXXXX+ (plan:5)

      """
  })
}

test "a trace shows # ending a wait, even one that took no time" with scenarios {
  given = """
    0s ann lifts in hotel
    1s ann presses 85234#
    0s bob lifts in hotel
    1s bob presses 0# every 1s
    """
  with_tool(() => {
    expect report_for(island_with_hotel([front_desk, rooms, outside_line]), given, "--trace") == """
      ann lifts in hotel at 0s and dials 85234#
            1s  key 8 leaves 8 (plan:11)
            1s  8 matches 8 (plan:11)
            1s  rewritten to nothing
            1s  goes to island with nothing
            1s  key 5 leaves 52[2-5]XXX (plan:5), [2-5]XXX (plan:6)
            1s  key 2 leaves 52[2-5]XXX (plan:5), [2-5]XXX (plan:6)
            1s  key 3 leaves 52[2-5]XXX (plan:5), [2-5]XXX (plan:6)
            1s  key 4 leaves 52[2-5]XXX (plan:5), [2-5]XXX (plan:6)
            1s  # ends the wait
            1s  5234 matches [2-5]XXX (plan:6)
            1s  rewritten to 525234
            1s  goes to island with 525234
            1s  key 5 leaves 52[2-5]XXX (plan:5), [2-5]XXX (plan:6)
            1s  key 2 leaves 52[2-5]XXX (plan:5), [2-5]XXX (plan:6)
            1s  key 5 leaves 52[2-5]XXX (plan:5), [2-5]XXX (plan:6)
            1s  key 2 leaves 52[2-5]XXX (plan:5), [2-5]XXX (plan:6)
            1s  key 3 leaves 52[2-5]XXX (plan:5)
            1s  key 4 leaves 52[2-5]XXX (plan:5)
            1s  525234 matches 52[2-5]XXX (plan:5)
            1s  committed: sent 525234 on town

      bob lifts in hotel at 0s and dials 0#
            1s  key 0 leaves 0 (plan:9), 0XX (plan:10)
            1s  waits 1s until the next key: 0 (plan:9) has the rival 0XX (plan:10)
            2s  # ends the wait
            2s  0 matches 0 (plan:9)
            2s  committed: sent 0 on desk

      2 calls, 2 connected, 0 needless pauses

      """
  })
}

test "after # a goto goes on as after the timer, and its own # ends no wait" with scenarios {
  plan = """
    line a
    context c \{
      1 \{ prefix 7; goto d }
      2 \{ prefix 7; goto d }
      3 \{ strip 1 prefix 71#; goto d }
      [12]XX \{ try a }
    }
    context d \{
      71 \{ try a }
      7XXX \{ try a }
    }
    """
  given = """
    0s ann lifts in c; 1s ann presses 1# every 1s
    0s bob lifts in c; 1s bob presses 2# every 1s; 5.5s bob presses 34
    0s cy lifts in c; 1s cy presses 3
    """
  with_tool(() => {
    expect report_for(plan, given) == """
      ann lifts in c at 0s and dials 1#
            1s  waits 1s until the next key: 1 (plan:3) has the rival [12]XX (plan:6)
            2s  # ends the wait
            2s  1 matches 1 (plan:3)
            2s  rewritten to 71
            2s  goes to d with 71
            2s  71 matches 71 (plan:9)
            2s  committed: sent 71 on a

      bob lifts in c at 0s and dials 2#34
            1s  waits 1s until the next key: 2 (plan:4) has the rival [12]XX (plan:6)
            2s  # ends the wait
            2s  2 matches 2 (plan:4)
            2s  rewritten to 72
            2s  goes to d with 72
          5.5s  7234 matches 7XXX (plan:10)
          5.5s  committed: sent 7234 on a

      cy lifts in c at 0s and dials 3
            1s  3 matches 3 (plan:5)
            1s  rewritten to 71#
            1s  goes to d with 71#
            1s  refused: no pattern fits 71#

      3 calls, 2 connected, 0 needless pauses

      """
  })
}

test "# ends the wait of a rewritten number, and lets the call come back afresh" with scenarios {
  with_tool(() => {
    rules = `1 { strip 1 prefix 2; goto c }; 2 { strip 1 prefix 1; goto c }; 22 { try a }`
    expect story(rules, "1s ann presses 1# every 1s")[3..] == [
      "1s  waits 1s until the next key: 2 (plan:1) has the rival 22 (plan:1)",
      "2s  # ends the wait",
      "2s  2 matches 2 (plan:1)",
      "2s  rewritten to 1",
      "2s  goes to c with 1",
      "2s  1 matches 1 (plan:1)",
      "2s  rewritten to 2",
      "2s  goes to c with 2",
      "2s  refused: the plan loops back to 2 (plan:1)",
    ]
  })
}

// The first story's lines, without its heading and its times.
fn untimed(text: Str, without: Str) -> List<Text> {
  lines = text.cut_text("\n\n").0.lines()[1..].map(line => Text(line[10..]))
  lines.filter(line => not line.starts_with(without))
}

// With the lines left up, only the times and the waits can differ.
test "after # a call goes just as it would after the timer" (seed: u64) {
  drawn = random_world(seed)
  lift = drawn.script[0]
  for keys in ["0", "1", "00", "01", "10", "11", "010", "101"] {
    [slow, quick] = [Text(keys), "{keys}#"].map(pressed => {
      press = Order { at: 0s, name: "ann", deed: :presses(pressed, 0s) }
      actual(World { ..drawn, script: [lift, press] }, is_trace: true)
    }) else panic("there are two")

    expect quick.contains("# ends the wait") == slow.contains("until the timer expires")
    if not quick.contains("# ends the wait") { continue }
    expect untimed(quick, without: "# ends the wait") == untimed(slow, without: "waits ")
    expect quick.contains(" 0 needless pauses") and slow.contains(" 1 needless pause")
  }
}

test "# is an ordinary key when no whole number is waiting" with scenarios {
  given = """
    0s ann lifts in island; 1s ann presses #
    0s bob lifts in island; 1s bob presses 523#
    0s cy lifts in island; 1s cy presses 5234; 5s cy presses #
    0s di lifts in island; 1s di presses 5234#6 every 0.5s
    """
  with_tool(() => {
    expect report_for(island_with_hotel([front_desk, rooms, outside_line]), given) == """
      ann lifts in island at 0s and dials #
            1s  refused: no pattern fits #

      bob lifts in island at 0s and dials 523#
            1s  refused: no pattern fits 523#

      cy lifts in island at 0s and dials 5234
            1s  waits 4s until the timer expires: [2-5]XXX (plan:6) has the rival 52[2-5]XXX (plan:5)
            5s  5234 matches [2-5]XXX (plan:6)
            5s  rewritten to 525234
            5s  goes to island with 525234
            5s  525234 matches 52[2-5]XXX (plan:5)
            5s  committed: sent 525234 on town
                pressed afterwards: #

      di lifts in island at 0s and dials 5234#6
          2.5s  waits 0.5s until the next key: [2-5]XXX (plan:6) has the rival 52[2-5]XXX (plan:5)
            3s  # ends the wait
            3s  5234 matches [2-5]XXX (plan:6)
            3s  rewritten to 525234
            3s  goes to island with 525234
            3s  525234 matches 52[2-5]XXX (plan:5)
            3s  committed: sent 525234 on town
                too late to count: 6

      4 calls, 2 connected, 1 needless pause

      Needless pauses
      caller  lifted  dialled  pause  matched            rivals
      cy      0s      5234     4s     [2-5]XXX (plan:6)  52[2-5]XXX (plan:5)

      Cut off while still dialling
      caller  lifted  dialled  sent    too late
      di      0s      5234#6   525234  6

      """
  })
}

test "# doesn't cut short a number that has # as its next key" with scenarios {
  rules = `12 { try a }; 12#4 { try b }; 3 { try a }; 3[0#] { try b }; 5 { try a }; 55# { try b }`
  with_tool(() => {
    expect story(rules, "1s ann presses 12#4")
      == ["1s  12#4 matches 12#4 (plan:1)", "1s  committed: sent 12#4 on b"]
    expect story(rules, "1s ann presses 12#")
      == ["5s  refused: the timer expired with 12# too short for 12#4 (plan:1)"]
    expect story(rules, "1s ann presses 3#")
      == ["1s  3# matches 3[0#] (plan:1)", "1s  committed: sent 3# on b"]
    expect story(rules, "1s ann presses 5#")
      == ["1s  # ends the wait", "1s  5 matches 5 (plan:1)", "1s  committed: sent 5 on a"]
  })
}

test "# ends a wait beside the catch-all X+, but not beside one that allows #" with scenarios {
  with_tool(() => {
    expect story(`12 { try a }; X+ { announce "No" }`, "1s ann presses 12#").last()
      == "1s  committed: sent 12 on a"
    expect story(`12 { try a }; [0-9*#]+ { announce "No" }`, "1s ann presses 12#").last()
      == "5s  committed: an announcement only"
  })
}

test "on a long plan, # ends a wait only in the context that has one" with scenarios {
  rules = List.filled_by(30, n => "{200 + n} \{ try town }").join("\n")
  plan = """
    line town
    line desk
    context island \{
      {rules}
      context hotel \{
        timer 2s
        21 \{ try desk }
        8 immediate \{ strip 1; goto island }
      }
    }
    """
  given = """
    0s ann lifts in island; 1s ann presses 21#
    0s bob lifts in hotel; 1s bob presses 21#
    0s cy lifts in hotel; 1s cy presses 821#
    0s survey 2[23]9 in hotel
    """
  with_tool(() => {
    expect report_for(plan, given) == """
      ann lifts in island at 0s and dials 21#
            1s  refused: no pattern fits 21#

      bob lifts in hotel at 0s and dials 21#
            1s  # ends the wait
            1s  21 matches 21 (plan:36)
            1s  committed: sent 21 on desk

      cy lifts in hotel at 0s and dials 821#
            1s  8 matches 8 (plan:37)
            1s  rewritten to nothing
            1s  goes to island with nothing
            1s  refused: no pattern fits 21#

      3 calls, 1 connected, 0 needless pauses

      Survey of 2[23]9 in hotel at 0s
      2 numbers, 1 connected, 0 with a needless pause, 0 with keys unused
      numbers  count  result               matched        pause  rivals
      229      1      sent 229 on town     229 (plan:33)  -      -
      239      1      refused: no pattern  -              -      -

      """
  })
}
