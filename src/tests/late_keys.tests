// Keys that a call doesn't take: too late, pressed afterwards, or left over by a goto.
import server/scenarios
import ../main { actual, report_for, with_tool }
import ./shared_plans { old_and_new_numbers, six_for_emergencies }
import ./worlds { Order, World, crowded_world, forwarding_world, random_world }

test "a key pressed at a menu doesn't hide a needless pause" with scenarios {
  given = """
    0s cy lifts in island
    1s cy presses 5234 every 0.5s
    10m cy presses 1
    """
  with_tool(() => {
    expect report_for(old_and_new_numbers(old_steps: "try town prefix 52"), given) == """
      cy lifts in island at 0s and dials 5234
          2.5s  waits 4s until the timer expires: [2-5]XXX (plan:5) has the rival 52[2-5]XXX (plan:4)
          6.5s  5234 matches [2-5]XXX (plan:5)
          6.5s  committed: sent 525234 on town
                pressed afterwards: 1

      1 call, 1 connected, 1 needless pause

      Needless pauses
      caller  lifted  dialled  pause  matched            rivals
      cy      0s      5234     4s     [2-5]XXX (plan:5)  52[2-5]XXX (plan:4)

      """
  })
}

test "a caller is still dialling until a whole timer passes without a key" with scenarios {
  given = """
    0s di lifts in island
    1s di presses 5234 every 0.5s
    10.4s di presses 5
    14.3s di presses 6
    18.3s di presses 78 every 0.5s
    20s ed lifts in island
    21s ed presses 5234 every 0.5s
    30.5s ed presses 56 every 0.5s
    """
  with_tool(() => {
    expect report_for(old_and_new_numbers(old_steps: "try town prefix 52"), given) == """
      di lifts in island at 0s and dials 523456
          2.5s  waits 4s until the timer expires: [2-5]XXX (plan:5) has the rival 52[2-5]XXX (plan:4)
          6.5s  5234 matches [2-5]XXX (plan:5)
          6.5s  committed: sent 525234 on town
                too late to count: 56
                pressed afterwards: 78

      ed lifts in island at 20s and dials 5234
         22.5s  waits 4s until the timer expires: [2-5]XXX (plan:5) has the rival 52[2-5]XXX (plan:4)
         26.5s  5234 matches [2-5]XXX (plan:5)
         26.5s  committed: sent 525234 on town
                pressed afterwards: 56

      2 calls, 2 connected, 1 needless pause

      Needless pauses
      caller  lifted  dialled  pause  matched            rivals
      ed      20s     5234     4s     [2-5]XXX (plan:5)  52[2-5]XXX (plan:4)

      Cut off while still dialling
      caller  lifted  dialled  sent    too late
      di      0s      523456   525234  56

      """
  })
}

test "the timer after a call is that of the context it was last in" with scenarios {
  plan = """
    line town
    context island \{
      timer 4s
      999 \{ try town }
      context hotel \{
        timer 2s
        8 immediate \{ strip 1; goto island }
      }
    }
    """
  given = """
    0s fay lifts in hotel
    1s fay presses 999
    4s fay presses 1
    10s gus lifts in hotel
    11s gus presses 8999
    14s gus presses 1
    20s hal lifts in hotel
    21s hal presses 7
    22s hal presses 1
    24s hal presses 2
    """
  with_tool(() => {
    expect report_for(plan, given) == """
      fay lifts in hotel at 0s and dials 999
            1s  999 matches 999 (plan:4)
            1s  committed: sent 999 on town
                pressed afterwards: 1

      gus lifts in hotel at 10s and dials 89991
           11s  8 matches 8 (plan:7)
           11s  rewritten to nothing
           11s  goes to island with nothing
           11s  999 matches 999 (plan:4)
           11s  committed: sent 999 on town
                too late to count: 1

      hal lifts in hotel at 20s and dials 71
           21s  refused: no pattern fits 7
                too late to count: 1
                pressed afterwards: 2

      3 calls, 2 connected, 0 needless pauses

      Cut off while still dialling
      caller  lifted  dialled  sent  too late
      gus     10s     89991    999   1

      """
  })
}

// The last caller stays on the line, and presses keys when all is over.
test "keys pressed afterwards change only their own line" (seed: u64, is_trace: Bool) {
  for drawn in [random_world(seed), forwarding_world(seed), crowded_world(seed)] {
    world = World { ..drawn, script: drawn.script.filter(order => order.deed is not :hangs_up) }
    stories = actual(world, is_trace).split_text("\n\n").list()
    last = stories.find_last_where(story => story.contains(" lifts in ")) else continue
    if stories[last].ends_with("left with a dial tone") { continue }

    var wanted = stories.map(story => Text(story))
    if not stories[last].contains("pressed afterwards") {
      wanted[last] += "\n          pressed afterwards: "
    }

    wanted[last] += "01#"
    at = (try world.instants().last()) + 4s  // No world has a longer timer.
    menu = Order { at, name: stories[last].cut(' ').0, deed: :presses("01#", 1s) }
    longer = World { ..world, script: world.script + [menu] }
    expect longer.input() + actual(longer, is_trace) == longer.input() + wanted.join("\n\n")
  }
}

test "a caller whom the timer cuts off is listed, even if the call wasn't connected"
    with scenarios {
  plan = old_and_new_numbers(old_steps: `announce "This number now begins with 52"`)
  given = """
    0s ann lifts in island; 1s ann presses 523; 6s ann presses 456 every 0.5s
    0s bob lifts in island; 1s bob presses 5234; 5s bob presses 56
    0s cy lifts in island; 1s cy presses 523; 9s cy presses 456
    0s di lifts in island; 1s di presses 723456 every 0.5s
    0s ed lifts in island; 1s ed presses 5234#56 every 0.5s
    """
  with_tool(() => {
    expect report_for(plan, given) == """
      ann lifts in island at 0s and dials 523456
            5s  refused: the timer expired with 523 too short for 52[2-5]XXX (plan:4), [2-5]XXX (plan:5)
                too late to count: 456

      bob lifts in island at 0s and dials 523456
            1s  waits 4s until the timer expires: [2-5]XXX (plan:5) has the rival 52[2-5]XXX (plan:4)
            5s  5234 matches [2-5]XXX (plan:5)
            5s  hears "This number now begins with 52"
            5s  committed: an announcement only
                too late to count: 56

      cy lifts in island at 0s and dials 523
            5s  refused: the timer expired with 523 too short for 52[2-5]XXX (plan:4), [2-5]XXX (plan:5)
                pressed afterwards: 456

      di lifts in island at 0s and dials 723456
            1s  refused: no pattern fits 7
                too late to count: 23456

      ed lifts in island at 0s and dials 5234#56
          2.5s  waits 0.5s until the next key: [2-5]XXX (plan:5) has the rival 52[2-5]XXX (plan:4)
            3s  # ends the wait
            3s  5234 matches [2-5]XXX (plan:5)
            3s  hears "This number now begins with 52"
            3s  committed: an announcement only
                too late to count: 56

      5 calls, 0 connected, 0 needless pauses

      Cut off while still dialling
      caller  lifted  dialled  sent  too late
      ann     0s      523456   -     456
      bob     0s      523456   -     56

      """
  })
}

test "a key that ends a call just as the timer expires isn't taken for the timer" with scenarios {
  plan = `line a; context c { 9 { strip 1; goto c }; 9* { try a } }`
  with_tool(() => {
    text = report_for(plan, "0s ann lifts in c; 1s ann presses 9; 5s ann presses 12")
    expect text.contains("5s  refused: no pattern fits 1\n          too late to count: 2\n")
    expect not text.contains("Cut off")
  })
}

test "a caller whose only late keys are # had finished" with scenarios {
  plan = old_and_new_numbers(last: `00ZXXXXX+ { try town strip 2 }`)
  given = """
    0s ann lifts in island; 1s ann presses 523456# every 0.5s
    0s bob lifts in island; 1s bob presses 00441234## every 0.5s
    0s cy lifts in island; 1s cy presses 5234; 6s cy presses #; 10s cy presses 1
    0s di lifts in island; 1s di presses 5234; 6s di presses #; 9s di presses 1
    0s ed lifts in island; 1s ed presses 5234; 6s ed presses 56#
    """
  with_tool(() => {
    expect report_for(plan, given) == """
      ann lifts in island at 0s and dials 523456
          2.5s  waits 0.5s until the next key: [2-5]XXX (plan:5) has the rival 52[2-5]XXX (plan:4)
          3.5s  523456 matches 52[2-5]XXX (plan:4)
          3.5s  committed: sent 523456 on town
                pressed afterwards: #

      bob lifts in island at 0s and dials 00441234#
          4.5s  waits 0.5s until the next key: 00ZXXXXX+ (plan:6) has the rival 00ZXXXXX+ (plan:6)
            5s  # ends the wait
            5s  00441234 matches 00ZXXXXX+ (plan:6)
            5s  committed: sent 441234 on town
                pressed afterwards: #

      cy lifts in island at 0s and dials 5234
            1s  waits 4s until the timer expires: [2-5]XXX (plan:5) has the rival 52[2-5]XXX (plan:4)
            5s  5234 matches [2-5]XXX (plan:5)
            5s  rewritten to 525234
            5s  goes to island with 525234
            5s  525234 matches 52[2-5]XXX (plan:4)
            5s  committed: sent 525234 on town
                pressed afterwards: #1

      di lifts in island at 0s and dials 5234#1
            1s  waits 4s until the timer expires: [2-5]XXX (plan:5) has the rival 52[2-5]XXX (plan:4)
            5s  5234 matches [2-5]XXX (plan:5)
            5s  rewritten to 525234
            5s  goes to island with 525234
            5s  525234 matches 52[2-5]XXX (plan:4)
            5s  committed: sent 525234 on town
                too late to count: #1

      ed lifts in island at 0s and dials 523456#
            1s  waits 4s until the timer expires: [2-5]XXX (plan:5) has the rival 52[2-5]XXX (plan:4)
            5s  5234 matches [2-5]XXX (plan:5)
            5s  rewritten to 525234
            5s  goes to island with 525234
            5s  525234 matches 52[2-5]XXX (plan:4)
            5s  committed: sent 525234 on town
                too late to count: 56#

      5 calls, 5 connected, 1 needless pause

      Needless pauses
      caller  lifted  dialled  pause  matched            rivals
      cy      0s      5234     4s     [2-5]XXX (plan:5)  52[2-5]XXX (plan:4)

      Cut off while still dialling
      caller  lifted  dialled  sent    too late
      di      0s      5234#1   525234  #1
      ed      0s      523456#  525234  56#

      """
  })
}

test "a slow caller is cut off however the timer ended the call, but not by # alone"
    with scenarios {
  plan = """
    line a
    line b
    context c \{
      1 \{ try b }
      2 \{ prefix 99; goto d }
      3 \{ try a }
      [1-3]XX \{ try a }
    }
    context d \{ 99 \{ announce "Closed" } }
    """
  given = """
    0s b is down
    0s ann lifts in c; 1s ann presses 1; 6s ann presses 23
    0s bob lifts in c; 1s bob presses 2; 6s bob presses 34
    0s cy lifts in c; 1s cy presses 3; 6s cy presses 45
    0s di lifts in c; 1s di presses 1; 6s di presses #
    0s ed lifts in c; 1s ed presses 12; 6s ed presses #
    """
  with_tool(() => {
    expect report_for(plan, given) == """
      ann lifts in c at 0s and dials 123
            1s  waits 4s until the timer expires: 1 (plan:4) has the rival [1-3]XX (plan:7)
            5s  1 matches 1 (plan:4)
            5s  can't send 1 on b, which is down
            5s  committed, but no line could take it
                too late to count: 23

      bob lifts in c at 0s and dials 234
            1s  waits 4s until the timer expires: 2 (plan:5) has the rival [1-3]XX (plan:7)
            5s  2 matches 2 (plan:5)
            5s  rewritten to 992
            5s  goes to d with 992
            5s  99 matches 99 (plan:9)
            5s  hears "Closed"
            5s  committed: an announcement only
                too late to count: 234

      cy lifts in c at 0s and dials 345
            1s  waits 4s until the timer expires: 3 (plan:6) has the rival [1-3]XX (plan:7)
            5s  3 matches 3 (plan:6)
            5s  committed: sent 3 on a
                too late to count: 45

      di lifts in c at 0s and dials 1
            1s  waits 4s until the timer expires: 1 (plan:4) has the rival [1-3]XX (plan:7)
            5s  1 matches 1 (plan:4)
            5s  can't send 1 on b, which is down
            5s  committed, but no line could take it
                pressed afterwards: #

      ed lifts in c at 0s and dials 12
            5s  refused: the timer expired with 12 too short for [1-3]XX (plan:7)
                pressed afterwards: #

      5 calls, 1 connected, 1 needless pause

      Needless pauses
      caller  lifted  dialled  pause  matched     rivals
      di      0s      1        4s     1 (plan:4)  [1-3]XX (plan:7)

      Cut off while still dialling
      caller  lifted  dialled  sent  too late
      ann     0s      123      -     23
      bob     0s      234      -     34
      cy      0s      345      3     45

      """
  })
}

test "a slow caller's pause counts if the call went on after it" with scenarios {
  plan = """
    line a
    context c \{
      timer 2s
      1 \{ prefix 7; goto d }
      2 \{ try a }
      [12]XX \{ try a }
    }
    context d \{
      timer 3s
      7XXX \{ try a }
    }
    """
  given = """
    0s ann lifts in c; 1s ann presses 1; 7s ann presses 23
    0s bob lifts in c; 1s bob presses 2; 4s bob presses 34
    0s cy lifts in c; 1s cy presses 1; 4s cy presses 234
    """
  with_tool(() => {
    expect report_for(plan, given) == """
      ann lifts in c at 0s and dials 123
            1s  waits 2s until the timer expires: 1 (plan:4) has the rival [12]XX (plan:6)
            3s  1 matches 1 (plan:4)
            3s  rewritten to 71
            3s  goes to d with 71
            6s  refused: the timer expired with 71 too short for 7XXX (plan:10)
                too late to count: 23

      bob lifts in c at 0s and dials 234
            1s  waits 2s until the timer expires: 2 (plan:5) has the rival [12]XX (plan:6)
            3s  2 matches 2 (plan:5)
            3s  committed: sent 2 on a
                too late to count: 34

      cy lifts in c at 0s and dials 1234
            1s  waits 2s until the timer expires: 1 (plan:4) has the rival [12]XX (plan:6)
            3s  1 matches 1 (plan:4)
            3s  rewritten to 71
            3s  goes to d with 71
            4s  7123 matches 7XXX (plan:10)
            4s  committed: sent 7123 on a
                too late to count: 4

      3 calls, 2 connected, 2 needless pauses

      Needless pauses
      caller  lifted  dialled  pause  matched     rivals
      ann     0s      123      2s     1 (plan:4)  [12]XX (plan:6)
      cy      0s      1234     2s     1 (plan:4)  [12]XX (plan:6)

      Cut off while still dialling
      caller  lifted  dialled  sent  too late
      ann     0s      123      -     23
      bob     0s      234      2     34
      cy      0s      1234     7123  4

      """
  })
}

test "a key just after # doesn't hide an earlier needless pause" with scenarios {
  plan = `line a; context c { 9 { strip 1; goto c }; 9* { try a }; 0X+ { try a } }`
  with_tool(() => {
    lines = report_for(plan, "0s ann lifts in c; 1s ann presses 9; 9s ann presses 01#2").lines()
    expect lines.has("1 call, 1 connected, 1 needless pause")
    expect lines.has("ann     0s      901#2    4s     9 (plan:1)  9* (plan:1)")
    expect lines.last() == "ann     0s      901#2    01    2"
  })
}

test "a caller isn't cut off by keys that a goto left over" with scenarios {
  given = """
    0s ivy lifts in c
    1s ivy presses 6
    """
  with_tool(() => {
    expect report_for(six_for_emergencies, given) == """
      ivy lifts in c at 0s and dials 6
            1s  6 matches 6 (plan:3)
            1s  rewritten to 9996
            1s  goes to c with 9996
            1s  999 matches 999 (plan:4)
            1s  committed: sent 999 on a
                too late to count: 6

      1 call, 1 connected, 0 needless pauses

      Sent with keys left over
      caller  lifted  dialled  sent  left over
      ivy     0s      6        999   6

      """
  })
}

// The world with only its first few presses.
fn World.stopping_after(self, presses: Int) -> World {
  var script = List<Order>(), left = presses
  for order in @script {
    if order.deed is :presses(_, _) { left -= 1 }
    if order.deed is not :presses(_, _) or left >= 0 { script.push(order) }
  }

  World { ..self, script }
}

// Without those keys the call goes just the same, and isn't cut off.
test "a caller is cut off only by keys that they pressed after the call had gone" (seed: u64) {
  for world in [random_world(seed), forwarding_world(seed)] {
    (stories, some(rows)) =
      actual(world, is_trace: false).cut_text("Cut off while still dialling\n") else continue
    [_, _, dialled, _, too_late] = rows.lines()[1].words().list() else panic("it has five columns")
    ending = try stories.lines()
      .first_where(line => line.contains("  committed") or line.contains("  refused: "))
    expect dialled.ends_with(too_late)

    finished = actual(world.stopping_after(dialled.size - too_late.size), is_trace: false)
    expect finished.contains("{ending}\n") and not finished.contains("Cut off")
  }
}

test "a connected call may be cut off, have keys left over, or both" with scenarios {
  given = """
    0s jo lifts in c
    1s jo presses 6
    2s jo presses 0
    1m jo presses #
    70s kit lifts in c
    71s kit presses 9991
    80s a is down
    80s lee lifts in c
    81s lee presses 6
    """
  with_tool(() => {
    expect report_for(six_for_emergencies, given) == """
      jo lifts in c at 0s and dials 60
            1s  6 matches 6 (plan:3)
            1s  rewritten to 9996
            1s  goes to c with 9996
            1s  999 matches 999 (plan:4)
            1s  committed: sent 999 on a
                too late to count: 60
                pressed afterwards: #

      kit lifts in c at 70s and dials 9991
           71s  999 matches 999 (plan:4)
           71s  committed: sent 999 on a
                too late to count: 1

      lee lifts in c at 80s and dials 6
           81s  6 matches 6 (plan:3)
           81s  rewritten to 9996
           81s  goes to c with 9996
           81s  999 matches 999 (plan:4)
           81s  can't send 999 on a, which is down
           81s  committed, but no line could take it
                too late to count: 6

      3 calls, 2 connected, 0 needless pauses

      Cut off while still dialling
      caller  lifted  dialled  sent  too late
      jo      0s      60       999   0
      kit     70s     9991     999   1

      Sent with keys left over
      caller  lifted  dialled  sent  left over
      jo      0s      60       999   6

      """
  })
}

test "a late # isn't a key unused, but one that a goto leaves over is" with scenarios {
  plan = """
    line a
    context c \{
      6 \{ prefix 999; goto c }
      7 \{ strip 1 prefix 999#; goto c }
      999 \{ try a }
    }
    """
  given = """
    0s ann lifts in c; 1s ann presses 7#
    0s survey [67]# in c
    0s survey 999[1#][1#] in c
    """
  with_tool(() => {
    expect report_for(plan, given) == """
      ann lifts in c at 0s and dials 7
            1s  7 matches 7 (plan:4)
            1s  rewritten to 999#
            1s  goes to c with 999#
            1s  999 matches 999 (plan:5)
            1s  committed: sent 999 on a
                too late to count: #
                pressed afterwards: #

      1 call, 1 connected, 0 needless pauses

      Sent with keys left over
      caller  lifted  dialled  sent  left over
      ann     0s      7        999   #

      Survey of [67]# in c at 0s
      2 numbers, 2 connected, 0 with a needless pause, 2 with keys unused
      numbers  count  result                       matched                   pause  rivals
      6#       1      sent 999 on a, 1 key unused  6 (plan:3), 999 (plan:5)  -      -
      7#       1      sent 999 on a, 1 key unused  7 (plan:4), 999 (plan:5)  -      -

      Survey of 999[1#][1#] in c at 0s
      4 numbers, 4 connected, 0 with a needless pause, 3 with keys unused
      numbers         count  result                        matched       pause  rivals
      99911 to 999#1  3      sent 999 on a, 2 keys unused  999 (plan:5)  -      -
      999##           1      sent 999 on a                 999 (plan:5)  -      -

      """
  })
}
