// How announcements and names are printed, so that nothing in them can upset a terminal.
import printf
import random
import server/scenarios
import ../main { report_for, story, with_tool }

test "an announcement keeps the spaces at its ends" with scenarios {
  plan = """
    context c \{
      1 \{ announce "  Please  hold " }
    }
    """
  given = """
    0s pat lifts in c
    1s pat presses 1
    """
  with_tool(() => {
    expect report_for(plan, given) == """
      pat lifts in c at 0s and dials 1
            1s  1 matches 1 (plan:2)
            1s  hears "  Please  hold "
            1s  committed: an announcement only

      1 call, 0 connected, 0 needless pauses

      """
  })
}

test "an announcement is printed exactly as written" (seed: u64) with scenarios {
  pieces = [" ", "a", "B", "é", ";", "\{", "}", "//", "'", `\`]
  var rng = random.new(seed), text = ""
  for _ in 0..rng.below(6) { text += pieces[rng.below(pieces.size)] }
  with_tool(() => {
    expect story("1 \{ announce \"{text}\" }", "1s ann presses 1")[1] == "1s  hears \"{text}\""
  })
}

test "an announcement keeps its direction marks" with scenarios {
  plan = """
    context c \{
      1 \{ announce "\u{5e9}\u{5dc}\u{5d5}\u{5dd}\u{200f} 52\u{200e} \u{61c}1" }
      2 \{ announce "a\u{202e}b\u{2028}c\u{2066}d\u{9}e" }
    }
    """
  given = """
    0s ann lifts in c; 1s ann presses 1
    0s bob lifts in c; 1s bob presses 2
    """
  with_tool(() => {
    expect report_for(plan, given) == """
      ann lifts in c at 0s and dials 1
            1s  1 matches 1 (plan:2)
            1s  hears "\u{5e9}\u{5dc}\u{5d5}\u{5dd}\u{200f} 52\u{200e} \u{61c}1"
            1s  committed: an announcement only

      bob lifts in c at 0s and dials 2
            1s  2 matches 2 (plan:3)
            1s  hears "a\u{fffd}b\u{fffd}c\u{fffd}d\u{fffd}e"
            1s  committed: an announcement only

      2 calls, 0 connected, 0 needless pauses

      """
  })
}

test "control characters don't reach the terminal" with scenarios {
  with_tool(() => {
    expect story("1 \{ announce \"\u{1b}[2J\" }", "1s ann presses 1")[1]
      == "1s  hears \"\u{fffd}[2J\""
  })
}

test "of all characters, an announcement hides only those that are unsafe and aren't marks"
    with scenarios {
  plane = each(0..17)
  var written = "", shown = ""
  for code in plane << 16..(plane + 1) << 16 {
    char = Char.of(u32(code)) else continue
    if char is '"' | '\n' | '\r' { continue }  // These can't be written in one.
    written.push_char(char)
    if code is 0x200e | 0x200f | 0x61c {
      shown.push_char(char)
    } else {
      shown += printf.replace_control_chars("{char}")
    }
  }

  with_tool(() => {
    expect story("1 \{ announce \"{written}\" }", "1s ann presses 1")[1] == "1s  hears \"{shown}\""
  })
}

test "no name in a story keeps a direction mark or a control character" with scenarios {
  odd = each("\u{200e}", "\u{200f}", "\u{61c}", "\u{202e}", "\u{1b}")
  plan = "line a{odd}; line b{odd}; context e{odd} \{ }; context c{odd} \{"
    + " 1 \{ try a{odd}; try b{odd} }; 2 \{ strip 1; goto e{odd} } }"
  given = "0s a{odd} is down; 0s x{odd} lifts in c{odd}; 1s x{odd} presses 1"
    + "; 9s x{odd} lifts in c{odd}; 9s x{odd} presses 2; 0s survey 0 in c{odd}"
  with_tool(() => {
    expect report_for(plan, given)
      == report_for(plan.replace(odd, "\u{fffd}"), given.replace(odd, "\u{fffd}"))
  })
}

test "control characters in a survey's names don't reach the terminal" with scenarios {
  plan = "line a\u{1b}; context c\u{1b} \{ 1 \{ try a\u{1b} } }"
  with_tool(() => {
    lines = report_for(plan, "0s survey 1 in c\u{1b}").lines()
    expect lines[0] == "Survey of 1 in c\u{fffd} at 0s"
    expect lines[3].contains("sent 1 on a\u{fffd}  ")
  })
}

test "a table leaves out a name's direction marks, and hides its other unsafe characters"
    with scenarios {
  (odd, shown) = each(
    ("\u{200e}", ""),
    ("\u{200f}", ""),
    ("\u{61c}", ""),
    ("\u{202e}", "\u{fffd}"),
    ("\u{2028}", "\u{fffd}"),
    ("\u{1b}", "\u{fffd}"),
  )

  // The caller is in all three tables, and the line is in the survey's.
  plan =
    "line a{odd}; context c \{ 6 \{ prefix 999; goto c }; 66 \{ try a{odd} }; 999 \{ try a{odd} } }"
  given = "0s x{odd} lifts in c; 0s x{odd} presses 6; 0s survey 6 in c"
    + "; 9s x{odd} lifts in c; 9s x{odd} presses 9991"
  with_tool(() => {
    tables = report_for(plan, given).cut_text("\nNeedless pauses\n").1
    expect tables is some(text) and text.count("\nx{shown}  ") == 3
    expect tables
      == report_for(plan.replace(odd, shown), given.replace(odd, shown))
        .cut_text("\nNeedless pauses\n").1
  })
}
