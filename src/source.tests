// Shows each statement as its line number and its words.
fn split(text: Str) -> List<Text> {
  statements(text).map(statement => "{statement.line_number}:{statement.words.join("|")}")
}

const anywhere = Statement { line_number: 7, words: [] }

test "statements end at line breaks, semicolons and braces" {
  expect split("a  b\n\n\tc;d;;\r\ne") == ["1:a|b", "3:c", "3:d", "4:e"]
  expect split(`1#{try a}}x`) == [`1:1#|{`, "1:try|a", "1:}", "1:}", "1:x"]
  expect split("\u{feff}a") == ["1:a"]
  expect split("").is_empty()
}

test "a comment runs to the end of its line, except in quotes" {
  expect split("a// b; \"c\n// d") == ["1:a"]
  expect split(`say "é; {b} // c" // d`) == [`1:say|"é; {b} // c"`]
  expect split("a\n\"b\nc\"") fails Mistake { line_number: 2, message: "a quote isn't closed" }
}

test "a name is a plain word" {
  expect anywhere.read_name("Zoë-2") == "Zoë-2"
  expect anywhere.read_name(each(`{`, `"a"`, "/")) fails Mistake { line_number: 7, .. }
}

test "a time has a unit and a range" {
  expect anywhere.read_time("0s") == 0s
  expect anywhere.read_time("1m2.5s") == 62500ms
  expect anywhere.read_time("300ms") == 300ms
  expect anywhere.read_time("3650000d") == max_time
  expect anywhere.read_time(
    each("4", "soon", "-1s", "3650001d", "99999999999999999999999s")
  ) fails Mistake { line_number: 7, .. }
}
