// Returns the keys that may follow `dialled` others.
fn allowed_after(pattern: Str, dialled: Size) -> Text {
  parsed = parse(pattern)
  keys.spell(Key.all.filter(key => parsed.allows(dialled, key)))
}

test "each place allows its own keys" {
  expect allowed_after("0*#", 0) == "0"
  expect allowed_after("0*#", 1) == "*"
  expect allowed_after("0*#", 2) == "#"
  expect allowed_after("X", 0) == "0123456789"
  expect allowed_after("Z", 0) == "123456789"
  expect allowed_after("N", 0) == "23456789"
  expect allowed_after("1[02-47-7#]9", 1) == "02347#"
  expect allowed_after("1[02-47-7#]9", 2) == "9"
}

test "only a pattern that ends with + goes on, and it repeats its last place" {
  expect allowed_after("0[12]", 2) == ""
  expect allowed_after("0[12]+", each(1, 2, 500)) == "12"
  expect parse("0[12]+").min_size() == 2
}

test "a malformed pattern is refused" {
  expect parse(each("", "+")) fails :empty
  expect parse(each("5x", "5.", "é", "1]")) fails :unknown_symbol
  expect parse(each("1+2", "1++", "+44")) fails :misplaced_plus
  expect parse("[12") fails :unclosed_set
  expect parse(each("[]", "[5-2]", "[1-]", "[-1]", "[#-9]", "[1-2-3]", "[X]")) fails :bad_set
}

fn numbers(pattern: Str) -> Text {
  parsed = parse(pattern)
  var found = List<Text>(), next: Number? = parsed.first_number()
  while next is some(number) {
    found.push(keys.spell(number))
    next = parsed.number_after(number)
  }

  found.join(" ")
}

test "a pattern lists each of its numbers once, in order" {
  expect numbers("007") == "007"
  expect numbers("0N") == "02 03 04 05 06 07 08 09"
  expect numbers("[#9*0]") == "0 9 * #"
  expect numbers("[10-10]5[#7]") == "057 05# 157 15#"
}

test "a pattern's numbers are counted exactly, however many there are" {
  for (pattern, count) in [("007", 1), ("[110-1]", 2), ("ZN[*#]", 144), ("XXXXXX", 1_000_000)] {
    expect parse(pattern).matches_more_than(count - 1)
    expect not parse(pattern).matches_more_than(count)
  }

  expect parse(each("X", "[01]", "[0-9*#]").repeat(each(20, 64, 1000))).matches_more_than(1_000_000)
}
