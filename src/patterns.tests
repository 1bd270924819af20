// Returns the keys that may follow `dialled` others.
fn allowed_after(pattern: Str, dialled: Size) -> Text {
  parsed = parse(pattern)
  keys.spell(Key.all.filter(key => parsed.allows(dialled, key)))
}

test "each place allows its own keys" {
  expect allowed_after("0*#", 0) == "0"
  expect allowed_after("0*#", 1) == "*"
  expect allowed_after("0*#", 2) == "#"
  expect allowed_after("X", 0) == "0123456789"
  expect allowed_after("Z", 0) == "123456789"
  expect allowed_after("N", 0) == "23456789"
  expect allowed_after("1[02-47-7#]9", 1) == "02347#"
  expect allowed_after("1[02-47-7#]9", 2) == "9"
}

test "only a pattern that ends with + goes on, and it repeats its last place" {
  expect allowed_after("0[12]", 2) == ""
  expect allowed_after("0[12]+", each(1, 2, 500)) == "12"
  expect parse("0[12]+").min_size() == 2
}

test "a malformed pattern is refused" {
  expect parse(each("", "+")) fails :empty
  expect parse(each("5x", "5.", "é", "1]")) fails :unknown_symbol
  expect parse(each("1+2", "1++", "+44")) fails :misplaced_plus
  expect parse("[12") fails :unclosed_set
  expect parse(each("[]", "[5-2]", "[1-]", "[-1]", "[#-9]", "[1-2-3]", "[X]")) fails :bad_set
}
