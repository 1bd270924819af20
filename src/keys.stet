// The keys of a telephone, and the numbers that are dialled with them.

// They're listed in the order that a survey takes them, which isn't that of their symbols.
pub table Key | symbol: Ascii {
  zero        | '0'
  one         | '1'
  two         | '2'
  three       | '3'
  four        | '4'
  five        | '5'
  six         | '6'
  seven       | '7'
  eight       | '8'
  nine        | '9'
  star        | '*'
  hash        | '#'
}

// A number is a row of keys and never an integer, so 007 and 7 are different numbers.
pub type Number = List<Key>

pub fn Key.of_symbol(symbol: u8) -> Key? {
  claim every key: Key { (result == key) == (key.symbol == symbol) }

  Key.all.first_where(key => key.symbol == symbol)
}

// Returns none if the text has anything but keys in it.
pub fn read_number(text: Str) -> Number? {
  // Each character becomes the key that it shows.
  claim if result is some(number) { is_spelled(number, text.bytes) }
  claim if result is none {
    any symbol in text.bytes { Key.of_symbol(symbol) is none }
  }

  var number = Number()
  for symbol in text.bytes { number.push(try Key.of_symbol(symbol)) }
  number
}

pub fn spell(number: [Key]) -> Text {
  claim is_spelled(number, result.bytes)

  var text = ""
  for key in number { text.push(key.symbol) }
  text
}

pub spec fn hashes(number: [Key]) -> Int { number.count(key => key is :hash) }

// How many keys the two numbers begin with in common.
spec fn shared_keys(a: [Key], b: [Key]) -> Int {
  claim 0 <= result <= min(a.size, b.size) and every at in 0..result { a[at] == b[at] }
  claim result == min(a.size, b.size) or a[result] != b[result]

  range_list(0, min(a.size, b.size)).find_where(at => a[at] != b[at]) else min(a.size, b.size)
}

// Numbers are ordered key by key, and each comes before the longer ones that begin with it.
pub spec fn precedes(a: [Key], b: [Key]) -> Bool {
  at = shared_keys(a, b)
  at < b.size and (at == a.size or Int(a[at]) < Int(b[at]))
}

pub proof fn order_is_total(a: [Key], b: [Key]) {
  claim precedes(a, b) == not (a == b or precedes(b, a))
}

pub proof fn order_is_transitive(a: [Key], b: [Key], c: [Key]) {
  claim if precedes(a, b) and precedes(b, c) { precedes(a, c) }
}

pub fn is_earlier(number: [Key], than: [Key]) -> Bool {
  claim result == precedes(number, than)

  for at in 0..min(number.size, than.size) {
    if number[at] != than[at] { return Int(number[at]) < Int(than[at]) }
  }

  number.size < than.size
}

spec fn is_spelled(number: [Key], text: [u8]) -> Bool {
  text.size == number.size and every at in 0..number.size { text[at] == number[at].symbol }
}

// A number that was read is printed just as it was written, with its leading zeros.
pub proof fn prints_as_written(text: Str) {
  claim if read_number(text) is some(number) { spell(number).bytes == text.bytes }
}

expect spell(try read_number("007*#")) == "007*#"
expect read_number("007") != read_number("7")
expect read_number("12a") is none

test "numbers are ordered key by key, from 0 to 9, then *, then #" {
  numbers = ["", "0", "00", "09", "0#", "1", "10", "2", "9", "9#", "*", "*0", "#"].filter_map(
    text => read_number(text)
  )
  (a, b) = (each(0..numbers.size), each(0..numbers.size))
  expect is_earlier(numbers[a], than: numbers[b]) == (a < b)
}
