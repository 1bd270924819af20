// Digit patterns, such as 52XXXX or 00[1-9]X+, and what each says about a number so far.
import ./keys { Key, Number, precedes }

// The keys that one place in a pattern allows. An empty set would make a caller wait for a number
// that can't be dialled.
type KeySet { allowed: [Bool; 12] } where Key.all.any(key => allowed[Int(key)])

fn KeySet.has(self, key: Key) -> Bool { @allowed[Int(key)] }
fn KeySet.size(self) -> Size { Key.all.count(key => @has(key)) }

fn KeySet.first(self) -> Key {
  claim @has(result) and every key: Key {
    if @has(key) { Int(result) <= Int(key) }
  }

  Key.all.first_where(key => @has(key)) else panic("a set is never empty")
}

fn KeySet.after(self, previous: Key) -> Key? {
  claim if result is some(next) { @has(next) and Int(next) > Int(previous) }
  claim every key: Key {
    if @has(key) and Int(key) > Int(previous) { result is some(next) and Int(next) <= Int(key) }
  }

  Key.all.first_where(key => Int(key) > Int(previous) and @has(key))
}

// If `repeats` is set, the last place may be filled any number of further times.
pub type Pattern { pub readonly text: Text, places: List<KeySet>, pub readonly repeats: Bool }
  where not places.is_empty()

// This says what a pattern means. The claims about dialling all rest on it.
pub spec fn Pattern.matches(self, number: [Key]) -> Bool {
  (number.size == @places.size or (@repeats and number.size > @places.size))
    and every at in 0..number.size { @places[min(at, @places.size - 1)].has(number[at]) }
}

// Whether the number matches, or is the start of one that does.
pub spec fn Pattern.is_possible(self, number: [Key]) -> Bool {
  (@repeats or number.size <= @places.size)
    and every at in 0..number.size { @places[min(at, @places.size - 1)].has(number[at]) }
}

pub spec fn Pattern.matches_longer(self, number: [Key]) -> Bool {
  any more: [Key] { more.size > 0 and @matches(number + more) }
}

// The number of keys in the shortest number that matches.
pub fn Pattern.min_size(self) -> Size { @places.size }

// Whether `key` may follow `dialled` keys that all fitted.
pub fn Pattern.allows(self, dialled: Int, key: Key) -> Bool {
  @has_room_after(dialled) and @places[min(dialled, @places.size - 1)].has(key)
}

pub fn Pattern.has_room_after(self, dialled: Int) -> Bool { @repeats or dialled < @places.size }

// A possible pattern with room left really does match some longer number, and no other does.
pub proof fn room_means_longer(pattern: Pattern, number: [Key]) {
  claim pattern.matches_longer(number)
    == (pattern.is_possible(number) and pattern.has_room_after(number.size))

  spec more = range_list(number.size, max(number.size + 1, pattern.places.size))
    .map(at => pattern.places[min(at, pattern.places.size - 1)].first())
  prove if pattern.is_possible(number) and pattern.has_room_after(number.size) {
    more.size > 0 and pattern.matches(number + more)
  }
}

// This stops counting at the limit, since the whole count may not fit in an Int.
pub fn Pattern.matches_more_than(self, limit: Size) -> Bool {
  require not @repeats

  var count = 1
  for place in @places {
    count *= place.size()
    if count > limit { return true }
  }

  false
}

pub fn Pattern.first_number(self) -> Number {
  claim @matches(result)
  claim every other: [Key] {
    if @matches(other) { not precedes(other, result) }
  }

  @places.map(place => place.first())
}

// The next number that matches after one that does. The places turn as an odometer's wheels do.
pub fn Pattern.number_after(self, number: [Key]) -> Number? {
  require not @repeats
  proved require @matches(number)
  claim if result is some(next) { @matches(next) and precedes(number, next) }

  // No number is skipped.
  claim every other: [Key] {
    if @matches(other) and precedes(number, other) {
      result is some(next) and not precedes(other, next)
    }
  }

  for at, place in reverse @places {
    if place.after(number[at]) is some(key) {
      return number[..at] + [key] + @places[at + 1..].map(later => later.first())
    }
  }

  none
}

pub table Mistake | message: Str {
  empty           | "a pattern needs at least one key"
  unknown_symbol  | "a pattern is made of 0-9, *, #, X, Z, N and sets such as [2-5]"
  misplaced_plus  | "+ can only end a pattern"
  unclosed_set    | "a [ has no ]"
  bad_set         | "a set lists keys and rising ranges of digits, as in [02-5#]"
}

pub fn parse(text: Str) -> Pattern {
  repeats = text.ends_with("+")
  var rest = text.trim_suffix("+").bytes, places = List<KeySet>()
  while rest.first() is some(symbol) {
    if symbol == '[' {
      (members, some(after)) = rest[1..].cut(']') else fail Mistake.unclosed_set
      places.push(parse_set(members))
      rest = after
    } else {
      places.push(parse_symbol(symbol))
      rest = rest[1..]
    }
  }

  if places.is_empty() { fail Mistake.empty }
  Pattern { text, places, repeats }
}

fn parse_symbol(symbol: u8) -> KeySet {
  match symbol {
    'X' => parse_set("0-9")
    'Z' => parse_set("1-9")
    'N' => parse_set("2-9")
    '0'..='9' | '*' | '#' => parse_set([symbol])
    '+' => fail Mistake.misplaced_plus
    else => fail Mistake.unknown_symbol
  }
}

fn parse_set(members: [u8]) -> KeySet {
  if members.is_empty() { fail Mistake.bad_set }
  var allowed = [false; 12], rest = members
  while rest.first() is some(symbol) {
    first = Key.of_symbol(symbol) else fail Mistake.bad_set
    if rest is [_, '-', high, ..] {
      if not '0' <= symbol <= high <= '9' { fail Mistake.bad_set }
      for key in Key.all {
        if symbol <= key.symbol <= high { allowed[Int(key)] = true }
      }

      rest = rest[3..]
    } else {
      allowed[Int(first)] = true
      rest = rest[1..]
    }
  }

  KeySet { allowed }
}
