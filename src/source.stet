// Splits a plan or a file of events into statements, and reads the words that both of them use.
import scan
import time
import ./keys { Number }

// A statement ends at a line break, at `;` or after `{`, and `}` is one by itself. A word in quotes
// keeps them.
pub data Statement { line_number: Int, words: List<Str> }

// Something that the author of the file has to correct.
pub data Mistake { line_number: Int, message: Text }

// A Duration stops at about 36,000 years. With this limit a time plus two timers is still exact.
pub const max_time = 24h * 365 * 10_000

pub type Time = Duration where 0s <= it <= max_time

const blanks = ascii_set(" \t")
const word_ends = ascii_set(" \t;\{}\"/")

pub fn statements(text: Str) -> List<Statement> {
  var found = List<Statement>()
  for index, line in split_lines(text) {
    line_number = index + 1
    var words = List<Str>()
    for word in split_words(line, line_number) + [";"] {
      if word is not ";" | "}" { words.push(word) }
      if word is ";" | "\{" | "}" and not words.is_empty() {
        found.push(Statement { line_number, words: replace(edit words, []) })
      }

      if word == "}" { found.push(Statement { line_number, words: [word] }) }
    }
  }

  found
}

// A line ends with LF, CR LF or CR. `lines` knows only the first two.
fn split_lines(text: Str) -> List<Str> { text.lines().flat_map(line => line.split('\r').list()) }

fn split_words(line: Str, line_number: Int) -> List<Str> {
  var scanner = scan.new(line), words = List<Str>()
  loop {
    scanner.skip_while(blanks)
    if scanner.is_at_end() or scanner.eat("//") { return words }

    start = scanner.offset()
    if scanner.eat("\"") {
      _ = scanner.eat_until('"')
      if not scanner.eat("\"") {
        fail Mistake { line_number, message: "a quote isn't closed" }
      }
    } else if scanner.eat_until_one_of(word_ends).is_empty() {
      _ = scanner.next()  // This is punctuation, which is a word by itself.
    }

    words.push(scanner.text_since(start))
  }
}

pub fn Statement.mistake(self, take message: Text) -> Mistake {
  Mistake { line_number: @line_number, message }
}

pub fn Statement.read_name(self, word: Str) -> Text {
  if word.find_in(word_ends) is not none { fail @mistake("{word} can't be a name") }
  word
}

pub fn Statement.read_number(self, word: Str) -> Number {
  keys.read_number(word) else fail @mistake("expected keys (0-9, * and #), but found {word}")
}

pub fn Statement.read_time(self, word: Str) -> Time {
  parsed = time.parse_duration(word)
    else fail @mistake("expected a time such as 1.5s or 300ms, but found {word}")
  if not 0s <= parsed <= max_time { fail @mistake("a time has to be from 0s to 10,000 years") }
  parsed
}
