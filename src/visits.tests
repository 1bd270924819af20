// Makes the visits, each written as NUMBER/QUEUE, and says how the first that's refused ends.
fn refusal(written: [Text]) -> Text {
  var visits = Visits()
  for at, text in written {
    (number, queue) = text.cut('/')
    visit = Visit { number: read(number), queue: Queue(read(queue else "")) }
    admission = visits.admit(visit)
    if admission is not :admitted { return "{admission.name} at return {at}" }
  }

  "none"
}

fn read(text: Str) -> Number { keys.read_number(text) else panic("not a number") }

// Different numbers of the same size.
fn numbers(count: Size, size: Size) -> List<Text> { List.filled_by(count, n => n.zero_pad(size)) }

test "a visit is repeated only if its number and its queue are both the same" {
  expect refusal(["12/34", "1", "12345", "12/34"]) == "repeated at return 3"
  expect refusal(["12/34", "12/35", "12/44", "13/34", "1/234", "1234", "12/3", "12/345"]) == "none"
}

test "the tenth return is refused, and as a loop if it is one" {
  expect refusal(numbers(10, size: 2)) == "none"
  expect refusal(numbers(11, size: 2)) == "too_many_returns at return 10"
  expect refusal(numbers(10, size: 2) + ["00"]) == "repeated at return 10"
}

test "a return counts unless it's shorter than every visit before it" {
  shrinking = List.filled_by(30, n => "1/" + "0".repeat(30 - n))
  expect refusal(shrinking) == "none"
  expect refusal(shrinking.reversed()) == "too_many_returns at return 10"
  expect refusal([Text("1")] + shrinking) == "too_many_returns at return 10"
}

test "a shorter return isn't refused after nine that count, and doesn't start the count again" {
  expect refusal(numbers(10, size: 3) + ["00", "0"]) == "none"
  expect refusal(numbers(10, size: 3) + ["00", "01"]) == "too_many_returns at return 11"
}
