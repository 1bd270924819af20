import ./plan_parser

// Nearly every rule stays possible after each of the first four keys, so the memo soon fills up.
test "a memo gives what would be worked out, and doesn't grow with the numbers dialled" {
  rules = List.filled_by(200, n => "XXXX{n.zero_pad(3)} \{ try a }").join("\n")
  plan = plan_parser.parse("line a; context c \{ {rules}; context d \{ 1XX5 \{ try a } } }")
  var memo = Memo(plan), most_known = 0
  for n in 0..3000 {
    for name in ["c", "d"] {
      context = try plan.find_context(name)
      var remembered = memo.start(plan, context), fresh = Dialling(plan.rules_in(context))
      for key in try keys.read_number(n.zero_pad(4)) {
        memo.press(context, edit remembered, key)
        fresh.press(key)
      }

      expect remembered == fresh
      most_known = max(most_known, memo.known.size)
    }
  }

  expect 1000 < most_known < 1500
}
