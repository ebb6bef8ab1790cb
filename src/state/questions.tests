test "an error may have 300 different words" {
  var state = State {}
  error = List.filled_by(300, i => "w{i}").join(" ")
  state.see("{error} {error}")
  expect state.see("{error} more") fails :too_long
}

// What might be pasted around an error's line.
table Clutter | text: Str {
  blank       | ""
  lead        | "my error:  "
  remark      | "It worked yesterday"
  frame       | "    at checkout (/home/amina/shop.js:3:9)"
  code        | "    bill += product['price']"
}

test "nothing around an error's line is compared, counts toward rarity or meets the limit" (
  above: List<Clutter>,
  below: List<Clutter>,
  is_traceback: Bool,
) {
  error = "TypeError: {List.filled_by(299, i => "w{i}").join(" ")}"
  heading = if is_traceback { "Traceback (most recent call last):\n" } else { "" }
  before = above.map(it => "{it.text}\n").join("")
  after = below.map(it => "\n{it.text}").join("")

  var state = State {}
  ticket = state.add_student("amina", 7, "{heading}{before}{error}{after}", "code")
  expect state.question(ticket).words == words.of(error)
  expect state.recent_errors.all().values() == [RecentError { words: words.of(error) }]
  expect state.see("{heading}{before}{error} more{after}") fails :too_long
}
