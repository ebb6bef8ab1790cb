// Asks and leaves, so that only the error is remembered.
fn State.see(edit self, error: Str) { @remove_student(@add_student("passer", 7, error, "code")) }

test "an error that many students have counts once toward rarity" {
  var state = State {}
  for i in 0..20 { state.see("KeyError at main.py:{i}") }
  state.see("IndexError at")
  expect ["keyerror", "indexerror", "at"].map(word => state.rarity().weight(word)) == [7, 7, 1]
}

test "rarity goes by the last thousand different errors" {
  var state = State {}
  for i in 0..2 { state.see("early e{i}") }
  for i in 0..998 { state.see("late e{i}") }
  expect state.rarity().weight("early") == 10
  state.see("one more")
  expect state.rarity().weight("early") == 11
}

test "an amended error counts once toward rarity, and the old ones stay counted" {
  var state = State {}
  ticket = state.add_student("amina", 7, "first", "amina")
  state.see("second")
  for error in ["third", "first", "fourth", "fourth"] { state.amend(ticket, 7, error) }
  state.see("fifth")
  expect state.recent_errors.all().values().flat_map(error => error.words.keys())
    == ["first", "second", "third", "fourth", "fifth"]
}

test "an error may have 300 different words" {
  var state = State {}
  error = List.filled_by(300, i => "w{i}").join(" ")
  state.see("{error} {error}")
  expect state.see("{error} more") fails :too_long
}

// What might be pasted around an error's line.
table Clutter | text: Str {
  blank       | ""
  lead        | "my error:  "
  remark      | "It worked yesterday"
  frame       | "    at checkout (/home/amina/shop.js:3:9)"
  code        | "    bill += product['price']"
}

test "nothing around an error's line is compared, counts toward rarity or meets the limit" (
  above: List<Clutter>,
  below: List<Clutter>,
  is_traceback: Bool,
) {
  error = "TypeError: {List.filled_by(299, i => "w{i}").join(" ")}"
  heading = if is_traceback { "Traceback (most recent call last):\n" } else { "" }
  before = above.map(it => "{it.text}\n").join("")
  after = below.map(it => "\n{it.text}").join("")

  var state = State {}
  ticket = state.add_student("amina", 7, "{heading}{before}{error}{after}", "code")
  expect state.question(ticket).words == words.of(error)
  expect state.recent_errors.all().values() == [RecentError { words: words.of(error) }]
  expect state.see("{heading}{before}{error} more{after}") fails :too_long
}

// Amina has ticket 1, Bosco 2, Chantal 3 and David 4. Only David is on another exercise.
fn class_of_four() -> State {
  var state = State {}
  for name in ["amina", "bosco", "chantal"] { _ = state.add_student(name, 7, "oops", name) }
  _ = state.add_student("david", 8, "oops", "david")
  state
}

test "a room forgets the guests who are out of the line, and no others" {
  var state = class_of_four()
  var room = Room { number: 1, invited: Set.of([1, 2]), last_notes: Map.of_pairs([(1, 5), (2, 6)]) }
  state.remove_student(2)
  room.add_invited(3, state.line)
  expect room == Room { number: 1, invited: Set.of([1, 3]), last_notes: Map.of_pairs([(1, 5)]) }
}
