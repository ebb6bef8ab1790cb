test "an error that many students have counts once toward rarity" {
  var state = State {}
  for i in 0..20 { state.see("KeyError at main.py:{i}") }
  state.see("IndexError at")
  expect ["keyerror", "indexerror", "at"].map(word => state.rarity().weight(word)) == [7, 7, 1]
}

test "rarity goes by the last thousand different errors" {
  var state = State {}
  for i in 0..2 { state.see("early e{i}") }
  for i in 0..998 { state.see("late e{i}") }
  expect state.rarity().weight("early") == 10
  state.see("one more")
  expect state.rarity().weight("early") == 11
}

test "an amended error counts once toward rarity, and the old ones stay counted" {
  var state = State {}
  ticket = state.add_student("amina", 7, "first", "amina")
  state.see("second")
  for error in ["third", "first", "fourth", "fourth"] { state.amend_to(ticket, 7, error) }
  state.see("fifth")
  expect state.recent_errors.all().values().flat_map(error => error.words.keys())
    == ["first", "second", "third", "fourth", "fifth"]
}
