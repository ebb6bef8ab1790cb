// Asks and leaves, so that only the error is remembered.
fn State.see(edit self, error: Str) { @remove_student(@add_student("passer", 7, error, "code")) }

test "an error that many students have counts once toward rarity" {
  var state = State {}
  for i in 0..20 { state.see("KeyError at main.py:{i}") }
  state.see("IndexError at")
  expect ["keyerror", "indexerror", "at"].map(word => state.rarity().weight(word)) == [7, 7, 1]
}

test "rarity goes by the last thousand different errors" {
  var state = State {}
  for i in 0..2 { state.see("early e{i}") }
  for i in 0..998 { state.see("late e{i}") }
  expect state.rarity().weight("early") == 10
  state.see("one more")
  expect state.rarity().weight("early") == 11
}

test "an error may have 300 different words" {
  var state = State {}
  error = List.filled_by(300, i => "w{i}").join(" ")
  state.see("{error} {error}")
  expect state.see("{error} more") fails :too_long
}

// Returns whether the rules allow this edit, starting from a State in which Amina has ticket 1.
fn is_allowed(make_edit: fn(edit State) fails Refusal) -> Bool {
  var before = State {}
  _ = before.add_student("amina", 7, "oops", "code")

  var after = copy before, tx = saved_state.fake_tx("", Moment.epoch())
  make_edit(edit after)
  saved_state.run_rules(before, after, edit tx)
  tx.broken_rule is none
}

test "a student and their question go together" {
  expect is_allowed(state => state.remove_student(1))
  expect not is_allowed(state => state.line.remove(1))
  expect not is_allowed(state => state.questions.remove(1))
}

test "a student can't be in a room that isn't open" {
  expect not is_allowed(state => { _ = state.line.open_room(1, Moment.epoch(), Map(), Rarity()) })
}
