// Asks and leaves, so that only the error is remembered.
fn State.see(edit self, error: Str) { @remove_student(@add_student("passer", 7, error, "code")) }

fn State.amend_to(edit self, ticket: Ticket, exercise: Exercise, error: Str) {
  @amend(ticket, exercise, Question(error, @question(ticket).code_hash))
}

// Amina has ticket 1, Bosco 2, Chantal 3 and David 4. Only David is on another exercise.
fn class_of_four() -> State {
  var state = State {}
  for name in ["amina", "bosco", "chantal"] { _ = state.add_student(name, 7, "oops", name) }
  _ = state.add_student("david", 8, "oops", "david")
  state
}

test "a room forgets the guests who are out of the line, and no others" {
  var state = class_of_four()
  var room = Room { number: 1, invited: Set.of([1, 2]), last_notes: Map.of_pairs([(1, 5), (2, 6)]) }
  state.remove_student(2)
  room.add_invited(3, state.line)
  expect room == Room { number: 1, invited: Set.of([1, 3]), last_notes: Map.of_pairs([(1, 5)]) }
}
