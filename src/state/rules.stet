// The rules that are checked before each change is saved. Those that compare before and after are
// written out in src/fairness.stet.
part of state

pub State is saved_state.Stored {
  // A rule with a `proved require` is also proved of every command, which only works in this very
  // function. The helpers have the rules that are only checked.
  fn rules(before: State, after: State, edit tx: saved_state.Tx) {
    check_references(after, edit tx)

    amended = just_amended(before, after)
    kept_places = tx.keeps_rule(
      "nobody's place in line changes",
      fairness.keeps_places(before.line, after.line, amended),
    )
    proved require kept_places

    has_new_note = after.notebook.last_number > before.notebook.last_number
    kept_bystanders = tx.keeps_rule(
      "students go one at a time, unless their room is solved",
      fairness.loses_no_bystander(before.line, after.line, has_new_note),
    )
    proved require kept_bystanders

    has_opened_room = after.last_room != before.last_room
    kept_turn = tx.keeps_rule(
      "a new room seats the longest-waiting student",
      not has_opened_room
        or fairness.seats_longest_waiting(before.line, after.line, after.last_room),
    )
    proved require kept_turn

    kept_guests = tx.keeps_rule(
      "a room is only for its first student and their guests",
      fairness.lets_in_only_guests(before.line, after.line, has_opened_room),
    )
    proved require kept_guests

    check_invitations(before, after, edit tx)

    kept_questions = tx.keeps_rule(
      "a question is only edited by amending it",
      fairness.keeps_questions(before.questions, after.questions, amended),
    )
    proved require kept_questions

    kept_seated = tx.keeps_rule(
      "a seated student's exercise and words don't change",
      fairness.keeps_seated_problem(
        before.line, after.line, before.questions, after.questions, amended,
      ),
    )
    proved require kept_seated
  }
}

// The student who amended their question in this change, if any did.
fn just_amended(before: State, after: State) -> Ticket? {
  if after.amendments != before.amendments { after.last_to_amend } else { none }
}

// The line agrees with the questions and the rooms, which are kept apart from it.
fn check_references(state: State, edit tx: saved_state.Tx) {
  questions_match = state.questions.all().keys() == state.line.places.map(place => place.ticket)
  tx.guard_rule("there's a question for each student in line, and no other", questions_match)

  open_rooms = state.rooms.all().map(row => row.value().number)
  is_nobody_stranded =
    state.line.places.filter_map(place => place.room()).all(room => open_rooms.has(room))
  tx.guard_rule("nobody is in a closed room, or invited to one", is_nobody_stranded)

  // Speech goes by a room's number, so two rooms that shared one would hear each other.
  tx.guard_rule("no two open rooms share a number", Set.of(open_rooms).size == open_rooms.size)
}

// A room only invites students who may join it, and each of them once.
fn check_invitations(before: State, after: State, edit tx: saved_state.Tx) {
  (rooms_before, rooms) = (before.rooms.all().values(), after.rooms.all().values())
  tx.guard_rule(
    "a guest is invited to an unlocked room's first student",
    fairness.invites_to_first_student(before.line, after.line, rooms),
  )

  tx.guard_rule(
    "an invitation stays on its first student's exercise",
    fairness.keeps_guests_on_exercise(after.line, rooms),
  )

  tx.guard_rule(
    "nobody is invited to a room twice",
    fairness.invites_once(before.line, after.line, rooms_before, rooms),
  )
}
