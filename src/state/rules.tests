// Returns the name of the first rule that this edit breaks.
fn broken_rule(before: State, make_edit: fn(edit State) fails Refusal) -> Text? {
  var after = copy before, tx = saved_state.fake_tx("", Moment.epoch())
  make_edit(edit after)
  saved_state.run_rules(before, after, edit tx)
  tx.broken_rule.map(rule => "{rule.text()}")
}

// Amina has ticket 1.
fn class_of_one() -> State {
  var state = State {}
  _ = state.add_student("amina", 7, "oops", "code")
  state
}

test "a student and their question go together" {
  rule = "there's a question for each student in line, and no other"
  expect broken_rule(class_of_one(), state => state.remove_student(1)) is none
  expect broken_rule(class_of_one(), state => state.line.remove(1)) == rule
  expect broken_rule(class_of_one(), state => state.questions.remove(1)) == rule
}

test "a student can't be in a room that isn't open" {
  expect broken_rule(class_of_one(), state => {
    _ = state.line.open_room(1, Moment.epoch(), Map(), Rarity())
  }) == "nobody is in a closed room, or invited to one"
}

test "two instructors can't have the same room" {
  number = each(1, 2)
  broken = broken_rule(class_of_one(), state => {
    state.rooms.insert("grace", Room { number: 1 })
    state.rooms.insert("eric", Room { number })
  })

  expect broken == if number == 1 { "no two open rooms share a number" } else { none }
}

// ## Rules that compare before and after

fn State.open(edit self) {
  @last_room += 1
  @rooms.insert("instructor {@last_room}", Room {
    number: @last_room,
    first_student: 1,
    invited: Set.of([2, 3]),
  })

  _ = @line.open_room(@last_room, Moment.epoch(), @errors_in_line(), Rarity())
}

fn State.add_note(edit self) {
  _ = @notebook.add(@problem(@line.places[0]), "grace", "advice")
}

test "a ticket can't pass to another student or another exercise" {
  (name, exercise) = each(("bosco", 7), ("amina", 8))
  expect broken_rule(class_of_one(), state => {
    state.line = Line()
    _ = state.line.join(name, exercise)
  }) == "nobody's place in line changes"
}

test "several students only go at once if they were seated in the room that's solved" {
  var before = class_of_four()
  before.open()
  _ = before.line.accept(2)
  rule = "students go one at a time, unless their room is solved"

  expect broken_rule(before, state => state.remove_students_seated_in(1)) == rule
  expect broken_rule(before, state => {
    state.add_note()
    state.remove_students_seated_in(1)
  }) is none

  expect broken_rule(before, state => {
    state.add_note()
    state.remove_students_seated_in(1)
    state.remove_student(each(3, 4))
  }) == rule
}

test "a room can't open without the longest-waiting student" {
  expect broken_rule(class_of_four(), state => state.open()) is none
  expect broken_rule(class_of_four(), state => {
    state.open()
    state.line.send_back(1)
  }) == "a new room seats the longest-waiting student"
}

test "a guest can't be seated without accepting, or be invited from another exercise" {
  before = class_of_four()
  expect broken_rule(before, state => {
    state.open()
    _ = state.line.accept(2)
  }) == "a room is only for its first student and their guests"

  var all_on_eight = Line()
  for place in before.line.places { _ = all_on_eight.join(place.name, 8) }
  _ = all_on_eight.open_room(1, Moment.epoch(), before.errors_in_line(), Rarity())
  expect not fairness.lets_in_only_guests(before.line, all_on_eight, has_opened_room: true)
}

// Amina is in room 1 with Bosco, and Chantal has declined. Eliane has asked since, and has
// ticket 5.
fn class_with_latecomer() -> State {
  var state = class_of_four()
  state.open()
  _ = state.line.accept(2)
  state.line.send_back(3)
  _ = state.add_student("eliane", 7, "oops", "eliane")
  state
}

fn State.edit_room(edit self, change: fn(edit Room)) { _ = @rooms.update("instructor 1", change) }

fn State.invite(edit self, ticket: Ticket) {
  @line.invite(ticket, 1, Moment.epoch())
  @edit_room(room => { room.invited.add(ticket) })
}

test "a late guest can't be invited from another exercise, past a lock or without the first student" {
  before = class_with_latecomer()
  expect broken_rule(before, state => state.invite(5)) is none
  expect broken_rule(before, state => state.invite(4))
    == "a room is only for its first student and their guests"
  expect broken_rule(before, state => {
    if each(true, false) {
      state.line.send_back(1)
    } else {
      state.edit_room(room => { room.is_locked = true })
    }

    state.invite(5)
  }) == "a guest is invited to an unlocked room's first student"
}

test "an invitation can't stand once the guest or the first student is on another exercise" {
  var before = class_with_latecomer()
  before.invite(5)
  ticket = each(1, 5)
  expect broken_rule(before, state => state.amend_to(ticket, 8, "oops"))
    == "an invitation stays on its first student's exercise"
  expect broken_rule(before, state => {
    state.amend_to(5, 8, "oops")
    state.line.send_back(5)
  }) is none
}

test "a seated student's question may be reworded, but not given another exercise or other words" {
  before = class_with_latecomer()
  ticket = each(1, 2)
  (exercise, error) = each((8, "oops"), (7, "oops again"))
  expect broken_rule(before, state => state.amend_to(ticket, exercise, error))
    == "a seated student's exercise and words don't change"
  expect broken_rule(before, state => state.amend_to(ticket, 7, "shop.py:3 OOPS")) is none
  expect broken_rule(before, state => state.amend_to(3, exercise, error)) is none
}

test "a room can't invite a student again, or lose track of an invitation" {
  before = class_with_latecomer()
  rule = "nobody is invited to a room twice"
  expect broken_rule(before, state => state.invite(3)) == rule
  expect broken_rule(before, state => state.line.invite(5, 1, Moment.epoch())) == rule
  expect broken_rule(before, state => state.edit_room(room => { room.invited = Set() })) == rule
}

test "a student's question can't be swapped for another's" {
  expect broken_rule(class_of_four(), state => {
    state.questions.put(1, Question { ..state.question(1), words: words.of("other") })
  }) == "a question is only edited by amending it"
}

test "an amendment lets just that student's question change, just then, and not their code" {
  var before = class_of_four()
  before.amend_to(1, 8, "other")
  expect broken_rule(before, state => state.amend_to(1, 9, "another")) is none

  is_bosco_amending = each(false, true)
  expect broken_rule(before, state => {
    if is_bosco_amending { state.amend_to(2, 9, "another") }
    state.line.set_exercise(1, 9)
  }) == "nobody's place in line changes"

  rule = "a question is only edited by amending it"
  expect broken_rule(before, state => {
    if is_bosco_amending { state.amend_to(2, 9, "another") }
    state.questions.put(1, Question { ..state.question(1), error: "another" })
  }) == rule

  expect broken_rule(before, state => {
    state.amend_to(1, 9, "another")
    state.questions.put(1, Question { ..state.question(1), code_hash: sha256.sha256("new") })
  }) == rule
}
