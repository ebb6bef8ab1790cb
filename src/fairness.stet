// The rules that compare the line and the questions before and after a change, whichever command
// made it. They're worded from the student's side, and call none of the commands' helpers.
import ./line { Line, Place, RoomNumber, Ticket }
import ./state { Questions, Room }

// Whoever is in line either had that same place before, or has a ticket that's never been used.
// Only the student who has just amended, if any, may be on another exercise.
pub fn keeps_places(before: Line, after: Line, amended: Ticket?) -> Bool {
  before.last_ticket <= after.last_ticket and after.places.all(place => {
    place.ticket > before.last_ticket or before.places.any(was => {
      was.ticket == place.ticket
        and was.name == place.name
        and (was.exercise == place.exercise or amended == place.ticket)
    })
  })
}

// Several students only go at once if they were seated together, and a note was left.
pub fn loses_no_bystander(before: Line, after: Line, has_new_note: Bool) -> Bool {
  gone = before.places.filter(was => not after.places.any(place => place.ticket == was.ticket))
  gone.all(was => {
    was.ticket == gone[0].ticket
      or (has_new_note and was.spot is :seated(_) and was.spot == gone[0].spot)
  })
}

// A room that has just opened seats the longest-waiting student.
pub fn seats_longest_waiting(before: Line, after: Line, new_room: RoomNumber) -> Bool {
  first = before.places.first_where(was => was.spot is not :seated(_)) else return false
  after.places.any(place => place.ticket == first.ticket and place.spot == :seated(new_room))
}

// Apart from the student whose turn it is, a room is only entered by an invitation to it, and
// only those on that student's exercise get one. A late one is on the exercise of someone in the
// room.
pub fn lets_in_only_guests(before: Line, after: Line, has_opened_room: Bool) -> Bool {
  first = before.places.first_where(was => was.spot is not :seated(_))
  after.places.all(place => match place.spot {
    :waiting => true
    :invited(room, _) => (has_opened_room and first?.exercise == place.exercise)
      or (not has_opened_room
        and after.places.any(
          host => host.spot == :seated(room) and host.exercise == place.exercise
        ))
      or before.places.any(was => was.ticket == place.ticket and was.spot == place.spot)
    :seated(room) => (has_opened_room and first?.ticket == place.ticket)
      or before.places.any(
        was => was.ticket == place.ticket
          and (was.spot == place.spot or was.spot is :invited(to, _) and to == room)
      )
  })
}

// The room that this change has invited the student to, if any.
fn new_invitation(before: Line, place: Place) -> RoomNumber? {
  :invited(room, _) = place.spot else return none
  if before.places.any(was => was.ticket == place.ticket and was.spot == place.spot) { return none }
  room
}

// An invitation is to an unlocked room, whose first student is seated there on the same exercise.
pub fn invites_to_first_student(before: Line, after: Line, rooms: [Room]) -> Bool {
  after.places.all(guest => {
    number = new_invitation(before, guest) else return true
    room = rooms.first_where(open => open.number == number) else return false
    first = after.places.first_where(place => place.ticket == room.first_student) else return false
    not room.is_locked and first.spot == :seated(number) and first.exercise == guest.exercise
  })
}

// While a room's first student is seated there, everyone who is invited to it is on their exercise.
pub fn keeps_guests_on_exercise(line: Line, rooms: [Room]) -> Bool {
  rooms.all(room => {
    first = line.places.first_where(place => place.ticket == room.first_student) else return true
    first.spot != :seated(room.number) or not line.places.any(guest => {
      guest.spot is :invited(to, _) and to == room.number and guest.exercise != first.exercise
    })
  })
}

// A room remembers everyone in line whom it has invited, and doesn't invite them again.
pub fn invites_once(before: Line, after: Line, rooms_before: [Room], rooms: [Room]) -> Bool {
  after.places.all(guest => {
    invited_to = new_invitation(before, guest)
    rooms.all(room => {
      was_known =
        rooms_before.any(was => was.number == room.number and was.invited.has(guest.ticket))
      is_known = room.invited.has(guest.ticket)
      if invited_to == room.number { is_known and not was_known } else { is_known == was_known }
    })
  })
}

// A question is only edited by the student who has just amended, and it keeps its code.
pub fn keeps_questions(before: Questions, after: Questions, amended: Ticket?) -> Bool {
  after.all_changes(before, (ticket, was, now) => {
    was is none or now is none or (amended == ticket and was?.code_hash == now?.code_hash)
  })
}

// SOLVE finishes with everyone who is seated, and files its note under one of their problems. Other
// rules keep the question of every student but the one who has just amended.
pub fn keeps_seated_problem(
  before: Line,
  after: Line,
  questions_before: Questions,
  questions: Questions,
  amended: Ticket?,
) -> Bool {
  ticket = amended else return true
  was = before.places.first_where(place => place.ticket == ticket) else return true
  was.spot is not :seated(_)
    or (after.places.first_where(place => place.ticket == ticket)?.exercise == was.exercise
      and questions.get(ticket)?.words == questions_before.get(ticket)?.words)
}
