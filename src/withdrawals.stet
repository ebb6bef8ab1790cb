// Takes back an invitation that an amendment has made wrong. A guest has to be like the room's
// first student, and may amend before they answer.
import ./line { Place }
import ./rooms
import ./state { Room, State }

spec fn still_fits(state: State, guest: Place, room: Room) -> Bool {
  any first in state.line.places {
    room.first_student == first.ticket
      and first.spot == :seated(room.number)
      and rooms.is_alike(state, first, guest)
  }
}

// Withdraws the student's invitation, if they have one that doesn't fit their new question.
pub fn withdraw_unless_it_fits(edit state: State, amended: Place) {
  proved require state.line.places.has(amended)

  // They're waiting again if they had an invitation that doesn't fit, and nobody else is moved.
  claim if amended.spot is :invited(to, _) {
    any instructor: Text {
      old state.rooms.row(instructor) is some(open)
        and open.number == to
        and line.sends_back(
          old state.line.places,
          state.line.places,
          was => was.ticket == amended.ticket and not still_fits(old state, amended, open),
        )
    }
  } else {
    state.line.places == old state.line.places
  }

  claim state.tells_no_former_student(old state)

  :invited(number, _) = amended.spot else return
  (_, room) = rooms.with_number(state, number)
  if not is_like_first_student(state, amended, room) {
    rooms.send_back(edit state, amended, :withdrawn)
  }
}

fn is_like_first_student(state: State, guest: Place, room: Room) -> Bool {
  claim result == still_fits(state, guest, room)

  first = rooms.seated_first_student(state, room) else return false
  guest.exercise == first.exercise
    and state.rarity()
      .is_similar(state.question(first.ticket).words, state.question(guest.ticket).words)
}
