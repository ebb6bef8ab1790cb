// Takes back the invitations that an amendment has made wrong. A guest has to be like the room's
// first student, and either of them may amend before the guest answers.
import ./line { Place, Ticket }
import ./rooms
import ./state { Room, State }

// The guest is invited to this room, and either they or its first student have just amended.
spec fn is_in_doubt(guest: Place, room: Room, amended: Ticket) -> Bool {
  guest.spot is :invited(to, _)
    and to == room.number
    and (guest.ticket == amended or room.first_student == amended)
}

spec fn still_fits(state: State, guest: Place, room: Room) -> Bool {
  any first in state.line.places {
    room.first_student == first.ticket
      and first.spot == :seated(room.number)
      and rooms.is_alike(state, first, guest)
  }
}

// Call this once the student's question has changed. Returns the tickets of those who lost their
// invitation.
pub fn after_change(edit state: State, amended: Place) -> List<Ticket> {
  // Exactly those whose invitation is in doubt and doesn't fit are waiting again.
  claim match amended.room() {
    some(own) => any instructor: Text {
      old state.rooms.row(instructor) is some(open)
        and open.number == own
        and line.sends_back(
          old state.line.places,
          state.line.places,
          was => is_in_doubt(was, open, amended.ticket) and not still_fits(old state, was, open),
        )
    }
    none => state.line.places == old state.line.places
  }

  claim every i, was in old state.line.places {
    result.has(was.ticket) == (state.line.places[i].spot != was.spot)
  }

  claim state.tells_no_former_student(old state)

  number = amended.room() else return []
  room = state.rooms.get(rooms.instructor_in(state, number)) else panic("it was just found")
  unsuited = unsuited_guests(state, room, amended.ticket)
  for at, guest in unsuited {
    invariant line.sends_back(
      old state.line.places,
      state.line.places,
      was => unsuited[..at].has(was),
    )

    state.line.send_back(guest.ticket)
    state.notices.tell(
      [:student(guest.ticket)],
      "WITHDRAWN your invitation to room {number} no longer fits, and you keep your place",
    )
    rooms.tell_of_exit(edit state, guest, :student(guest.ticket))
  }

  unsuited.map(guest => guest.ticket)
}

fn unsuited_guests(state: State, room: Room, amended: Ticket) -> List<Place> {
  claim every guest in result { state.line.places.has(guest) }
  claim every guest in state.line.places {
    result.has(guest) == (is_in_doubt(guest, room, amended) and not still_fits(state, guest, room))
  }

  in_doubt = rooms.members(state, room.number).filter(guest => {
    not guest.is_seated() and (guest.ticket == amended or room.first_student == amended)
  })

  if in_doubt.is_empty() { return [] }  // Rarity is slow to work out.
  first = state.line.place_of(room.first_student else return in_doubt) else return in_doubt
  if first.spot != :seated(room.number) { return in_doubt }

  error = state.question(first.ticket).words
  rarity = state.rarity()
  in_doubt.filter(guest => {
    guest.exercise != first.exercise
      or not rarity.is_similar(error, state.question(guest.ticket).words)
  })
}
