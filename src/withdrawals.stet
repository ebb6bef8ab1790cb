// Takes back the invitations that an amendment has made wrong. A guest has to be like the room's
// first student, and either of them may amend before the guest answers.
import ./line { Place, Ticket }
import ./rooms
import ./state { Room, State }

// Call this once the student's question has changed. Returns the tickets of those who lost their
// invitation.
pub fn after_change(edit state: State, amended: Place) -> List<Ticket> {
  number = amended.room() else return []
  room = state.rooms.get(rooms.instructor_in(state, number)) else panic("it was just found")
  unsuited = unsuited_guests(state, room, amended.ticket)
  for guest in unsuited {
    state.line.send_back(guest.ticket)
    state.notices.tell(
      [:student(guest.ticket)],
      "WITHDRAWN your invitation to room {number} no longer fits, and you keep your place",
    )
    rooms.tell_of_exit(edit state, guest, :student(guest.ticket))
  }

  unsuited.map(guest => guest.ticket)
}

fn unsuited_guests(state: State, room: Room, amended: Ticket) -> List<Place> {
  in_doubt = rooms.members(state, room.number).filter(guest => {
    not guest.is_seated() and (guest.ticket == amended or room.first_student == amended)
  })

  if in_doubt.is_empty() { return [] }  // Rarity is slow to work out.
  first = state.line.place_of(room.first_student else return in_doubt) else return in_doubt
  if first.spot != :seated(room.number) { return in_doubt }

  error = state.question(first.ticket).words
  rarity = state.rarity()
  in_doubt.filter(guest => {
    guest.exercise != first.exercise
      or not rarity.is_similar(error, state.question(guest.ticket).words)
  })
}
