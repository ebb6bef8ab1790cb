// The rules that compare the line before and after a change, whichever command made it. They're
// worded from the student's side, and call none of the commands' helpers.
import ./line { Line, Place, RoomNumber, Ticket }

// Whoever is in line either had that same place before, or has a ticket that's never been used.
pub fn keeps_places(before: Line, after: Line) -> Bool {
  before.last_ticket <= after.last_ticket and after.places.all(place => {
    place.ticket > before.last_ticket or before.places.any(was => {
      was.ticket == place.ticket and was.name == place.name and was.exercise == place.exercise
    })
  })
}

// Several students only go at once if they were seated together, and a note was left.
pub fn loses_no_bystander(before: Line, after: Line, has_new_note: Bool) -> Bool {
  gone = before.places.filter(was => not after.places.any(place => place.ticket == was.ticket))
  gone.all(was => {
    was.ticket == gone[0].ticket
      or (has_new_note and was.spot is :seated(_) and was.spot == gone[0].spot)
  })
}

// A room that has just opened seats the longest-waiting student.
pub fn seats_longest_waiting(before: Line, after: Line, new_room: RoomNumber) -> Bool {
  first = before.places.first_where(was => was.spot is not :seated(_)) else return false
  after.places.any(place => place.ticket == first.ticket and place.spot == :seated(new_room))
}

// Apart from the student whose turn it is, a room is only entered by an invitation to it, and
// only those on that student's exercise get one. A late one is on the exercise of someone in the
// room.
pub fn lets_in_only_guests(before: Line, after: Line, has_opened_room: Bool) -> Bool {
  first = before.places.first_where(was => was.spot is not :seated(_))
  after.places.all(place => match place.spot {
    :waiting => true
    :invited(room, _) => (has_opened_room and first?.exercise == place.exercise)
      or (not has_opened_room
        and after.places.any(
          host => host.spot == :seated(room) and host.exercise == place.exercise
        ))
      or before.places.any(was => was.ticket == place.ticket and was.spot == place.spot)
    :seated(room) => (has_opened_room and first?.ticket == place.ticket)
      or before.places.any(
        was => was.ticket == place.ticket
          and (was.spot == place.spot or was.spot is :invited(to, _) and to == room)
      )
  })
}
