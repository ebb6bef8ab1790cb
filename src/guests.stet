// Invites students to rooms that are already open.
import ./line { Place, RoomNumber, Ticket }
import ./notes { Problem }
import ./refusal { Refusal }
import ./similarity { Rarity }
import ./state { Room, State }
import ./wording
import ./words { Words }

// A room that takes guests. `problem` is its first student's.
data Opening { instructor: Text, room: Room, problem: Problem }

fn opening_with(state: State, instructor: Str) -> Opening? {
  room = try state.rooms.get(instructor)
  first = try state.line.place_of(try room.first_student)
  if room.is_locked or first.spot != :seated(room.number) { return none }
  Opening { instructor, room, problem: state.problem(first) }
}

// The room suits the student if their errors are similar too.
fn Opening.may_suit(self, place: Place) -> Bool {
  @problem.exercise == place.exercise and not @room.invited.has(place.ticket)
}

// Of equally close rooms, this is the newest.
fn closest(openings: [Opening], place: Place, error: Words, rarity: Rarity) -> Opening? {
  openings
    .filter(opening => opening.may_suit(place) and rarity.is_similar(opening.problem.words, error))
    .max_by(opening => (rarity.likeness(opening.problem.words, error), opening.room.number))
}

// Invites each of these students who is now waiting to the closest room that takes guests and suits
// them, if there's one. Their other notices come first, so it's the last thing that a command does.
pub fn invite(edit state: State, tickets: [Ticket], now: Moment) {
  openings = state.rooms.all().keys().filter_map(instructor => opening_with(state, instructor))
  invite_to_closest(edit state, tickets, openings, now)
}

// Invitations that are already out still stand.
pub fn lock(edit state: State, instructor: Str) -> RoomNumber {
  room = state.rooms.get(instructor) else fail Refusal.no_room
  if not room.is_locked {
    state.rooms.put(instructor, Room { ..room, is_locked: true })
  }

  room.number
}

pub fn unlock(edit state: State, instructor: Str, now: Moment) -> RoomNumber {
  room = state.rooms.get(instructor) else fail Refusal.no_room
  if not room.is_locked { return room.number }
  state.rooms.put(instructor, Room { ..room, is_locked: false })
  if opening_with(state, instructor) is some(opening) {
    everyone = state.line.places.map(place => place.ticket)
    invite_to_closest(edit state, everyone, [opening], now)
  }

  room.number
}

fn invite_to_closest(edit state: State, tickets: [Ticket], openings: [Opening], now: Moment) {
  hopefuls = state.line.places.filter(place => {
    place.spot is :waiting
      and tickets.has(place.ticket)
      and openings.any(opening => opening.may_suit(place))
  })

  if hopefuls.is_empty() { return }  // Rarity is slow to work out.
  rarity = state.rarity()
  for place in hopefuls {
    opening = closest(openings, place, state.question(place.ticket).words, rarity) else continue
    send_invitation(edit state, place, opening, now)
  }
}

fn send_invitation(edit state: State, place: Place, opening: Opening, now: Moment) {
  state.line.invite(place.ticket, opening.room.number, now)
  _ = state.rooms.update(opening.instructor, room => room.add_invited(place.ticket, state.line))
  state.notices.tell(
    [:student(place.ticket)],
    wording.invitation(opening.room.number, opening.instructor, opening.problem.headline),
  )
  state.notices.tell([:instructor(opening.instructor)], "GUEST {place.name} is invited")
}
