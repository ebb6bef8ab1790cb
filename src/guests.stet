// Invites students to rooms that are already open.
import ./fairness
import ./line { Place, RoomNumber, Ticket }
import ./notes { Problem }
import ./notices { Role }
import ./rooms
import ./similarity { Rarity }
import ./state { Room, State }
import ./wording
import ./words { Words }

spec fn takes_guests(state: State, instructor: Str) -> Bool {
  state.rooms.row(instructor) is some(room)
    and not room.is_locked
    and any first in state.line.places {
      room.first_student == first.ticket and first.spot == :seated(room.number)
    }
}

// This instructor's room takes guests, and suits the student.
spec fn would_have(state: State, instructor: Str, guest: Place) -> Bool {
  takes_guests(state, instructor)
    and state.rooms.row(instructor) is some(room)
    and suits(state, room, guest)
}

// The student is new to the room, and is like its first student, who is still seated there.
spec fn suits(state: State, room: Room, guest: Place) -> Bool {
  not room.invited.has(guest.ticket) and any first in state.line.places {
    room.first_student == first.ticket
      and first.spot == :seated(room.number)
      and rooms.is_alike(state, first, guest)
  }
}

// Whoever has moved was waiting, and is now invited to a room that would have them.
spec fn only_invites_suited(before: State, after: State, now: Moment) -> Bool {
  line.keeps_every_place(before.line.places, after.line.places)
    and every i, was in before.line.places {
      after.line.places[i].spot == was.spot
        or (was.spot is :waiting and any instructor: Text {
          would_have(before, instructor, was)
            and before.rooms.row(instructor) is some(room)
            and after.line.places[i].spot == :invited(room.number, now)
        })
    }
}

// Only these students have been told anything, and instructors that one of them is invited.
spec fn only_tells_of(before: State, after: State, tickets: [Ticket]) -> Bool {
  every reader: Role {
    every number: Int {
      text = after.notices.text_for(reader, number)
      text is none
        or text == before.notices.text_for(reader, number)
        or any guest in before.line.places {
          tickets.has(guest.ticket)
            and (reader == :student(guest.ticket)
              or reader is :instructor(_) and text == "GUEST {guest.name} is invited")
        }
    }
  }
}

// A room that takes guests. `problem` is its first student's.
data Opening { instructor: Text, room: Room, problem: Problem }

spec fn Opening.is_in(self, state: State) -> Bool {
  identical(state.rooms.row(@instructor), some(@room))
    and not @room.is_locked
    and any first in state.line.places {
      @room.first_student == first.ticket
        and first.spot == :seated(@room.number)
        and first.exercise == @problem.exercise
        and state.saved_question(first.ticket) is some(asked)
        and identical(asked.words, @problem.words)
    }
}

spec fn Opening.suits(self, state: State, guest: Place) -> Bool {
  @problem.exercise == guest.exercise
    and not @room.invited.has(guest.ticket)
    and state.saved_question(guest.ticket) is some(asked)
    and state.rarity().is_similar(@problem.words, asked.words)
}

fn opening_with(state: State, instructor: Str) -> Opening? {
  claim if result is some(found) { found.instructor == instructor and found.is_in(state) }
  claim (result is not none) == takes_guests(state, instructor)

  room = try state.rooms.get(instructor)
  if room.is_locked { return none }
  first = try rooms.seated_first_student(state, room)
  Opening { instructor, room, problem: state.problem(first) }
}

fn all_openings(state: State) -> List<Opening> {
  claim every opening in result { opening.is_in(state) }
  claim every instructor: Text {
    if takes_guests(state, instructor) {
      any opening in result { opening.instructor == instructor }
    }
  }

  state.rooms.all().keys().filter_map(instructor => opening_with(state, instructor))
}

// The room suits the student if their errors are similar too.
fn Opening.may_suit(self, place: Place) -> Bool {
  @problem.exercise == place.exercise and not @room.invited.has(place.ticket)
}

// Of equally close rooms, this is the newest.
fn closest(openings: [Opening], place: Place, error: Words, rarity: Rarity) -> Opening? {
  claim if result is some(best) {
    (any opening in openings { identical(opening, best) })
      and best.may_suit(place)
      and rarity.is_similar(best.problem.words, error)
  }

  claim every other in openings {
    if other.may_suit(place) and rarity.is_similar(other.problem.words, error) {
      result is some(best)
        and (rarity.likeness(best.problem.words, error), best.room.number)
          >= (rarity.likeness(other.problem.words, error), other.room.number)
    }
  }

  openings
    .filter(opening => opening.may_suit(place) and rarity.is_similar(opening.problem.words, error))
    .max_by(opening => (rarity.likeness(opening.problem.words, error), opening.room.number))
}

// Invites each of these students who is now waiting to the closest room that takes guests and suits
// them, if there's one. Their other notices have to come first, so call this after telling them.
pub fn invite(edit state: State, tickets: [Ticket], now: Moment) {
  // **Who is invited.** It's only to a room that would have them, and none of these students is
  // left waiting if there's one.
  claim only_invites_suited(old state, state, now)
  claim every i, was in old state.line.places {
    if tickets.has(was.ticket) and any instructor: Text { would_have(old state, instructor, was) } {
      state.line.places[i].spot is not :waiting
    }
  }

  // Nobody else is moved, and no room is opened, closed or locked.
  claim line.sends_on(
    old state.line.places,
    state.line.places,
    now,
    was => was.spot is :waiting and tickets.has(was.ticket),
  )
  claim fairness.lets_in_only_guests(old state.line, state.line, has_opened_room: false)
  claim state.has_rooms_of(old state)

  claim only_tells_of(old state, state, tickets)
  claim state.tells_no_former_student(old state)
  claim if tickets.size == 1 { state.notices.latest <= old state.notices.latest + 2 }

  openings = all_openings(state)
  prove every was in state.line.places {
    every opening in openings { opening.suits(state, was) == suits(state, opening.room, was) }
  }

  prove every was in state.line.places {
    every instructor: Text {
      if would_have(state, instructor, was) {
        any opening in openings { opening.suits(state, was) }
      }
    }
  }

  invite_to_closest(edit state, tickets, openings, now)
}

// Invitations that are already out still stand.
pub fn lock(edit state: State, instructor: Str) -> RoomNumber {
  room = rooms.room_of(state, instructor)
  if not room.is_locked {
    state.rooms.put(instructor, Room { ..room, is_locked: true })
  }

  room.number
}

pub fn unlock(edit state: State, instructor: Str, now: Moment) -> RoomNumber {
  claim line.sends_on(old state.line.places, state.line.places, now, was => was.spot is :waiting)

  // If it was locked, it invites exactly those who are waiting and whom it suits.
  claim if old state.rooms.row(instructor) is some(own) {
    succeeds and every i, was in old state.line.places {
      is_invited = own.is_locked and was.spot is :waiting and suits(old state, own, was)
      state.line.places[i].spot == if is_invited { :invited(own.number, now) } else { was.spot }
    }
  }

  claim fairness.lets_in_only_guests(old state.line, state.line, has_opened_room: false)
  claim state.tells_no_former_student(old state)

  room = rooms.room_of(state, instructor)
  if not room.is_locked { return room.number }
  state.rooms.put(instructor, Room { ..room, is_locked: false })

  if opening_with(state, instructor) is some(opening) {
    everyone = state.line.places.map(place => place.ticket)
    prove every was in state.line.places { everyone.has(was.ticket) }

    invite_to_closest(edit state, everyone, [opening], now)
  }

  room.number
}

fn invite_to_closest(edit state: State, tickets: [Ticket], openings: [Opening], now: Moment) {
  proved require every opening in openings { opening.is_in(state) }
  spec before = old state.line.places

  claim line.keeps_every_place(before, state.line.places)
  claim fairness.lets_in_only_guests(old state.line, state.line, has_opened_room: false)
  claim every i, was in before {
    state.line.places[i].spot == was.spot
      or (was.spot is :waiting and tickets.has(was.ticket) and any opening in openings {
        opening.suits(old state, was)
          and state.line.places[i].spot == :invited(opening.room.number, now)
      })
  }

  claim every i, was in before {
    every opening in openings {
      if tickets.has(was.ticket) and opening.suits(old state, was) {
        state.line.places[i].spot is not :waiting
      }
    }
  }

  claim only_tells_of(old state, state, tickets)
  claim state.has_rooms_of(old state)
  claim if tickets.size == 1 { state.notices.latest <= old state.notices.latest + 2 }

  hopefuls = state.line.places.filter(place => {
    place.spot is :waiting
      and tickets.has(place.ticket)
      and openings.any(opening => opening.may_suit(place))
  })

  if hopefuls.is_empty() { return }  // Rarity is slow to work out.
  prove every j in 0..hopefuls.size {
    every i in 0..j { hopefuls[i].ticket < hopefuls[j].ticket }
  }

  prove if tickets.size == 1 and hopefuls.size > 1 { hopefuls[0].ticket == hopefuls[1].ticket }
  rarity = state.rarity()
  for at, place in hopefuls {
    invariant line.keeps_every_place(before, state.line.places)
    invariant every i, was in before {
      state.line.places[i].spot == was.spot
        or (was.spot is :waiting and tickets.has(was.ticket) and any opening in openings {
          opening.suits(old state, was)
            and state.line.places[i].spot == :invited(opening.room.number, now)
        })
    }

    invariant every i, was in before {
      every opening in openings {
        if hopefuls[..at].has(was) and opening.suits(old state, was) {
          state.line.places[i].spot is not :waiting
        }
      }
    }

    invariant only_tells_of(old state, state, tickets)
    invariant state.has_rooms_of(old state)
    invariant state.notices.latest <= old state.notices.latest + 2 * at

    opening = closest(openings, place, state.question(place.ticket).words, rarity) else continue
    prove opening.suits(old state, place)
    prove every was in before {
      if was.ticket == place.ticket { was == place }
    }

    send_invitation(edit state, place, opening, now)
  }

  prove every opening in openings {
    any host in state.line.places {
      host.spot == :seated(opening.room.number) and host.exercise == opening.problem.exercise
    }
  }
}

fn send_invitation(edit state: State, place: Place, opening: Opening, now: Moment) {
  claim state.notices.latest <= old state.notices.latest + 2

  state.line.invite(place.ticket, opening.room.number, now)
  _ = state.rooms.update(opening.instructor, room => room.add_invited(place.ticket, state.line))
  state.notices.tell(
    [:student(place.ticket)],
    wording.invitation(opening.room.number, opening.instructor, opening.problem.headline),
  )
  state.notices.tell([:instructor(opening.instructor)], "GUEST {place.name} is invited")
}
