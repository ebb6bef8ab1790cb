// Opens and closes rooms, sends students back from them, and tells the people there what happens.
// Each instructor has one room at most, which stays open until an instructor ends it, even if it's
// empty.
import ./farewells
import ./line { Place, RoomNumber, Ticket }
import ./notes { Note, Shelf }
import ./notices { Role }
import ./refusal { Refusal }
import ./state { Room, State }
import ./wording

// ## Finding rooms, and who is in them

// Refuses the command if this instructor has no room.
pub fn room_of(state: State, instructor: Str) -> Room {
  state.rooms.get(instructor) else fail Refusal.no_room
}

// A student's place has their room's number. Returns that room's instructor, and the room.
pub fn with_number(state: State, number: RoomNumber) -> (Text, Room) {
  claim identical(state.rooms.row(result.0), some(result.1)) and result.1.number == number

  for row in state.rooms.all() {
    if row.value().number == number { return (row.key(), row.value()) }
  }

  panic("a student's room is open")
}

pub fn instructor_in(state: State, room: RoomNumber) -> Text {
  claim state.rooms.row(result)?.number == room

  with_number(state, room).0
}

// The student whose turn opened the room, if they're still seated there.
pub fn seated_first_student(state: State, room: Room) -> Place? {
  first = try state.line.place_of(try room.first_student)
  if first.spot == :seated(room.number) { first } else { none }
}

// Those who are in the room or invited to it, longest-waiting first.
pub fn members(state: State, room: RoomNumber) -> List<Place> {
  state.line.places.filter(place => place.room() == room)
}

pub fn member_tickets(state: State, room: RoomNumber) -> List<Ticket> {
  members(state, room).map(place => place.ticket)
}

pub fn seated(state: State, room: RoomNumber) -> List<Place> {
  state.line.places.filter(place => place.spot == :seated(room))
}

pub fn as_readers(places: [Place]) -> List<Role> { places.map(place => Role.student(place.ticket)) }

// ## Telling a room

// Tells the instructor and the seated students, apart from whoever it comes from.
pub fn tell(edit state: State, room: RoomNumber, from: Role, text: Str) {
  claim every reader: Role {
    state.notices.tells_nothing_new(old state.notices, reader) or is_in(old state, reader, room)
  }

  claim every place in state.line.places {
    if place.spot == :seated(room) and from != :student(place.ticket) {
      state.notices.text_for(:student(place.ticket), state.notices.latest) == text
    }
  }

  claim state.differs_only_in_notices(old state)

  present = as_readers(seated(state, room)) + [Role.instructor(instructor_in(state, room))]
  state.notices.tell(present.filter(person => person != from), text)
}

// Tells a student's room, if they had one, that they're gone. `was` is their place until now.
pub fn tell_of_exit(edit state: State, was: Place, from: Role) {
  if was.room() is some(room) { tell(edit state, room, from, "LEFT {was.name}") }
}

// The person is seated in this room, or it's their own.
spec fn is_in(state: State, person: Role, room: RoomNumber) -> Bool {
  match person {
    :instructor(name) => state.rooms.row(name)?.number == room
    :student(ticket) => any place in state.line.places {
      place.ticket == ticket and place.spot == :seated(room)
    }
  }
}

// Only an instructor's line has a space before its colon, since a student's name can't have one.
// But a student may be named "instructor", and "SAID instructor: grace: …" is easily misread.
pub fn say(edit state: State, speaker: Role, text: Str) {
  // **It stays in the room.** Nobody is told anything unless they're in a room with the speaker.
  claim every reader: Role {
    state.notices.tells_nothing_new(old state.notices, reader) or any room: RoomNumber {
      is_in(old state, speaker, room) and is_in(old state, reader, room)
    }
  }

  // An instructor with a room can always speak, and every student who is seated there is told.
  claim if speaker is :instructor(name) and old state.rooms.row(name) is some(own) {
    succeeds and every place in state.line.places {
      if place.spot == :seated(own.number) {
        state.notices.text_for(:student(place.ticket), state.notices.latest)
          == "SAID instructor {name}: {text}"
      }
    }
  }

  // What's said is kept nowhere but in that notice, and in a transcript if an instructor said it.
  claim state.differs_only_in_talk(old state)
  claim if speaker is :student(_) { state.differs_only_in_notices(old state) }
  claim every room: RoomNumber {
    earlier = (old state.transcripts).said_in(room)
    if speaker is :instructor(name) and old state.rooms.row(name)?.number == room {
      state.transcripts.said_in(room)
        == (earlier + ["SAID instructor {name}: {text}"]).last_items(20)
    } else {
      state.transcripts.said_in(room) == earlier
    }
  }

  match speaker {
    :instructor(name) => {
      room = room_of(state, name).number
      notice = "SAID instructor {name}: {text}"
      tell(edit state, room, speaker, notice)
      state.transcripts.add(room, notice)
    }
    :student(ticket) => {
      place = state.line.place_of(ticket) else fail Refusal.no_ticket
      :seated(room) = place.spot else fail Refusal.no_room
      tell(edit state, room, speaker, "SAID {place.name}: {text}")
    }
  }
}

// ## Opening and closing

// The two are on the same exercise, and the errors that are saved under their tickets are similar.
pub spec fn is_alike(state: State, first: Place, guest: Place) -> Bool {
  guest.exercise == first.exercise
    and state.saved_question(first.ticket) is some(firsts)
    and state.saved_question(guest.ticket) is some(guests)
    and state.rarity().is_similar(firsts.words, guests.words)
}

pub fn open(edit state: State, instructor: Str, now: Moment) {
  spec before = old state.line.places

  // Whoever is first in line, apart from those in rooms, is now in this instructor's.
  claim if succeeds {
    before.find_where(place => place.spot is not :seated(_)) is some(first)
      and state.rooms.row(instructor) is some(opened)
      and state.line.places[first].spot == :seated(opened.number)
      and opened.first_student == before[first].ticket
      and not opened.is_locked
  }

  // **Who is invited.** Exactly those with no other room or invitation, who are on the first
  // student's exercise, and whose own saved error is like that student's. Nobody else is moved.
  claim if succeeds {
    before.find_where(place => place.spot is not :seated(_)) is some(first)
      and state.rooms.row(instructor) is some(opened)
      and every i, was in before {
        i == first
          or state.line.places[i].spot
            == if was.spot is :waiting and is_alike(old state, before[first], was) {
              :invited(opened.number, now)
            } else {
              was.spot
            }
      }
  }

  // A free instructor gets a room, unless nobody is waiting or the first student is deciding.
  claim succeeds
    == (old state.rooms.row(instructor) is none
      and before.find_where(place => place.spot is not :seated(_)) is some(first)
      and not (before[first].spot is :invited(_, at) and at <= now < at + 30s))

  claim line.keeps_every_place(before, state.line.places)
  claim state.tells_no_former_student(old state)

  if state.rooms.has(instructor) { fail Refusal.busy }
  errors = state.errors_in_line()
  rarity = state.rarity()
  state.last_room += 1
  room = state.last_room
  ticket = state.line.open_room(room, now, errors, rarity)
  guests = members(state, room).filter(place => not place.is_seated())
  state.rooms.insert(instructor, Room {
    number: room,
    last_notes: Map.of_pairs([(ticket, state.notebook.last_number)]),
    first_student: ticket,
    invited: Set.of(guests.map(guest => guest.ticket)),
  })

  state.notices.tell(
    [:student(ticket)],
    "TURN it's your turn: you're in room {room} with {instructor}",
  )
  prove state.tells_no_former_student(old state)
  prove every place in state.line.places {
    any was in old state.line.places { was.ticket == place.ticket }
  }

  headline = wording.headline(state.question(ticket).error)
  prove every guest in guests {
    any was in before { was.ticket == guest.ticket }
  }

  state.notices.tell(as_readers(guests), wording.invitation(room, instructor, headline))
}

// Whoever is still in the room or invited to it goes back to waiting.
pub fn close(edit state: State, instructor: Str) {
  claim line.keeps_every_place(old state.line.places, state.line.places)
  claim state.tells_no_former_student(old state)
  claim if old state.rooms.row(instructor) is some(closed) {
    succeeds
      and state.rooms.row(instructor) is none
      and line.sends_back(
        old state.line.places,
        state.line.places,
        was => line.is_seated_or_invited(was, closed.number),
      )
  } else {
    fails
  }

  room = room_of(state, instructor)
  remaining = members(state, room.number)
  state.line.send_back_from(room.number)
  state.notices.tell(
    as_readers(remaining),
    "CLOSED room {room.number} has closed, and you keep your place",
  )
  offer_missed_notes(edit state, room, remaining)
  state.rooms.remove(instructor)
  state.transcripts.forget(room.number)
}

// Ends the wait of those who are seated, leaves a note and closes the room. The first student may
// have been split off, so the note is filed under the problem of the longest-waiting one who is
// seated, or else of the last to leave.
pub fn solve(edit state: State, instructor: Str, advice: Str) -> Note {
  claim if succeeds {
    old state.rooms.row(instructor) is some(solved)
      and line.solves(old state.line.places, state.line.places, solved.number)
  }

  // The note is saved, under the error of the longest-waiting student who was helped.
  claim if succeeds {
    identical(state.notebook.note(result.number), some(result)) and result.advice == advice
  }

  claim if succeeds
      and old state.rooms.row(instructor) is some(solved)
      and (old state.line.places).first_where(was => was.spot == :seated(solved.number))
        is some(first) {
    result.problem.exercise == first.exercise
      and (old state).saved_question(first.ticket) is some(asked)
      and identical(result.problem.words, asked.words)
  }

  // **Being cut off doesn't cost the solution.** It's kept under the code of each who was helped.
  claim if succeeds
      and old state.line.places.size <= line.max_students
      and old state.rooms.row(instructor) is some(solved) {
    every was in old state.line.places {
      if was.spot == :seated(solved.number) {
        farewells.is_kept(state, old state, was.ticket, "SOLVED by {instructor}: {advice}")
      }
    }
  }

  claim if succeeds { state.notebook.last_number > old state.notebook.last_number }
  claim state.has_only_questions_of(old state)
  claim if succeeds {
    any offer_to_those_waiting(_, offered) returned _ { identical(offered, result) }
  }

  claim state.tells_no_former_student(old state)

  room = room_of(state, instructor)
  helped = seated(state, room.number)
  problem = helped.first().map(place => state.problem(place))
    else (room.last_to_leave else fail Refusal.empty)
  note = state.notebook.add(problem, instructor, advice)
  farewells.say(edit state, helped, "SOLVED by {instructor}: {advice}")
  state.remove_students_seated_in(room.number)
  prove every place in state.line.places {
    any was in old state.line.places { was.ticket == place.ticket }
  }

  close(edit state, instructor)
  offer_to_those_waiting(edit state, note)
  note
}

// Some students asked while the room was open, or didn't join it.
fn offer_to_those_waiting(edit state: State, note: Note) {
  // It's offered to just those outside a room whose own saved error is like the note's.
  claim every place in state.line.places {
    if place.spot is not :seated(_)
        and (old state).saved_question(place.ticket) is some(asked)
        and notes.is_about(note, place.exercise, asked.words, (old state).rarity()) {
      state.notices.text_for(:student(place.ticket), state.notices.latest) == "NOTE {note.text()}"
    } else {
      state.notices.tells_nothing_new(old state.notices, :student(place.ticket))
    }
  }

  claim state.tells_no_former_student(old state)

  rarity = state.rarity()
  suited = state.line.places.filter(place => {
    not place.is_seated() and note.suits(state.problem(place), rarity)
  })

  state.notices.tell(as_readers(suited), "NOTE {note.text()}")
}

// ## Sending students back

pub type Reason = declined | split_off | withdrawn

// Sends one student back to wait, from a room that they're seated in or invited to. `was` is their
// place until now. The reason only changes who is told what. As after `close` and `solve`, the
// command then looks for their next room, with `guests.invite`.
pub fn send_back(edit state: State, was: Place, reason: Reason) {
  proved require state.line.places.has(was) and was.spot is not :waiting

  // They wait where they always stood, and nobody else is moved.
  claim line.sends_back(
    old state.line.places,
    state.line.places,
    place => place.ticket == was.ticket,
  )
  claim state.tells_no_former_student(old state)

  (instructor, room) = with_number(state, was.room() else panic("the student has a room"))
  student = Role.student(was.ticket)
  state.line.send_back(was.ticket)

  match reason {
    :declined => {}  // They get their status as a reply.
    :split_off => {
      number = state.line.number_in_line(was.ticket)
      state.notices.tell(
        [student],
        "SPLIT {instructor} thinks that your problem is different. You keep your place, number {number} in line",
      )
    }
    :withdrawn => state.notices.tell(
      [student],
      "WITHDRAWN your invitation to room {room.number} no longer fits, and you keep your place",
    )
  }

  offer_missed_notes(edit state, room, [was])

  // The room hears LEFT, apart from whoever did it. Only the instructor hears of an invitation
  // that's turned down.
  match reason {
    :declined if not was.is_seated() =>
      state.notices.tell([:instructor(instructor)], "DECLINED {was.name}")
    :declined | :withdrawn => tell_of_exit(edit state, was, student)
    :split_off => tell_of_exit(edit state, was, :instructor(instructor))
  }
}

// A student isn't told of new notes while they're seated. So if they're sent back, they get those
// of their closest that were left meanwhile. `sent_back` has their places as they were in the room.
fn offer_missed_notes(edit state: State, room: Room, sent_back: [Place]) {
  claim state.differs_only_in_notices(old state)
  claim every reader: Role {
    state.notices.tells_nothing_new(old state.notices, reader)
      or any was in sent_back { was.is_seated() and reader == :student(was.ticket) }
  }

  away = sent_back.filter(was => {
    was.is_seated() and room.was_seated_before(was.ticket, state.notebook.last_number)
  })

  if away.is_empty() { return }  // Rarity is slow to work out.
  rarity = state.rarity()

  // In old data, a room's students may be on different exercises.
  for exercise in Set.of(away.map(place => place.exercise)) {
    shelf = Shelf(state.notebook.on(exercise), rarity)
    for place in away {
      if place.exercise != exercise { continue }
      for note in shelf.offers(state.problem(place)) {
        if room.was_seated_before(place.ticket, note.number) {
          state.notices.tell([:student(place.ticket)], "NOTE {note.text()}")
        }
      }
    }
  }
}
