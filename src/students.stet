// The students' commands. Each returns its reply. Those that change the State edit a draft, which
// is discarded if they're refused.
import ./fairness
import ./guests
import ./line { Place, Ticket }
import ./notes { Note, Problem }
import ./notices { Notices, Role }
import ./protocol { Amend, Ask, StudentCommand }
import ./refusal { Refusal }
import ./rooms
import ./state { Question, State }
import ./transcripts { Transcripts }
import ./withdrawals
import ./wording
import ./words

pub fn ask(edit state: State, request: Ask, code: Str, now: Moment) -> (Ticket, Text) {
  claim if succeeds {
    newcomer = Place { ticket: result.0, name: request.name, exercise: request.exercise }
    line.sends_on(
      old state.line.places + [newcomer],
      state.line.places,
      now,
      was => was.ticket == result.0,
    )
      and state.saved_question(result.0) is some(saved)
      and identical(saved.words, words.to_compare(request.error))
  }

  // Notes are looked up by that same exercise and error.
  claim if succeeds {
    any notes_for(_, sought) returned _ {
      sought.exercise == request.exercise
        and identical(sought.words, words.to_compare(request.error))
    }
  }

  // The instructors are told, but not the code, and no other student is told anything.
  spec asked =
    "ASKED {request.name}, exercise {request.exercise}: {wording.headline(request.error)}"
  claim if succeeds {
    any Notices.tell_instructors(_, text) returned _ { text == asked }
  }

  claim every reader: Role {
    if succeeds and reader is :instructor(_) {
      every number: Int {
        text = state.notices.text_for(reader, number)
        text is none
          or text == (old state.notices).text_for(reader, number)
          or text == asked
          or text == "GUEST {request.name} is invited"
      }
    } else {
      (succeeds and reader == :student(result.0))
        or state.notices.tells_nothing_new(old state.notices, reader)
    }
  }

  claim if succeeds { state.keeps_questions_except(old state, result.0) }
  claim state.notices.latest <= old state.notices.latest + 3
  claim identical(state.notebook, old state.notebook) and state.has_rooms_of(old state)

  ticket = state.add_student(request.name, request.exercise, request.error, code)
  place = state.line.place_of(ticket) else panic("the student has just joined")
  problem = state.problem(place)
  state.notices.tell_instructors(
    "ASKED {place.name}, exercise {place.exercise}: {problem.headline}"
  )
  guests.invite(edit state, [ticket], now)

  way_back = "if you're cut off, connect again and send RESUME {code}"
  (ticket, wording.listing([way_back], notes_and_status(state, ticket, problem)))
}

pub fn amend(edit state: State, ticket: Ticket, request: Amend, now: Moment) -> Text {
  spec before = old state.line.places

  claim succeeds
    == (words.to_compare(request.error).size <= 300 and any place in before {
      place.ticket == ticket
        and (place.spot is not :seated(_)
          or (place.exercise == request.exercise
            and (old state).saved_question(ticket)?.words == words.to_compare(request.error)))
    })

  claim if fails { identical(state, old state) }

  // **No place is lost or gained,** and no seat.
  claim state.line.places.size == before.size and every i, place in before {
    after = state.line.places[i]
    after.ticket == place.ticket
      and after.name == place.name
      and (after.spot == place.spot
        or (place.spot is not :seated(_) and after.spot is not :seated(_)))
  }

  // Nobody else is moved.
  claim every i, place in before { place.ticket == ticket or state.line.places[i] == place }

  // **Just their own question is replaced,** and it keeps its code.
  claim every i, place in before {
    state.line.places[i].exercise
      == if succeeds and place.ticket == ticket { request.exercise } else { place.exercise }
  }

  claim state.keeps_questions_except(old state, ticket)
  claim if succeeds {
    state.saved_question(ticket) is some(saved)
      and saved.error == request.error
      and identical(saved.words, words.to_compare(request.error))
      and (old state).saved_question(ticket)?.code_hash == saved.code_hash
  }

  claim if succeeds {
    any notes_for(_, sought) returned _ {
      sought.exercise == request.exercise
        and identical(sought.words, words.to_compare(request.error))
    }
  }

  claim fairness.lets_in_only_guests(old state.line, state.line, has_opened_room: false)
  claim state.tells_no_former_student(old state)
  claim identical(state.notebook, old state.notebook) and state.has_rooms_of(old state)

  was = state.line.place_of(ticket) else fail Refusal.no_ticket
  asked = state.question(ticket)
  question = Question(request.error, asked.code_hash)
  has_changed = request.exercise != was.exercise or question.words != asked.words
  if has_changed and was.is_seated() { fail Refusal.seated }

  state.amend(ticket, request.exercise, question)
  place = Place { ..was, exercise: request.exercise }
  problem = state.problem(place)
  state.notices.tell_instructors(
    "AMENDED {place.name}, exercise {place.exercise}: {problem.headline}"
  )

  prove state.tells_no_former_student(old state)
  prove every other in state.line.places {
    any known in before { known.ticket == other.ticket }
  }

  if has_changed { withdrawals.withdraw_unless_it_fits(edit state, place) }
  guests.invite(edit state, [ticket], now)
  notes_and_status(state, ticket, problem)
}

fn notes_and_status(state: State, ticket: Ticket, problem: Problem) -> Text {
  var details = notes_for(state, problem).map(note => "note {note.text()}")
  if not details.is_empty() { details.push("if that solves it, please LEAVE") }
  wording.listing(details, status(state, ticket))
}

fn notes_for(state: State, problem: Problem) -> List<Note> {
  // Of all the saved notes, one on a like error in this exercise is offered unless three others
  // rank above it.
  claim every number: Int {
    if state.notebook.note(number) is some(note)
        and notes.is_about(note, problem.exercise, problem.words, state.rarity()) {
      (any offer in result { identical(offer, note) })
        or (result.size == 3
          and every offer in result { notes.ranks_no_lower(offer, note, problem, state.rarity()) })
    }
  }

  notes.offers(state.notebook.on(problem.exercise), problem, state.rarity())
}

pub fn status(state: State, ticket: Ticket) -> Text {
  place = state.line.place_of(ticket) else fail Refusal.no_ticket
  in_line = "OK you're number {state.line.number_in_line(ticket)} in line"
  match place.spot {
    :waiting => in_line
    :invited(room, _) =>
      "{in_line}, and invited to room {room} with {rooms.instructor_in(state, room)}"
    :seated(room) => {
      others = rooms.seated(state, room).filter(other => other.ticket != ticket)
      names = [rooms.instructor_in(state, room)] + others.map(other => other.name)
      "OK you're in room {room} with {names.join(", ")}"
    }
  }
}

// The student is invited to a room, or is seated in one that their own turn didn't open.
spec fn is_guest(state: State, place: Place) -> Bool {
  match place.spot {
    :waiting => false
    :invited(_, _) => true
    :seated(number) => every instructor: Text {
      if state.rooms.row(instructor) is some(room) and room.number == number {
        room.first_student != place.ticket
      }
    }
  }
}

pub fn run(edit state: State, ticket: Ticket, command: StudentCommand, now: Moment) -> Text {
  spec before = old state.line.places

  // All that each command does to the line. A new one has to say so too.
  claim if succeeds {
    match command {
      :accept => line.keeps_every_place(before, state.line.places) and every i, was in before {
        state.line.places[i].spot
          == if was.ticket == ticket and was.spot is :invited(room, _) {
            :seated(room)
          } else {
            was.spot
          }
      }
      :decline => line.sends_on(before, state.line.places, now, was => was.ticket == ticket)
      :leave => state.line.places == before.filter(was => was.ticket != ticket)
    }
  }

  // **A guest can always get out,** whoever else has gone.
  claim if command is :decline
      and (any was in before { was.ticket == ticket and is_guest(old state, was) }) {
    succeeds
  }

  // Whatever a student does, everyone else stays as they were, and so do the notes.
  claim every other in before { other.ticket == ticket or state.line.places.has(other) }
  claim identical(state.notebook, old state.notebook)
  claim state.has_only_questions_of(old state)

  // **An old code can't act on anyone, or hear anything new.**
  claim if every was in before { was.ticket != ticket } { fails and identical(state, old state) }
  claim state.tells_no_former_student(old state)

  claim never uses Transcripts.said_in except [accept]

  place = state.line.place_of(ticket) else fail Refusal.no_ticket
  match command {
    :accept => accept(edit state, place)
    :decline => decline(edit state, place, now)
    :leave => leave(edit state, place)
  }
}

fn accept(edit state: State, place: Place) -> Text {
  // Apart from their status, they're shown just the transcript of the room that invited them.
  claim if succeeds and (old state.line.places).has(place) {
    place.spot is :invited(to, _)
      and result == wording.recap((old state.transcripts).said_in(to), status(state, place.ticket))
  }

  room = state.line.accept(place.ticket)
  last_note = state.notebook.last_number
  _ = state.rooms.update(rooms.instructor_in(state, room), open => {
    open.last_notes[place.ticket] = last_note
  })

  headline = wording.headline(state.question(place.ticket).error)
  rooms.tell(edit state, room, :student(place.ticket), "JOINED {place.name}: {headline}")
  wording.recap(state.transcripts.said_in(room), status(state, place.ticket))
}

// A DECLINE that arrives just as the student's own turn comes is refused, so it can't cost them
// that.
fn decline(edit state: State, place: Place, now: Moment) -> Text {
  proved require state.line.places.has(place)

  claim line.keeps_every_place(old state.line.places, state.line.places)
  claim if succeeds {
    line.sends_on(old state.line.places, state.line.places, now, was => was.ticket == place.ticket)
  }

  claim fairness.lets_in_only_guests(old state.line, state.line, has_opened_room: false)

  claim if is_guest(old state, place) { succeeds }

  // Nobody can decline a room that records them as its first student, or with no room or
  // invitation.
  claim if succeeds {
    place.spot is :invited(_, _) or any instructor: Text {
      old state.rooms.row(instructor) is some(open)
        and place.spot == :seated(open.number)
        and open.first_student != place.ticket
    }
  }

  (_, room) = rooms.with_number(state, place.room() else fail Refusal.uninvited)
  if place.is_seated() and room.first_student == place.ticket { fail Refusal.uninvited }

  rooms.send_back(edit state, place, :declined)
  guests.invite(edit state, [place.ticket], now)
  status(state, place.ticket)
}

fn leave(edit state: State, place: Place) -> Text {
  if place.spot is :seated(number) {
    problem = state.problem(place)
    _ = state.rooms.update(rooms.instructor_in(state, number), open => {
      open.last_to_leave = problem
    })
  }

  state.remove_student(place.ticket)
  rooms.tell_of_exit(edit state, place, :student(place.ticket))
  "OK you've left the line"
}
