// The instructors' commands. Each returns its reply.
import ./fairness
import ./farewells
import ./guests
import ./line { Place }
import ./protocol { InstructorCommand, InstructorQuery }
import ./refusal { Refusal }
import ./rooms
import ./state { State }
import ./wording

pub fn status(state: State, instructor: Str) -> Text {
  room = state.rooms.get(instructor) else {
    waiting = state.line.places.count(place => not place.is_seated())
    return "OK {instructor}, you have no room open, and {waiting} waiting"
  }

  lock = if room.is_locked { ", which is locked" } else { "" }
  wording.listing(
    rooms.members(state, room.number).map(place => summary(state, place)),
    "OK {instructor}, you're in room {room.number}{lock}",
  )
}

pub fn look_up(state: State, query: InstructorQuery) -> Text {
  match query {
    :line => wording.listing(
      state.line.places.map(place => summary(state, place)),
      "OK {state.line.places.size} in line",
    )
    :notes(exercise) => {
      found = state.notebook.on(exercise)
      wording.listing(
        found.map(note => "note {note.text()}"),
        "OK {found.size.with_noun("note", "notes")} on exercise {exercise}",
      )
    }
    :show(name) => {
      place = find_student(state, name)
      error = state.question(place.ticket).error
      wording.listing(
        error.lines().map(text => copy text),
        "OK {place.name} is on exercise {place.exercise}",
      )
    }
  }
}

pub fn run(edit state: State, instructor: Str, command: InstructorCommand, now: Moment) -> Text {
  spec before = old state.line.places

  // What each command does to the line. A new one has to say so too.
  claim if succeeds {
    match command {
      :next => line.keeps_every_place(before, state.line.places)
      :unlock => line.sends_on(before, state.line.places, now, was => was.spot is :waiting)
      :split(name) => (old state).place_named(name) is some(named)
        and line.sends_on(before, state.line.places, now, was => was.ticket == named.ticket)
      :close(whose) => old state.rooms.row(whose else instructor) is some(room)
        and line.sends_on(
          before,
          state.line.places,
          now,
          was => line.is_seated_or_invited(was, room.number),
        )
      :solve(_) => old state.rooms.row(instructor) is some(room)
        and line.sends_on(
          before.filter(was => was.spot != :seated(room.number)),
          state.line.places,
          now,
          was => line.is_seated_or_invited(was, room.number),
        )
      :lock | :forget(_) => state.line.places == before
      :drop(name) => (old state).place_named(name) is some(named)
        and state.line.places == before.filter(was => was.ticket != named.ticket)
    }
  }

  claim if succeeds {
    fairness.lets_in_only_guests(old state.line, state.line, command is :next)
  }

  // Nobody goes unless they're dropped, or were seated in a room that left a note.
  claim if succeeds {
    every was in before {
      (any place in state.line.places { place.ticket == was.ticket }) or match command {
        :drop(name) => (old state).place_named(name)?.ticket == was.ticket
        :solve(_) => old state.rooms.row(instructor) is some(room)
          and was.spot == :seated(room.number)
          and state.notebook.last_number > old state.notebook.last_number
        else => false
      }
    }
  }

  claim state.has_only_questions_of(old state)
  claim state.tells_no_former_student(old state)

  // A note only goes when an instructor forgets it by its number.
  claim every number: Int {
    if (old state.notebook).note(number) is some(note) and command != :forget(number) {
      identical(state.notebook.note(number), some(note))
    }
  }

  match command {
    :next => {
      rooms.open(edit state, instructor, now)
      status(state, instructor)
    }
    :lock => "OK room {guests.lock(edit state, instructor)} is locked"
    :unlock => "OK room {guests.unlock(edit state, instructor, now)} is unlocked"
    :split(name) => split_off(edit state, instructor, name, now)
    :close(whose) => close(edit state, instructor, whose else instructor, now)
    :solve(advice) => solve(edit state, instructor, advice, now)
    :forget(number) => {
      state.notebook.forget(number)
      "OK note {number} is gone"
    }
    :drop(name) => drop_student(edit state, instructor, name)
  }
}

fn split_off(edit state: State, instructor: Str, name: Str, now: Moment) -> Text {
  claim line.keeps_every_place(old state.line.places, state.line.places)
  claim fairness.lets_in_only_guests(old state.line, state.line, has_opened_room: false)
  claim state.tells_no_former_student(old state)

  // The student who is named waits again, if they're in this instructor's room or invited to it.
  claim if (old state).place_named(name) is some(named)
      and old state.rooms.row(instructor) is some(own)
      and line.is_seated_or_invited(named, own.number) {
    succeeds
      and line.sends_on(
        old state.line.places,
        state.line.places,
        now,
        was => was.ticket == named.ticket,
      )
  } else {
    fails
  }

  room = rooms.room_of(state, instructor)
  place = find_student(state, name)
  if place.room() != room.number { fail Refusal.elsewhere }
  rooms.send_back(edit state, place, :split_off)
  guests.invite(edit state, [place.ticket], now)
  "OK {place.name} is number {state.line.number_in_line(place.ticket)} in line"
}

// An instructor may close a colleague's room, so that nobody is stuck in one that was abandoned.
fn close(edit state: State, instructor: Str, owner: Str, now: Moment) -> Text {
  claim if succeeds {
    old state.rooms.row(owner) is some(closed)
      and line.sends_on(
        old state.line.places,
        state.line.places,
        now,
        was => line.is_seated_or_invited(was, closed.number),
      )
  }

  claim fairness.lets_in_only_guests(old state.line, state.line, has_opened_room: false)

  room = rooms.room_of(state, owner).number
  members = rooms.member_tickets(state, room)
  rooms.close(edit state, owner)
  if owner != instructor {
    state.notices.tell([:instructor(owner)], "CLOSED {instructor} has closed room {room}")
  }

  guests.invite(edit state, members, now)
  "OK room {room} is closed"
}

// The members who never sat down are still in line afterward, and may suit another room.
fn solve(edit state: State, instructor: Str, advice: Str, now: Moment) -> Text {
  claim if succeeds {
    old state.rooms.row(instructor) is some(solved)
      and line.sends_on(
        (old state.line.places).filter(was => was.spot != :seated(solved.number)),
        state.line.places,
        now,
        was => line.is_seated_or_invited(was, solved.number),
      )
  }

  claim fairness.lets_in_only_guests(old state.line, state.line, has_opened_room: false)

  members = rooms.member_tickets(state, rooms.room_of(state, instructor).number)
  note = rooms.solve(edit state, instructor, advice)
  guests.invite(edit state, members, now)
  "OK that's note {note.number}"
}

fn drop_student(edit state: State, instructor: Str, name: Str) -> Text {
  claim if succeeds {
    (old state).place_named(name) is some(named)
      and state.line.places == (old state.line.places).filter(was => was.ticket != named.ticket)
      and farewells.is_kept(
        state,
        old state,
        named.ticket,
        "DROPPED {instructor} took you out of the line",
      )
  }

  claim state.has_only_questions_of(old state)
  claim state.tells_no_former_student(old state)

  place = find_student(state, name)
  farewells.say(edit state, [place], "DROPPED {instructor} took you out of the line")
  state.remove_student(place.ticket)
  rooms.tell_of_exit(edit state, place, :instructor(instructor))
  "OK {place.name} is out of the line"
}

fn find_student(state: State, name: Str) -> Place {
  state.place_named(name) else fail Refusal.no_student
}

fn summary(state: State, place: Place) -> Text {
  headline = wording.headline(state.question(place.ticket).error)
  spot = match place.spot {
    :waiting => ""
    :invited(room, _) => ", invited to room {room} with {rooms.instructor_in(state, room)}"
    :seated(room) => ", in room {room} with {rooms.instructor_in(state, room)}"
  }

  "{place.name}, exercise {place.exercise}{spot}: {headline}"
}
