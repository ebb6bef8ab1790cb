// The instructors' commands. Each returns its reply.
import ./line { Place }
import ./protocol { InstructorCommand, InstructorQuery }
import ./refusal { Refusal }
import ./state { State }
import ./wording

pub fn status(state: State, instructor: Str) -> Text {
  "OK {instructor}, the line has {state.line.places.size.with_noun("student", "students")}"
}

pub fn look_up(state: State, query: InstructorQuery) -> Text {
  match query {
    :line => wording.listing(
      state.line.places.map(place => summary(state, place)),
      "OK {state.line.places.size} in line",
    )
    :show(name) => {
      place = find_student(state, name)
      error = state.question(place.ticket).error
      wording.listing(
        error.lines().map(text => copy text),
        "OK {place.name} is on exercise {place.exercise}",
      )
    }
  }
}

pub fn run(edit state: State, instructor: Str, command: InstructorCommand) -> Text {
  match command {
    :drop(name) => drop_student(edit state, instructor, name)
  }
}

fn drop_student(edit state: State, instructor: Str, name: Str) -> Text {
  place = find_student(state, name)
  state.remove_student(place.ticket)
  state.notices.tell([:student(place.ticket)], "DROPPED {instructor} took you out of the line")
  "OK {place.name} is out of the line"
}

fn find_student(state: State, name: Str) -> Place {
  state.place_named(name) else fail Refusal.no_student
}

fn summary(state: State, place: Place) -> Text {
  headline = wording.headline(state.question(place.ticket).error)
  "{place.name}, exercise {place.exercise}: {headline}"
}
