// The students' commands. Each edits a draft of the State, which is discarded if it's refused, and
// returns its reply.
import ./line { Ticket }
import ./protocol { Ask, StudentCommand }
import ./refusal { Refusal }
import ./state { State }
import ./wording

pub fn ask(edit state: State, request: Ask, code: Str) -> (Ticket, Text) {
  ticket = state.add_student(request.name, request.exercise, request.error, code)
  headline = wording.headline(request.error)
  state.notices.tell_instructors("ASKED {request.name}, exercise {request.exercise}: {headline}")
  (ticket, "- if you're cut off, connect again and send RESUME {code}\n{status(state, ticket)}")
}

pub fn status(state: State, ticket: Ticket) -> Text {
  _ = state.line.place_of(ticket) else fail Refusal.no_ticket
  "OK you're number {state.line.number_in_line(ticket)} in line"
}

pub fn run(edit state: State, ticket: Ticket, command: StudentCommand) -> Text {
  place = state.line.place_of(ticket) else fail Refusal.no_ticket
  match command {
    :leave => {
      state.remove_student(place.ticket)
      "OK you've left the line"
    }
  }
}
