// Proves that what's said in a room makes no difference to the replies to STATUS, LINE, SHOW and
// NOTES. Nothing calls this code.
import ./instructors
import ./line { Ticket }
import ./notices { Role }
import ./protocol { InstructorQuery }
import ./refusal { Refusal }
import ./rooms
import ./state { State }
import ./students

// The commands that only read the saved data, apart from RESUME and TEACH, which repeat what was
// said. Add a case for each new one.
pub type Request = student_status(Ticket) | instructor_status(Text) | query(InstructorQuery)

type Outcome = replied(Text) | refused(Refusal)

fn outcome_of(state: State, request: Request) -> Outcome {
  reply = match request {
    :student_status(ticket) => students.status(state, ticket)
    :instructor_status(name) => instructors.status(state, name)
    :query(query) => instructors.look_up(state, query)
  } catch refusal {
    return :refused(refusal)
  }

  :replied(reply)
}

pub fn speech_changes_no_reply(
  edit state: State,
  speaker: Role,
  text: Str,
  request: Request,
) -> Bool fails nothing {
  claim result

  before = outcome_of(state, request)
  rooms.say(edit state, speaker, text) catch _ {}
  before == outcome_of(state, request)
}
