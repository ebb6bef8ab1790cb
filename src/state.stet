// The stored data, and the rules that every change to it has to follow.
import unicode
import server/saved_state
import server/store
import ./line { Exercise, Line, Place, Ticket }
import ./refusal { Refusal }

// What a student in line asked. It's kept apart from the Line, which is rewritten whole.
pub data Question { error: Text }

pub type State { pub line: Line = Line(), questions: store.Table<Ticket, Question> = store.Table() }

pub State is store.Tables

pub const database = saved_state.Database<State>.new()

pub State is saved_state.Stored {
  fn rules(_before: State, after: State, edit tx: saved_state.Tx) {
    questions_match = after.questions.all().keys() == after.line.places.map(place => place.ticket)
    tx.guard_rule("there's a question for each student in line, and no other", questions_match)
  }
}

pub fn State.place_named(self, name: Str) -> Place? {
  key = unicode.name_key(name)
  @line.places.first_where(place => unicode.name_key(place.name) == key)
}

pub fn State.add_student(edit self, name: Str, exercise: Exercise, error: Str) -> Ticket {
  if @place_named(name) is not none { fail Refusal.taken }
  ticket = @line.join(name, exercise)
  @questions.insert(ticket, Question { error })
  ticket
}
