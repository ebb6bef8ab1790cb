// The stored data, and the rules that every change to it has to follow.
import sha256
import unicode
import server/saved_state
import server/store
import ./line { Exercise, Line, Place, Ticket }
import ./notices { Notices }
import ./refusal { Refusal }

// The hash of the secret code with which a student gets back to their place.
pub type CodeHash = [u8; 32]

// What a student in line asked. It's kept apart from the Line, which is rewritten whole.
pub data Question { error: Text, code_hash: CodeHash }
data QuestionIndexes { code_hash: store.Index<CodeHash> }

QuestionIndexes is store.Indexes<Ticket, Question> {
  fn add_keys(edit self, _ticket: Ticket, question: Question) {
    @code_hash.add_unique(question.code_hash)
  }
}

pub type State {
  pub line: Line = Line(),
  pub notices: Notices = Notices(),
  questions: store.Table<Ticket, Question, store.InMemory, QuestionIndexes> = store.Table(),
}

pub State is store.Tables

pub const database = saved_state.Database<State>.new()

pub State is saved_state.Stored {
  fn rules(_before: State, after: State, edit tx: saved_state.Tx) {
    questions_match = after.questions.all().keys() == after.line.places.map(place => place.ticket)
    tx.guard_rule("there's a question for each student in line, and no other", questions_match)
  }
}

pub fn State.place_named(self, name: Str) -> Place? {
  key = unicode.name_key(name)
  @line.places.first_where(place => unicode.name_key(place.name) == key)
}

pub fn State.question(self, ticket: Ticket) -> Question {
  @questions.get(ticket) else panic("each student in line has a question")
}

pub fn State.ticket_with_code(self, code: Str) -> Ticket? {
  (ticket, _) = try @questions.find(it => it.code_hash, sha256.sha256(code))
  ticket
}

pub fn State.add_student(
  edit self,
  name: Str,
  exercise: Exercise,
  error: Str,
  code: Str,
) -> Ticket {
  if @place_named(name) is not none { fail Refusal.taken }
  ticket = @line.join(name, exercise)
  @questions.insert(ticket, Question { error, code_hash: sha256.sha256(code) })
  ticket
}

pub fn State.remove_student(edit self, ticket: Ticket) {
  @line.remove(ticket)
  @questions.remove(ticket)
}
