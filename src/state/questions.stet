// What each student in line asked. A question comes and goes with its student's place.
part of state

const max_words = 300  // Different words that one error is compared by.

// The hash of the secret code with which a student gets back to their place.
pub type CodeHash = [u8; 32]

// What a student in line asked. It's kept apart from the Line, which is rewritten whole.
pub data Question { error: Text, words: Words, code_hash: CodeHash }

pub fn Question.new(error: Str, code_hash: CodeHash) -> Question {
  compared = words.to_compare(error)
  if compared.size > max_words { fail Refusal.too_long }
  Question { error, words: compared, code_hash }
}

pub Question is store.Row {
  version = 2

  fn upgrade(take old: QuestionV1) -> Question {
    _ = old.words
    Question { error: old.error, words: words.to_compare(old.error), code_hash: old.code_hash }
  }
}

// This had the words of the whole paste.
data QuestionV1 { error: Text, words: Words, code_hash: CodeHash }
pub QuestionV1 is store.Row

data QuestionIndexes { code_hash: store.Index<CodeHash> }

pub QuestionIndexes is store.Indexes<Ticket, Question> {
  fn add_keys(edit self, _ticket: Ticket, question: Question) {
    @code_hash.add_unique(question.code_hash)
  }
}

pub type Questions = store.Table<Ticket, Question, store.InMemory, QuestionIndexes>

// ## Looking up

pub fn State.place_named(self, name: Str) -> Place? {
  claim match result {
    some(found) =>
      @line.places.has(found) and unicode.name_key(found.name) == unicode.name_key(name)
    none => every place in @line.places { unicode.name_key(place.name) != unicode.name_key(name) }
  }

  key = unicode.name_key(name)
  @line.places.first_where(place => unicode.name_key(place.name) == key)
}

pub spec fn State.saved_question(self, ticket: Ticket) -> Question? { @questions.row(ticket) }

// No question has been added or edited, though some may have been removed.
pub spec fn State.has_only_questions_of(self, before: State) -> Bool {
  every ticket: Ticket {
    @saved_question(ticket) is none
      or identical(@saved_question(ticket), before.saved_question(ticket))
  }
}

pub spec fn State.keeps_questions_except(self, before: State, ticket: Ticket) -> Bool {
  every other: Ticket {
    other == ticket or identical(@saved_question(other), before.saved_question(other))
  }
}

pub fn State.question(self, ticket: Ticket) -> Question {
  claim identical(@saved_question(ticket), some(result))

  @questions.get(ticket) else panic("each student in line has a question")
}

pub fn State.errors_in_line(self) -> Map<Ticket, Words> {
  claim every place in @line.places {
    @saved_question(place.ticket) is some(saved)
      and identical(result.get(place.ticket), some(saved.words))
  }

  Map.of(@line.places, place => (place.ticket, @question(place.ticket).words))
}

pub fn State.problem(self, place: Place) -> Problem {
  claim result.exercise == place.exercise
  claim @saved_question(place.ticket) is some(saved) and identical(result.words, saved.words)

  question = @question(place.ticket)
  Problem {
    exercise: place.exercise,
    headline: wording.headline(question.error),
    words: question.words,
  }
}

// The student may be in line, or have been solved or dropped.
pub fn State.ticket_with_code(self, code: Str) -> Ticket? {
  claim if result is some(ticket) {
    @saved_question(ticket)?.code_hash == sha256.sha256(code)
      or @farewells.saved(ticket)?.code_hash == sha256.sha256(code)
  }

  claim if result is none {
    every ticket: Ticket { @farewells.saved(ticket)?.code_hash != sha256.sha256(code) }
  }

  hash = sha256.sha256(code)
  (ticket, _) = @questions.find(it => it.code_hash, hash) else return @farewells.ticket_with(hash)
  ticket
}

// ## Asking, amending and leaving

pub fn State.add_student(
  edit self,
  name: Str,
  exercise: Exercise,
  error: Str,
  code: Str,
) -> Ticket {
  // The student goes to the back of the line, and the words that are saved under their ticket are
  // those of their own error.
  claim if succeeds {
    @line.places == old @line.places + [Place { ticket: result, name, exercise }]
      and @saved_question(result) is some(saved)
      and saved.error == error
      and saved.code_hash == sha256.sha256(code)
      and identical(saved.words, words.to_compare(error))
  }

  claim if fails { @line.places == old @line.places }

  if @place_named(name) is not none { fail Refusal.taken }
  question = Question(error, sha256.sha256(code))
  ticket = @line.join(name, exercise)
  @remember_error(question.words)
  @questions.insert(ticket, question)
  ticket
}

pub fn State.amend(edit self, ticket: Ticket, exercise: Exercise, take question: Question) {
  @amendments += 1
  @last_to_amend = ticket
  @line.set_exercise(ticket, exercise)
  @remember_error(question.words)
  @questions.put(ticket, question)
}

pub fn State.remove_student(edit self, ticket: Ticket) {
  claim @line.places == (old @line.places).filter(place => place.ticket != ticket)

  @line.remove(ticket)
  @questions.remove(ticket)
}

pub fn State.remove_students_seated_in(edit self, room: RoomNumber) {
  claim @line.places == (old @line.places).filter(place => place.spot != :seated(room))
  claim @has_only_questions_of(old self)

  for place in @line.places {
    if place.spot == :seated(room) { @questions.remove(place.ticket) }
  }

  @line.remove_seated_in(room)
}
