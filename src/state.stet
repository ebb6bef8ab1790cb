// The stored data, and the rules that every change to it has to follow.
part state/rules

import sha256
import unicode
import server/saved_state
import server/store
import ./fairness
import ./farewells { Farewells }
import ./line { Exercise, Line, Place, RoomNumber, Ticket }
import ./notes { Notebook, Problem }
import ./notices { Notices, Role }
import ./refusal { Refusal }
import ./similarity { Rarity }
import ./transcripts { Transcripts }
import ./wording
import ./words { Words }

const max_words = 300  // Different words that one error is compared by.
const max_recent_errors = 1_000

// The hash of the secret code with which a student gets back to their place.
pub type CodeHash = [u8; 32]

// What a student in line asked. It's kept apart from the Line, which is rewritten whole.
pub data Question { error: Text, words: Words, code_hash: CodeHash }

pub Question is store.Row {
  version = 2

  fn upgrade(take old: QuestionV1) -> Question {
    _ = old.words
    Question { error: old.error, words: words.to_compare(old.error), code_hash: old.code_hash }
  }
}

// This had the words of the whole paste.
data QuestionV1 { error: Text, words: Words, code_hash: CodeHash }
pub QuestionV1 is store.Row

data QuestionIndexes { code_hash: store.Index<CodeHash> }

pub QuestionIndexes is store.Indexes<Ticket, Question> {
  fn add_keys(edit self, _ticket: Ticket, question: Question) {
    @code_hash.add_unique(question.code_hash)
  }
}

pub type Questions = store.Table<Ticket, Question, store.InMemory, QuestionIndexes>

data RecentError { words: Words }

// A student may leave as soon as they're helped, so a room remembers the last one's problem for its
// note. `last_notes` has the number of the newest note there was when each student sat down.
pub data Room {
  number: RoomNumber,
  last_to_leave: Problem? = none,
  last_notes: Map<Ticket, Int> = Map(),
  first_student: Ticket? = none,  // Old data doesn't say, so such a room takes no guests.
  invited: Set<Ticket> = Set(),   // Whatever they answered.
  is_locked: Bool = false,
}

// Any number of students may pass through an open room, so it forgets those who have gone.
pub fn Room.add_invited(edit self, ticket: Ticket, line: Line) {
  in_line = Set.of(line.places.map(place => place.ticket))
  @invited.retain(other => in_line.has(other))
  @last_notes.retain((other, _) => in_line.has(other))
  @invited.add(ticket)
}

// Old data doesn't say when a student sat down, and a note is better repeated than missed.
pub fn Room.was_seated_before(self, ticket: Ticket, note: Int) -> Bool {
  (@last_notes.get(ticket) else 0) < note
}

pub type State {
  pub line: Line = Line(),
  pub rooms: store.Table<Text, Room> = store.Table(),  // By their instructors' names.
  pub last_room: RoomNumber = 0,
  pub notebook: Notebook = Notebook(),
  pub notices: Notices = Notices(),
  pub farewells: Farewells = Farewells(),
  pub transcripts: Transcripts = Transcripts(),
  questions: Questions = store.Table(),
  recent_errors: store.Table<Int, RecentError> = store.Table(),  // Oldest first.

  // The rules aren't told which command ran, and only see the State before and after it. So an
  // AMEND leaves its mark here: if the count has gone up, `last_to_amend` is who has just amended.
  amendments: Int = 0,
  last_to_amend: Ticket? = none,
}

pub State is store.Tables

pub const database = saved_state.Database<State>.new()

pub spec fn State.differs_only_in_notices(self, before: State) -> Bool {
  identical(self, State { ..before, notices: @notices })
}

pub spec fn State.differs_only_in_talk(self, before: State) -> Bool {
  identical(self, State { ..before, notices: @notices, transcripts: @transcripts })
}

// The rooms are as they were, apart from what they keep about their guests.
pub spec fn State.has_rooms_of(self, before: State) -> Bool {
  every instructor: Text {
    match before.rooms.row(instructor) {
      some(was) => @rooms.row(instructor) is some(room)
        and identical(room, Room { ..was, invited: room.invited, last_notes: room.last_notes })
      none => @rooms.row(instructor) is none
    }
  }
}

// Whoever wasn't in line before has been told nothing since.
pub spec fn State.tells_no_former_student(self, before: State) -> Bool {
  every ticket: Ticket {
    (any was in before.line.places { was.ticket == ticket })
      or @notices.tells_nothing_new(before.notices, :student(ticket))
  }
}

// ## Students

pub fn State.place_named(self, name: Str) -> Place? {
  claim match result {
    some(found) =>
      @line.places.has(found) and unicode.name_key(found.name) == unicode.name_key(name)
    none => every place in @line.places { unicode.name_key(place.name) != unicode.name_key(name) }
  }

  key = unicode.name_key(name)
  @line.places.first_where(place => unicode.name_key(place.name) == key)
}

pub spec fn State.saved_question(self, ticket: Ticket) -> Question? { @questions.row(ticket) }

// No question has been added or edited, though some may have been removed.
pub spec fn State.has_only_questions_of(self, before: State) -> Bool {
  every ticket: Ticket {
    @saved_question(ticket) is none
      or identical(@saved_question(ticket), before.saved_question(ticket))
  }
}

pub spec fn State.keeps_questions_except(self, before: State, ticket: Ticket) -> Bool {
  every other: Ticket {
    other == ticket or identical(@saved_question(other), before.saved_question(other))
  }
}

pub fn State.question(self, ticket: Ticket) -> Question {
  claim identical(@saved_question(ticket), some(result))

  @questions.get(ticket) else panic("each student in line has a question")
}

pub fn State.errors_in_line(self) -> Map<Ticket, Words> {
  claim every place in @line.places {
    @saved_question(place.ticket) is some(saved)
      and identical(result.get(place.ticket), some(saved.words))
  }

  Map.of(@line.places, place => (place.ticket, @question(place.ticket).words))
}

pub fn State.problem(self, place: Place) -> Problem {
  claim result.exercise == place.exercise
  claim @saved_question(place.ticket) is some(saved) and identical(result.words, saved.words)

  question = @question(place.ticket)
  Problem {
    exercise: place.exercise,
    headline: wording.headline(question.error),
    words: question.words,
  }
}

// The student may be in line, or have been solved or dropped.
pub fn State.ticket_with_code(self, code: Str) -> Ticket? {
  claim if result is some(ticket) {
    @saved_question(ticket)?.code_hash == sha256.sha256(code)
      or @farewells.saved(ticket)?.code_hash == sha256.sha256(code)
  }

  claim if result is none {
    every ticket: Ticket { @farewells.saved(ticket)?.code_hash != sha256.sha256(code) }
  }

  hash = sha256.sha256(code)
  (ticket, _) = @questions.find(it => it.code_hash, hash) else return @farewells.ticket_with(hash)
  ticket
}

pub fn State.add_student(
  edit self,
  name: Str,
  exercise: Exercise,
  error: Str,
  code: Str,
) -> Ticket {
  // The student goes to the back of the line, and the words that are saved under their ticket are
  // those of their own error.
  claim if succeeds {
    @line.places == old @line.places + [Place { ticket: result, name, exercise }]
      and @saved_question(result) is some(saved)
      and saved.error == error
      and saved.code_hash == sha256.sha256(code)
      and identical(saved.words, words.to_compare(error))
  }

  claim if fails { @line.places == old @line.places }

  if @place_named(name) is not none { fail Refusal.taken }
  question = new_question(error, sha256.sha256(code))
  ticket = @line.join(name, exercise)
  @remember_error(question.words)
  @questions.insert(ticket, question)
  ticket
}

pub fn State.amend(edit self, ticket: Ticket, exercise: Exercise, error: Str) {
  question = new_question(error, @question(ticket).code_hash)
  @amendments += 1
  @last_to_amend = ticket
  @line.set_exercise(ticket, exercise)
  @remember_error(question.words)
  @questions.put(ticket, question)
}

fn new_question(error: Str, code_hash: CodeHash) -> Question {
  Question { error, words: words_within_limit(error), code_hash }
}

pub fn words_within_limit(error: Str) -> Words {
  compared = words.to_compare(error)
  if compared.size > max_words { fail Refusal.too_long }
  compared
}

// The student's code, as it was in `before`, leads to this notice.
pub spec fn State.has_farewell(self, before: State, ticket: Ticket, notice: Str) -> Bool {
  before.saved_question(ticket) is some(asked)
    and @farewells.saved(ticket) is some(kept)
    and kept.code_hash == asked.code_hash
    and kept.notice == notice
}

// Gives their last notice to students who are about to be taken out of the line.
pub fn State.say_farewell(edit self, places: [Place], notice: Str) {
  claim if places.size <= 1_000 {
    every place in places { @has_farewell(old self, place.ticket, notice) }
  }

  claim every reader: Role {
    if any place in places { reader == :student(place.ticket) } {
      @notices.text_for(reader, @notices.latest) == notice
    } else {
      @notices.tells_nothing_new(old @notices, reader)
    }
  }

  for at, place in places {
    invariant if places.size <= 1_000 {
      every done in places[..at] {
        @has_farewell(old self, done.ticket, notice)
          and @farewells.saved(done.ticket) is some(kept)
          and kept.number > @farewells.latest - at
      }
    }

    @farewells.add(place.ticket, @question(place.ticket).code_hash, notice)
  }

  @notices.tell(places.map(place => Role.student(place.ticket)), notice)
}

pub fn State.remove_student(edit self, ticket: Ticket) {
  claim @line.places == (old @line.places).filter(place => place.ticket != ticket)

  @line.remove(ticket)
  @questions.remove(ticket)
}

pub fn State.remove_students_seated_in(edit self, room: RoomNumber) {
  claim @line.places == (old @line.places).filter(place => place.spot != :seated(room))
  claim @has_only_questions_of(old self)

  for place in @line.places {
    if place.spot == :seated(room) { @questions.remove(place.ticket) }
  }

  @line.remove_seated_in(room)
}

// ## Rarity

// An error is counted once, however many students have it. Otherwise the words of a widespread
// problem would seem common, and count for least just when they matter most.
fn State.remember_error(edit self, error: Words) {
  if @recent_errors.all().any(row => row.value().words == error) { return }
  questions_so_far = @line.last_ticket + @amendments
  @recent_errors.insert(questions_so_far, RecentError { words: error })
  if @recent_errors.size() > max_recent_errors {
    for oldest in @recent_errors.all().limit(1).keys() { @recent_errors.remove(oldest) }
  }
}

pub fn State.rarity(self) -> Rarity {
  var rarity = Rarity.knowing_boilerplate()
  for row in @recent_errors.all() { rarity.count(row.value().words) }
  rarity
}
