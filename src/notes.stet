// The notes that solved rooms leave, and which of them to offer a student.
import server/store
import ./line { Exercise }
import ./refusal { Refusal }
import ./similarity { Rarity }
import ./words { Words }

const max_per_exercise = 500
const max_offers = 3

pub data Problem { exercise: Exercise, headline: Text, words: Words }
pub data Note { number: Int, problem: Problem, instructor: Text, advice: Text }

pub fn Note.text(self) -> Text {
  "{@number} from {@instructor}, on \"{@problem.headline}\": {@advice}"
}

pub fn Note.suits(self, problem: Problem, rarity: Rarity) -> Bool {
  @problem.exercise == problem.exercise and rarity.is_similar(@problem.words, problem.words)
}

// The closest notes come first, and of equally close ones, the newest.
pub fn offers(notes: [Note], problem: Problem, rarity: Rarity) -> List<Note> {
  // A student is only offered notes on a similar error in their own exercise, and is offered all of
  // those, up to three.
  claim every note in result {
    notes.has(note)
      and note.problem.exercise == problem.exercise
      and rarity.is_similar(note.problem.words, problem.words)
  }

  claim result.size == min(3, notes.count(note => {
    note.problem.exercise == problem.exercise
      and rarity.is_similar(note.problem.words, problem.words)
  }))

  var suitable = notes.filter(note => note.suits(problem, rarity))
  suitable.sort_by_int(note => note.number)
  suitable.sort_by_int(note => rarity.likeness(note.problem.words, problem.words))
  suitable.reverse()
  suitable.truncate(max_offers)
  suitable
}

data NoteIndexes { exercise: store.Index<Int> }

NoteIndexes is store.Indexes<Int, Note> {
  fn add_keys(edit self, _number: Int, note: Note) { @exercise.add(note.problem.exercise) }
}

pub type Notebook {
  notes: store.Table<Int, Note, store.InMemory, NoteIndexes> = store.Table(),
  last_number: Int = 0,
}

pub Notebook is store.Tables

pub fn Notebook.new() -> Notebook { Notebook {} }

pub fn Notebook.on(self, exercise: Exercise) -> List<Note> {
  @notes.all_with_key(it => it.exercise, exercise).values()
}

pub fn Notebook.add(edit self, problem: Problem, instructor: Str, advice: Str) -> Note {
  if @notes.count_by(it => it.exercise, problem.exercise) >= max_per_exercise {
    fail Refusal.notes_full
  }

  @last_number += 1
  note = Note { number: @last_number, problem, instructor, advice }
  @notes.insert(note.number, note)
  note
}

pub fn Notebook.forget(edit self, number: Int) {
  if not @notes.has(number) { fail Refusal.no_note }
  @notes.remove(number)
}
