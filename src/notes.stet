// The notes that solved rooms leave, and which of them to offer a student.
part old_notes

import server/store
import ./error_line
import ./line { Exercise }
import ./refusal { Refusal }
import ./similarity { Catalog, Rarity }
import ./words { Words }

const max_per_exercise = 500
const max_offers = 3

// `may_hide_line` is only true of old data, from old_notes.stet. The words are then those of a
// whole paste, and it isn't known which of them were its error's line.
pub data Problem { exercise: Exercise, headline: Text, words: Words, may_hide_line: Bool = false }

pub data Note { number: Int, problem: Problem, instructor: Text, advice: Text }

pub fn Note.text(self) -> Text {
  "{@number} from {@instructor}, on \"{@problem.headline}\": {@advice}"
}

pub fn Note.suits(self, problem: Problem, rarity: Rarity) -> Bool {
  @problem.exercise == problem.exercise
    and (rarity.is_similar(@problem.words, problem.words) or @may_hide(problem.words))
}

fn Note.may_hide(self, line: Words) -> Bool {
  @problem.may_hide_line and not line.is_empty() and @problem.words.has_all(line)
}

// The note is on this exercise, and on a similar error or an old paste that had all of these words.
pub spec fn is_about(note: Note, exercise: Exercise, error: Words, rarity: Rarity) -> Bool {
  note.problem.exercise == exercise
    and (rarity.is_similar(note.problem.words, error)
      or (note.problem.may_hide_line and error.size > 0 and note.problem.words.has_all(error)))
}

pub spec fn ranks_no_lower(a: Note, b: Note, problem: Problem, rarity: Rarity) -> Bool {
  of_a = rarity.likeness(a.problem.words, problem.words)
  of_b = rarity.likeness(b.problem.words, problem.words)
  of_a > of_b or (of_a == of_b and a.number >= b.number)
}

// The closest notes come first, and of equally close ones, the newest.
pub fn offers(notes: [Note], problem: Problem, rarity: Rarity) -> List<Note> {
  // A student is only offered notes on a similar error in their own exercise, and is offered all of
  // those, up to three.
  claim every note in result {
    notes.has(note) and is_about(note, problem.exercise, problem.words, rarity)
  }

  claim result.size
    == min(3, notes.count(note => is_about(note, problem.exercise, problem.words, rarity)))

  // **The closest.** A suitable note is only left out if three are offered that rank above it.
  claim every note in notes {
    if is_about(note, problem.exercise, problem.words, rarity) {
      (any offer in result { identical(offer, note) })
        or (result.size == 3
          and every offer in result { ranks_no_lower(offer, note, problem, rarity) })
    }
  }

  claim every later in 0..result.size {
    every earlier in 0..later {
      ranks_no_lower(result[earlier], result[later], problem, rarity)
    }
  }

  // No note is offered twice.
  claim if notes.all_distinct(note => note.number) { result.all_distinct(note => note.number) }

  var suitable = notes.filter(note => note.suits(problem, rarity))
  suitable.sort_by(note => (rarity.likeness(note.problem.words, problem.words), note.number))
  prove every j in 0..suitable.size {
    every i in 0..j { ranks_no_lower(suitable[j], suitable[i], problem, rarity) }
  }

  prove if notes.all_distinct(note => note.number) { suitable.all_distinct(note => note.number) }
  suitable.reverse()
  prove every j in 0..suitable.size {
    every i in 0..j { ranks_no_lower(suitable[i], suitable[j], problem, rarity) }
  }

  prove every note in notes {
    if note.suits(problem, rarity) {
      any other in suitable { identical(other, note) }
    }
  }

  suitable.truncate(max_offers)
  suitable
}

// Notes that are ready to be offered to a whole room. `offers` alone would take half a minute over
// 500 students and 500 long notes, and nobody else could do anything meanwhile.
pub type Shelf { notes: List<Note>, catalog: Catalog, rarity: read Rarity }

pub fn Shelf.new(take notes: List<Note>, rarity: Rarity) -> Shelf {
  var catalog = Catalog()
  for note in notes { catalog.add(note.problem.words, rarity) }
  Shelf { notes, catalog, rarity }
}

// The same as `offers` gives for all of the shelf's notes.
pub fn Shelf.offers(self, problem: Problem) -> List<Note> {
  likenesses = @catalog.likenesses(problem.words, @rarity)
  var close = List<Int>()
  for at, note in @notes {
    is_close = likenesses[at] >= similarity.similar_enough or note.may_hide(problem.words)
    if is_close and note.problem.exercise == problem.exercise { close.push(at) }
  }

  close.sort_by(at => (likenesses[at], @notes[at].number))
  offers(close.last_items(max_offers).map(at => @notes[at]), problem, @rarity)
}

data NoteIndexes { exercise: store.Index<Int> }

NoteIndexes is store.Indexes<Int, Note> {
  fn add_keys(edit self, _number: Int, note: Note) { @exercise.add(note.problem.exercise) }
}

pub type Notebook {
  notes: store.Table<Int, Note, store.InMemory, NoteIndexes> = store.Table(),
  pub readonly last_number: Int = 0,
}

pub Notebook is store.Tables

pub fn Notebook.new() -> Notebook { Notebook {} }

pub spec fn Notebook.note(self, number: Int) -> Note? { @notes.row(number) }

pub fn Notebook.on(self, exercise: Exercise) -> List<Note> {
  claim every note in result {
    note.problem.exercise == exercise and any number: Int { identical(@note(number), some(note)) }
  }

  claim every number: Int {
    if @note(number) is some(note) and note.problem.exercise == exercise {
      any found in result { identical(found, note) }
    }
  }

  @notes.all_with_key(it => it.exercise, exercise).values()
}

pub fn Notebook.add(edit self, problem: Problem, instructor: Str, advice: Str) -> Note {
  // The note is saved as it was given, and replaces no other.
  claim if succeeds {
    identical(result.problem, problem)
      and result.advice == advice
      and (old self).note(result.number) is none
      and identical(@note(result.number), some(result))
  }

  claim every number: Int {
    (succeeds and number == result.number) or identical(@note(number), (old self).note(number))
  }

  if @notes.count_by(it => it.exercise, problem.exercise) >= max_per_exercise {
    fail Refusal.notes_full
  }

  @last_number += 1
  note = Note { number: @last_number, problem, instructor, advice }
  @notes.insert(note.number, note)
  note
}

pub fn Notebook.forget(edit self, number: Int) {
  claim @note(number) is none
  claim every other: Int {
    other == number or identical(@note(other), (old self).note(other))
  }

  if not @notes.has(number) { fail Refusal.no_note }
  @notes.remove(number)
}
