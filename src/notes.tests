import ./words

fn problem(exercise: Exercise, error: Str) -> Problem {
  Problem { exercise, headline: error, words: words.of(error) }
}

test "the three closest notes are offered, and the newer of two that are as close" {
  var notebook = Notebook()
  for error in ["a b c d", "a b c x", "a b c", "a b c y", "a x y z"] {
    _ = notebook.add(problem(7, error), "grace", "advice")
  }

  _ = notebook.add(problem(8, "a b c d"), "grace", "advice")
  notes = notebook.on(8) + notebook.on(7).reversed()
  expect offers(notes, problem(7, "a b c d"), Rarity()).map(note => note.number) == [1, 3, 4]
  expect offers(notes, problem(9, "a b c d"), Rarity()) == []
}

test "an exercise has room for 500 notes, and forgetting one makes room for another" {
  var notebook = Notebook()
  for _ in 0..500 { _ = notebook.add(problem(7, "a"), "grace", "advice") }
  expect notebook.add(problem(7, "a"), "grace", "advice") fails :notes_full
  expect notebook.add(problem(8, "a"), "grace", "advice").number == 501
  notebook.forget(3)
  expect notebook.forget(3) fails :no_note
  expect notebook.add(problem(7, "a"), "grace", "advice").number == 502
}

test "an old note that's closer by less than one percent beats three newer ones" {
  var notebook = Notebook()
  _ = notebook.add(problem(7, "a b c d e f g x y z"), "grace", "7 words of 13")
  for _ in 0..3 {
    _ = notebook.add(problem(7, "a b c d e f g h v w x y z"), "grace", "8 of 15")
  }

  found = offers(notebook.on(7), problem(7, "a b c d e f g h i j"), Rarity())
  expect found.map(note => note.number) == [1, 4, 3]
}

type Word = a | b | c | d | e

fn spelled(error: [Word]) -> Text { error.map(word => copy word.name).join(" ") }

test "a shelf offers the notes that ASK would" (
  saved: List<(List<Word>, Bool, u8)>,
  error: List<Word>,
) {
  var rarity = Rarity(), notes = List<Note>()
  for at, (its_error, may_hide_line, luck) in saved {
    about = Problem {
      ..problem(if luck % 8 == 7 { 8 } else { 7 }, spelled(its_error)),
      may_hide_line,
    }

    rarity.count(about.words)
    notes.push(Note {
      number: Int(luck) * saved.size + at,
      problem: about,
      instructor: "grace",
      advice: "so",
    })
  }

  asked = problem(7, spelled(error))
  expect Shelf(notes, rarity).offers(asked) == offers(notes, asked, rarity)
}
