import ./words

fn problem(exercise: Exercise, error: Str) -> Problem {
  Problem { exercise, headline: error, words: words.of(error) }
}

test "the three closest notes are offered, and the newer of two that are as close" {
  var notebook = Notebook()
  for error in ["a b c d", "a b c x", "a b c", "a b c y", "a x y z"] {
    _ = notebook.add(problem(7, error), "grace", "advice")
  }

  _ = notebook.add(problem(8, "a b c d"), "grace", "advice")
  notes = notebook.on(8) + notebook.on(7).reversed()
  expect offers(notes, problem(7, "a b c d"), Rarity()).map(note => note.number) == [1, 3, 4]
  expect offers(notes, problem(9, "a b c d"), Rarity()) == []
}

test "an exercise has room for 500 notes, and forgetting one makes room for another" {
  var notebook = Notebook()
  for _ in 0..500 { _ = notebook.add(problem(7, "a"), "grace", "advice") }
  expect notebook.add(problem(7, "a"), "grace", "advice") fails :notes_full
  expect notebook.add(problem(8, "a"), "grace", "advice").number == 501
  notebook.forget(3)
  expect notebook.forget(3) fails :no_note
  expect notebook.add(problem(7, "a"), "grace", "advice").number == 502
}

test "an old note that's closer by less than one percent beats three newer ones" {
  var notebook = Notebook()
  _ = notebook.add(problem(7, "a b c d e f g x y z"), "grace", "7 words of 13")
  for _ in 0..3 {
    _ = notebook.add(problem(7, "a b c d e f g h v w x y z"), "grace", "8 of 15")
  }

  found = offers(notebook.on(7), problem(7, "a b c d e f g h i j"), Rarity())
  expect found.map(note => note.number) == [1, 4, 3]
}
