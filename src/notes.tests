import unicode
import ./words

fn problem(exercise: Exercise, error: Str) -> Problem {
  Problem { exercise, headline: error, words: words.of(error) }
}

test "the three closest notes are offered, and the newer of two that are as close" {
  var notebook = Notebook()
  for error in ["a b c d", "a b c x", "a b c", "a b c y", "a x y z"] {
    _ = notebook.add(problem(7, error), "grace", "advice")
  }

  _ = notebook.add(problem(8, "a b c d"), "grace", "advice")
  notes = notebook.on(8) + notebook.on(7).reversed()
  expect offers(notes, problem(7, "a b c d"), Rarity()).map(note => note.number) == [1, 3, 4]
  expect offers(notes, problem(9, "a b c d"), Rarity()) == []
}

test "an exercise has room for 500 notes, and forgetting one makes room for another" {
  var notebook = Notebook()
  for _ in 0..500 { _ = notebook.add(problem(7, "a"), "grace", "advice") }
  expect notebook.add(problem(7, "a"), "grace", "advice") fails :notes_full
  expect notebook.add(problem(8, "a"), "grace", "advice").number == 501
  notebook.forget(3)
  expect notebook.forget(3) fails :no_note
  expect notebook.add(problem(7, "a"), "grace", "advice").number == 502
}

test "an old note that's closer by less than one percent beats three newer ones" {
  var notebook = Notebook()
  _ = notebook.add(problem(7, "a b c d e f g x y z"), "grace", "7 words of 13")
  for _ in 0..3 {
    _ = notebook.add(problem(7, "a b c d e f g h v w x y z"), "grace", "8 of 15")
  }

  found = offers(notebook.on(7), problem(7, "a b c d e f g h i j"), Rarity())
  expect found.map(note => note.number) == [1, 4, 3]
}

type Word = a | b | c | d | e

fn spelled(error: [Word]) -> Text { error.map(word => copy word.name).join(" ") }

test "a shelf offers the notes that ASK would" (
  saved: List<(List<Word>, Bool, u8)>,
  error: List<Word>,
) {
  var rarity = Rarity(), notes = List<Note>()
  for at, (its_error, may_hide_line, luck) in saved {
    about = Problem {
      ..problem(if luck % 8 == 7 { 8 } else { 7 }, spelled(its_error)),
      may_hide_line,
    }

    rarity.count(about.words)
    notes.push(Note {
      number: Int(luck) * saved.size + at,
      problem: about,
      instructor: "grace",
      advice: "so",
    })
  }

  asked = problem(7, spelled(error))
  expect Shelf(notes, rarity).offers(asked) == offers(notes, asked, rarity)
}

// ## Notes that were saved with a whole paste's words

table Pasted | text: Str {
  heading    | "Traceback (most recent call last):"
  call       | `  File "shop.py", line 3, in total`
  code       | `    print("Error: no price for", item)`
  raised     | "KeyError: 'price'"
  bare       | "AssertionError"
  dotted     | "shop.Item.DoesNotExist: no such item"
  lead       | "my error:"
  greeting   | "help"
  remark     | "it worked yesterday on the other laptop"
  indented   | "  /tmp/my old app/a.c:2: error: expected a name"
  trailing   | "Error: still loading…"
  long       | "TypeError: the quick brown fox jumps over the lazy dog, and then it runs back through the farmer's field to its den by the river"
}

// The title that the relay gave a note then.
fn old_headline(lines: [Pasted]) -> Text {
  under_heading = lines[lines.find_last_where(line => line is :heading) else lines.size..]
  title = under_heading.first_where(
    line => line is :raised | :bare | :dotted | :greeting | :trailing | :long
  ) else (lines.first_where(line => line.text.lower_ascii().contains("error:")) else lines[0])
  unicode.truncate(title.text.trim(), 120)
}

test "an old note suits whatever paste it came from" (first: Pasted, rest: List<Pasted>) {
  lines = [first] + rest
  paste = lines.map(line => line.text).join("\n")
  upgraded = from_whole_paste(7, old_headline(lines), words.of(paste))
  note = Note { number: 1, problem: upgraded, instructor: "grace", advice: "advice" }
  asked = Problem { exercise: 7, headline: "", words: words.to_compare(paste) }
  expect note.suits(asked, Rarity.knowing_boilerplate())
}
