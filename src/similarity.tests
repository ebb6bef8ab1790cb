fn after_seeing(errors: [Str], take start: Rarity = Rarity()) -> Rarity {
  var rarity = start
  for error in errors { rarity.count(words.of(error)) }
  rarity
}

fn Rarity.matches(self, a: Str, b: Str) -> Bool { @is_similar(words.of(a), words.of(b)) }

test "a word weighs one more each time it's twice as rare" {
  rarity = after_seeing(["a b c d", "a b c", "a b", "a b", "a", "a", "a", "a"])
  expect ["a", "b", "c", "d", "unseen"].map(word => rarity.weight(word)) == [1, 2, 3, 4, 4]
  expect Rarity().weight("a") == 1
}

test "errors are similar when they share half of their weight, and not less" {
  expect Rarity().matches("a b c", "a b d")
  expect not Rarity().matches("a b c", "a b d e")
  expect not Rarity().matches("404", "404")
}

fn traceback(last_line: Str) -> Text {
  "Traceback (most recent call last):\n  File \"app.py\", line 3, in <module>\n{last_line}"
}

test "what every traceback says counts for little" {
  errors = [
    "KeyError: 'id'",
    "ZeroDivisionError: division by zero",
    "IndexError: list index out of range",
    "EOFError: EOF when reading",
  ].map(last_line => traceback(last_line))
  expect Rarity().matches(errors[0], errors[1])
  expect not after_seeing(errors.map(error => error[..])).matches(errors[0], errors[1])
}

test "a morning's errors are grouped by their problem" {
  problems: List<List<Str>> = [
    [
      "TypeError: Cannot read properties of undefined (reading 'map') at List (src/List.jsx:8:20)",
      "Uncaught TypeError: Cannot read properties of undefined (reading 'map') at App.js:31",
    ],
    [
      "TypeError: items.map is not a function at List (src/List.jsx:8:20)",
      "Uncaught TypeError: items.map is not a function",
    ],
    [
      "Error: listen EADDRINUSE: address already in use :::3000",
      "Error: listen EADDRINUSE: address already in use 127.0.0.1:8080",
    ],
    ["Error: connect ECONNREFUSED 127.0.0.1:5432"],
    [
      `TypeError: can only concatenate str (not "int") to str`,
      `TypeError: can only concatenate str (not "float") to str`,
    ],
    ["TypeError: 'int' object is not iterable"],
    ["ModuleNotFoundError: No module named 'flask'"],
  ]
  rarity =
    after_seeing(problems.flat_map(errors => errors), each(Rarity(), Rarity.knowing_boilerplate()))
  for i, these in problems {
    for j, those in problems {
      for a in these {
        for b in those { expect rarity.matches(a, b) == (i == j) }
      }
    }
  }
}

type Word = a | b | c | d | e

fn Word.set(list: [Word]) -> Words { Set.of(list.map(word => copy word.name)) }

test "likeness is the same both ways, whole for the same words and nil for none in common" (
  seen: List<List<Word>>,
  these: List<Word>,
  those: List<Word>,
) {
  var rarity = Rarity()
  for error in seen { rarity.count(Word.set(error)) }
  (a, b) = (Word.set(these), Word.set(those))
  expect rarity.likeness(a, b) == rarity.likeness(b, a)
  expect (rarity.likeness(a, b) == whole) == (a == b and not a.is_empty())
  expect (rarity.likeness(a, b) == 0) == not a.has_any(b)
}

test "a catalog gives the same likenesses as comparing two at a time" (
  seen: List<List<Word>>,
  filed: List<List<Word>>,
  error: List<Word>,
) {
  var rarity = Rarity(), catalog = Catalog()
  for other in seen { rarity.count(Word.set(other)) }
  for other in filed { catalog.add(Word.set(other), rarity) }
  expect catalog.likenesses(Word.set(error), rarity)
    == filed.map(other => rarity.likeness(Word.set(other), Word.set(error)))
}
