import unicode

table Pasted | text: Str {
  heading    | "Traceback (most recent call last):"
  call       | `  File "shop.py", line 3, in total`
  code       | `    print("Error: no price for", item)`
  raised     | "KeyError: 'price'"
  bare       | "AssertionError"
  dotted     | "shop.Item.DoesNotExist: no such item"
  lead       | "my error:"
  greeting   | "help"
  remark     | "it worked yesterday on the other laptop"
  indented   | "  /tmp/my old app/a.c:2: error: expected a name"
  trailing   | "Error: still loading…"
  long       | "TypeError: the quick brown fox jumps over the lazy dog, and then it runs back through the farmer's field to its den by the river"
}

// The title that the relay gave a note then.
fn old_headline(lines: [Pasted]) -> Text {
  under_heading = lines[lines.find_last_where(line => line is :heading) else lines.size..]
  title = under_heading.first_where(
    line => line is :raised | :bare | :dotted | :greeting | :trailing | :long
  ) else (lines.first_where(line => line.text.lower_ascii().contains("error:")) else lines[0])
  unicode.truncate(title.text.trim(), 120)
}

test "an old note suits whatever paste it came from" (first: Pasted, rest: List<Pasted>) {
  lines = [first] + rest
  paste = lines.map(line => line.text).join("\n")
  upgraded = from_whole_paste(7, old_headline(lines), words.of(paste))
  note = Note { number: 1, problem: upgraded, instructor: "grace", advice: "advice" }
  asked = Problem { exercise: 7, headline: "", words: words.to_compare(paste) }
  expect note.suits(asked, Rarity.knowing_boilerplate())
}
