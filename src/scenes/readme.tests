// Plays README.md's example, so that it goes on running as shown.
import server/scenarios { write_bytes }
import ./helpers { heard, with_server }

with scenarios

const readme: [u8] = embed "../../README.md"

// Each row is someone's name, ">" if they type it, and then a line in their terminal.
fn example_rows() -> List<Text> {
  text = readme.utf8_lossy()
  example = text.cut_text("```text\n").1 else panic("README.md has an example")
  example.cut_text("```").0.lines().filter(row => not row.is_empty()).map(row => copy row)
}

fn without_code(line: Str) -> Str { line.cut_text(" RESUME ").0 }

test "README.md's example runs as shown on an empty relay" {
  with_server(() => {
    people = ["grace", "amina", "bosco"]
    for name in people { expect heard(name).starts_with("* WELCOME") }

    var played = List<Text>()
    for row in example_rows() {
      (typist, typed) = row.cut_text(" > ")
      reply = write_bytes(typist, "{typed else continue}\n", 1s).bytes().utf8_lossy()
      played.push(row)
      played += reply.lines().map(line => "{typist}   {without_code(line)}")
      for name in people { played += heard(name).lines().map(line => "{name}   {line}") }
    }

    expect played == example_rows().map(row => copy without_code(row))
    expect played.last()?.contains("* SOLVED") == true
  })
}
