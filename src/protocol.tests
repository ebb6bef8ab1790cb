test "a question has a name, an exercise and an error" {
  expect parse("  ask  Aimée 07   KeyError:  'id' ")
    == :ask(Ask { name: "Aimée", exercise: 7, error: "KeyError:  'id'" })
  expect parse("ASK amina 7") == :paste("amina", 7)
  expect parse("ASK amina") fails :usage
  expect parse("ASK amina: 7 oops") fails :name
  expect parse("ASK {"a".repeat(33)} 7 oops") fails :name
  expect parse("ASK amina {each("seven", "-1", "7.5", "9".repeat(30))} oops") fails :exercise
  expect parse("HELLO") fails :unknown
}

test "nothing that a client sends can move another's cursor or start a line" (bytes: List<u8>) {
  expect printable(bytes).bytes.all(byte => byte >= ' ' and byte != 0x7f)
}

test "a sentence that begins with a command's name isn't that command" {
  expect parse("leave") == :student(:leave)
  expect parse("leave it with me") fails :usage
}

expect printable("\u{1b}[1;31merror\u{1b}[0m:\tmissing") == "error: missing"

test "gcc's colors leave nothing behind" {
  colored = "\u{1b}[01;31m\u{1b}[Kerror: \u{1b}[m\u{1b}[K‘\u{1b}[01m\u{1b}[Ktotal\u{1b}[m\u{1b}[K’"
  expect printable(colored) == "error: ‘total’"
}
