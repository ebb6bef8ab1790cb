test "a question has a name, an exercise and an error" {
  expect parse("  ask  Aimée 07   KeyError:  'id' ")
    == :ask(Ask { name: "Aimée", exercise: 7, error: "KeyError:  'id'" })
  expect parse("ASK amina 7") == :paste(Ask { name: "amina", exercise: 7, error: "" })
  expect parse("ASK amina") fails :usage
  expect parse("ASK amina: 7 oops") fails :name
  expect parse("ASK {"a".repeat(33)} 7 oops") fails :name
  expect parse("ASK amina {each("seven", "-1", "7.5", "9".repeat(30))} oops") fails :exercise
  expect parse("HELLO") fails :unknown
}

test "only a traceback's heading begins a paste on the ASK line" {
  heading = "Traceback (most recent call last):"
  expect parse("ASK amina 7  {heading} ")
    == :paste(Ask { name: "amina", exercise: 7, error: heading })
  error = each("{heading} KeyError: 'id'", "see {heading}", "Traceback", "my error:")
  expect parse("ASK amina 7 {error}") == :ask(Ask { name: "amina", exercise: 7, error })
}

test "nothing that a client sends can move another's cursor or start a line" (bytes: List<u8>) {
  expect printable(bytes).bytes.all(byte => byte >= ' ' and byte != 0x7f)
}

test "a sentence that begins with a command's name isn't that command" {
  expect parse("leave") == :student(:leave)
  expect parse("leave it with me") fails :usage
}

expect printable("\u{1b}[1;31merror\u{1b}[0m:\tmissing") == "error: missing"

test "gcc's colors leave nothing behind" {
  colored = "\u{1b}[01;31m\u{1b}[Kerror: \u{1b}[m\u{1b}[K‘\u{1b}[01m\u{1b}[Ktotal\u{1b}[m\u{1b}[K’"
  expect printable(colored) == "error: ‘total’"
}

// The kinds of code that programs send to a terminal, from ECMA-48.
type Code =
  | control(parameters: List<u8>, command: u8)  // A color, or one that erases or moves the cursor.
  | link(ends_with_bell: Bool)
  | plain_letters

fn Code.text(self) -> Text {
  match self {
    :control(parameters, command) => {
      digits = parameters.map(byte => "{Char('0' + byte % 16)}").join("")
      "\u{1b}[{digits}{Char('@' + command % 63)}"
    }
    :link(true) => "\u{1b}]8;;file:///home/amina/main.c\u{7}"
    :link(false) => "\u{1b}]8;;file:///home/amina/main.c\u{1b}\\"
    :plain_letters => "\u{1b}(B"
  }
}

test "a line reads the same with any terminal codes in it" (pieces: List<(Code, Text)>) {
  texts = pieces.map(((_, text)) => printable(text))
  line = List.filled_by(pieces.size, i => pieces[i].0.text() + texts[i]).join("")
  expect printable(line) == texts.join("")
}

// Unicode counts these fillers as letters, though they look like a space or like nothing.
test "a student's name can't have a filler that looks like a space" {
  blank = each("\u{115f}", "\u{1160}", "\u{3164}", "\u{ffa0}")
  expect parse("ASK instructor{blank}grace 7 oops") fails :name
}
