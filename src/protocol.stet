// Parses what clients send. A command is one line, and its first word may be in any case.
import unicode
import ./error_line
import ./line { Exercise }
import ./refusal { Refusal }

const max_name_chars = 32
const code_parameters = ascii_set("0123456789:;<=>?")

pub data Ask { name: Text, exercise: Exercise, error: Text }
pub data Amend { exercise: Exercise, error: Text }

// What a student who is in line can do.
pub type StudentCommand = accept | decline | leave

// What an instructor can change.
pub type InstructorCommand =
  | next
  | lock
  | unlock
  | split(name: Text)
  | close(whose: Text?)
  | solve(advice: Text)
  | drop(name: Text)
  | forget(note: Int)

// What an instructor can look at.
pub type InstructorQuery = line | show(name: Text) | notes(Exercise)

pub type Command =
  | ask(Ask)
  | paste(Ask)  // An ASK whose error goes on in the lines that follow. It may be empty so far.
  | amend(Amend)
  | amend_by_paste(Amend)
  | resume(code: Text)
  | teach(token: Text)
  | query(InstructorQuery)
  | status
  | say(Text)
  | student(StudentCommand)
  | instructor(InstructorCommand)
  | help
  | quit

// Makes a client's line safe to show on someone else's terminal.
pub fn printable(bytes: [u8]) -> Text {
  var text = ""
  for char in without_codes(bytes.utf8_lossy()).chars {
    text.push_char(if char.is_unsafe_to_print() { ' ' } else { char })
  }

  text
}

// A compiler's output has codes such as ESC[1;31m and ESC[K in it, which would stick to the word
// after them.
fn without_codes(text: Str) -> Text {
  var plain = ""
  for index, part in text.split_text("\u{1b}") {
    plain.add(if index == 0 { part } else { after_code(part) else " {part}" })
  }

  plain
}

// Takes what follows an ESC, up to the next one. Returns none if it doesn't begin a code.
fn after_code(text: Str) -> Text? {
  match text.bytes {
    ['[', ..] => {
      rest = text[text.skip(1, code_parameters)..]
      if rest.bytes is ['@'..='~', ..] { rest[1..] } else { rest }
    }
    [']', ..] => text.cut('\u{7}').1 else ""  // A link or a title, which ends at BEL or ESC\.
    ['\\', ..] => text[1..]
    ['(', '0'..='~', ..] => text[2..]
    else => none
  }
}

pub fn parse(text: Str) -> Command {
  (verb, rest) = cut_word(text)
  match verb.upper_ascii() {
    "ASK" => parse_ask(rest)
    "AMEND" => parse_amend(rest)
    "RESUME" => :resume(needed(rest))
    "STATUS" => alone(:status, rest)
    "SAY" => :say(needed(rest))
    "ACCEPT" => alone(:student(:accept), rest)
    "DECLINE" => alone(:student(:decline), rest)
    "LEAVE" => alone(:student(:leave), rest)
    "TEACH" => :teach(needed(rest))
    "LINE" => alone(:query(:line), rest)
    "SHOW" => :query(:show(needed(rest)))
    "NEXT" => alone(:instructor(:next), rest)
    "LOCK" => alone(:instructor(:lock), rest)
    "UNLOCK" => alone(:instructor(:unlock), rest)
    "SPLIT" => :instructor(:split(needed(rest)))
    "CLOSE" => :instructor(:close(if rest.is_empty() { none } else { rest }))
    "DROP" => :instructor(:drop(needed(rest)))
    "SOLVE" => :instructor(:solve(needed(rest)))
    "NOTES" => :query(:notes(parse_exercise(rest)))
    "FORGET" => :instructor(:forget(rest.to_int() else fail Refusal.usage))
    "HELP" => :help
    "QUIT" => alone(:quit, rest)
    else => fail Refusal.unknown
  }
}

// Refuses more words after a command that takes none, so that a stray sentence doesn't run as it.
fn alone(take command: Command, rest: Str) -> Command {
  if not rest.is_empty() { fail Refusal.usage }
  command
}

fn needed(text: Str) -> Text {
  if text.is_empty() { fail Refusal.usage }
  text
}

// Returns the first word and the rest, both trimmed.
fn cut_word(text: Str) -> (Str, Str) {
  (word, rest) = text.trim().cut(' ')
  (word, (rest else "").trim())
}

fn parse_ask(text: Str) -> Command {
  (name, after_name) = cut_word(text)
  (exercise, error) = cut_word(after_name)
  if exercise.is_empty() { fail Refusal.usage }
  request = Ask { name: parse_name(name), exercise: parse_exercise(exercise), error }
  if begins_paste(error) { :paste(request) } else { :ask(request) }
}

fn parse_amend(text: Str) -> Command {
  (exercise, error) = cut_word(text)
  request = Amend { exercise: parse_exercise(needed(exercise)), error }
  if begins_paste(error) { :amend_by_paste(request) } else { :amend(request) }
}

fn begins_paste(error: Str) -> Bool { error.is_empty() or error == error_line.heading }

fn parse_name(text: Str) -> Text {
  name = unicode.nfc(text)
  is_one_word =
    name.chars.all(char => is_visible_letter(char) or char.is_digit() or char is '-' | '_')
  if not is_one_word or not (1 <= name.char_count() <= max_name_chars) { fail Refusal.name }
  name
}

fn is_visible_letter(char: Char) -> Bool {
  unicode.is_letter(char) and not unicode.is_default_ignorable(char)
}

fn parse_exercise(text: Str) -> Exercise {
  Exercise.of(text.to_int() else fail Refusal.exercise) else fail Refusal.exercise
}
