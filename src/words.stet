// Boils an error message down to its words, without the file names and numbers that differ from
// one student's machine to the next.
import unicode
import ./error_line

pub type Words = Set<Text>

// A dot alone doesn't make a file name, or `console.log` and `user.name` would be lost.
const extensions: Set<Text> = Set.of(
  """
    c cc cjs class cpp cs css csv dart db dll ejs env erb exe gif go h hpp htm html ini ipynb jar
    java jpeg jpg js json jsx kt lock md mjs o pdf php png py pyc rb rs scss sh so sql sqlite
    sqlite3 stet svelte svg swift toml ts tsx txt vue xlsx xml yaml yml zip
    """.words()
    .map(extension => copy extension)
)

const separators = ascii_set(" \t\n\"'`()[]<>\{},;=")

// This many hex digits are an id or a hash, unless they're all letters. An error code such as E0382
// is shorter.
const min_hash_size = 7

// The words that an error is compared by.
pub fn to_compare(error: Str) -> Words {
  // If it has an error's line, nothing else that was pasted counts.
  claim if error_line.of(error) is some(line) { identical(result, of(line)) }

  of(error_line.of(error) else error)
}

pub fn of(error: Str) -> Words {
  var found = Words()
  text = error.split('\n').map(line => without_leading_file(line)).join("\n")
  for chunk in with_short_paths(text).split_in(separators) {
    if has_slash(chunk) { continue }
    for piece in chunk.split(':') {
      if is_file_name(without_query(piece)) { continue }
      for word in unicode.split_where(piece, char => not is_word_char(char)) {
        if not word.is_empty() and not is_number(word) { found.add(unicode.lower(word)) }
      }
    }
  }

  found
}

// A compiler begins a line with a file and a position, as in "My App/cart (1).c:3:5: error".
fn without_leading_file(line: Str) -> Str {
  (name, after_name) = line.cut(':')
  (position, message) = (after_name else return line).cut_text(": ")
  numbers = position.split(':').list()
  is_position = message is not none
    and numbers.size <= 2
    and numbers.all(number => not number.is_empty() and number.bytes.all(byte => byte.is_digit()))
  if is_position and has_known_extension(name) { line[name.size..] } else { line }
}

// A path may have spaces in it, as "/home/My First App/main.py" does, so paths are found before the
// error is split up. Each is cut down to one chunk with a slash in it.
fn with_short_paths(error: Str) -> Text {
  var shortened = "", done = 0
  for (at, _) in unicode.char_indices(error) {
    if at < done or not begins_path(error[..at], error[at..]) { continue }
    shortened.add("{error[done..at]}/")
    done = at + path_size(error[at..])
  }

  shortened + error[done..]
}

// In the middle of a sentence, there's no telling a route or a folder from the words after it. So a
// path there has to run from someone's home or a drive to a file.
fn begins_path(before: Str, text: Str) -> Bool {
  if before.ends_with("File \"") { return true }
  match before.bytes.last() else '\n' {
    '"' | '\'' | '`' | '(' | '\n' => has_root(text)
    ' ' => has_home(text) and is_file_name(text[..path_reach(text)])
    else => false
  }
}

fn has_root(text: Str) -> Bool {
  has_drive(text) or ["/", "./", "../", "~/"].any(root => text.starts_with(root))
}

fn has_home(text: Str) -> Bool {
  has_drive(text) or ["/home/", "/Users/", "/mnt/", "~/"].any(home => text.starts_with(home))
}

fn has_drive(text: Str) -> Bool {
  text.size >= 3 and text[0].is_letter() and text[1] == ':' and text[2] is '\\' | '/'
}

// How much of the text is surely the path that it begins with. That's all of a file's name if a
// quote, a bracket or a line number follows it, and otherwise just the folders.
fn path_size(text: Str) -> Int {
  reach = text[..path_reach(text)]
  after = text[reach.size..].bytes
  is_end_marked = after is ['"' | '\'' | '`' | ')', ..] | [':', '0'..='9', ..]
  if is_end_marked and is_file_name(reach) { return reach.size }
  reach.bytes.find_last_where(byte => byte is '/' | '\\') else 0
}

// The furthest that the path at the start of the text could go.
fn path_reach(text: Str) -> Int {
  var open_brackets = 0, word_start = 0
  for at, byte in text.bytes {
    match byte {
      '"' | '`' | '<' | '>' | '|' | '\n' => return at
      ':' if not (at == 1 and has_drive(text)) => return at
      '\'' if not is_inside_word(text, at) => return at
      '(' => open_brackets += 1
      ')' if open_brackets == 0 => return at
      ')' => open_brackets -= 1
      ' ' if is_file_name(text[word_start..at]) or has_root(text[at + 1..]) => return at
      ' ' => word_start = at + 1
      else => {}
    }
  }

  text.size
}

// As the apostrophe is in Jeanne d'Arc.
fn is_inside_word(text: Str, at: Int) -> Bool {
  at > 0
    and text[at - 1] != ' '
    and text[at + 1..].chars.first() is some(next)
    and unicode.is_letter(next)
}

fn has_slash(chunk: Str) -> Bool { chunk.has('/') or chunk.has('\\') }

// A browser may show a query after a file's name, as in Cart.jsx?t=1699, but user.db?.name is code.
fn without_query(piece: Str) -> Str {
  (name, query) = piece.cut('?')
  if query is some(text) and not text.has('.') { name } else { piece }
}

fn is_file_name(piece: Str) -> Bool {
  has_known_extension(unicode.trim_where(piece, char => not is_word_char(char)))
}

fn has_known_extension(name: Str) -> Bool {
  (_, extension) = name.cut_last('.')
  extension is some(text) and extensions.has(text.lower_ascii())
}

fn is_word_char(char: Char) -> Bool {
  unicode.is_letter(char) or unicode.is_digit(char) or char == '_'
}

// Such as 42, 0x7ffe, 250ms or a3f9c21. A name with digits in it, such as utf8, isn't a number.
fn is_number(word: Str) -> Bool {
  is_hash = word.size >= min_hash_size
    and word.bytes.all(byte => byte.to_digit(16) is not none)
    and word.bytes.any(byte => byte.is_digit())
  is_hash or word.chars.first() is some(first) and unicode.is_digit(first)
}
