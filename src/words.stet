// Boils an error message down to its words, without the file names and numbers that differ from
// one student's machine to the next.
import unicode

pub type Words = Set<Text>

// A dot alone doesn't make a file name, or `console.log` and `user.name` would be lost.
const extensions: Set<Text> = Set.of(
  """
    c cc cjs class cpp cs css csv dart db dll ejs env erb exe gif go h hpp htm html ini ipynb jar
    java jpeg jpg js json jsx kt lock md mjs o pdf php png py pyc rb rs scss sh so sql sqlite
    sqlite3 stet svelte svg swift toml ts tsx txt vue xlsx xml yaml yml zip
    """.words()
    .map(extension => copy extension)
)

const enclosers = ascii_set("\"'`()\n")
const separators = ascii_set(" \t[]<>\{},;=")

// This many hex digits are an id or a hash. An error code such as E0382 is shorter.
const min_hash_size = 7

pub fn of(error: Str) -> Words {
  var found = Words()
  for part in error.split_in(enclosers) {
    for chunk in without_spaced_path(part).split_in(separators) {
      if has_slash(chunk) { continue }
      for piece in chunk.split(':') {
        if is_file_name(piece) { continue }
        for word in unicode.split_where(piece, char => not is_word_char(char)) {
          if not word.is_empty() and not is_number(word) { found.add(unicode.lower(word)) }
        }
      }
    }
  }

  found
}

// A part that begins with a path, such as "/home/My First App/main.py", may have spaces in it. The
// path is taken to run up to the part's first colon, or else its end, and its folders are removed.
fn without_spaced_path(part: Str) -> Str {
  has_drive = part.size >= 3 and part[0].is_letter() and part[1] == ':' and part[2] is '\\' | '/'
  is_path = has_drive or ["/", "./", "../", "~/"].any(start => part.starts_with(start))
  if not is_path { return part }
  rest = if has_drive { part[2..] } else { part }
  path = rest[..rest.find_or_end(':')]
  last_slash = path.bytes.find_last_where(byte => byte is '/' | '\\')
    else panic("a path has a slash before any colon")
  rest[last_slash..]
}

fn has_slash(chunk: Str) -> Bool { chunk.has('/') or chunk.has('\\') }

fn is_file_name(piece: Str) -> Bool {
  (_, extension) = unicode.trim_where(piece, char => not is_word_char(char)).cut_last('.')
  extension is some(text) and extensions.has(text.lower_ascii())
}

fn is_word_char(char: Char) -> Bool {
  unicode.is_letter(char) or unicode.is_digit(char) or char == '_'
}

// Such as 42, 0x7ffe, 250ms or a3f9c21. A name with digits in it, such as utf8, isn't a number.
fn is_number(word: Str) -> Bool {
  is_hash = word.size >= min_hash_size
    and word.bytes.all(byte => byte.to_digit(16) is not none)
    and word.bytes.any(byte => byte.is_digit())
  is_hash or word.chars.first() is some(first) and unicode.is_digit(first)
}
