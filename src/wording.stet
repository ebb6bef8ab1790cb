// Wording that several replies and notices share. A reply is any number of detail lines, which
// begin with "- ", and then one line that begins with OK, ERR or BYE. A notice is one line
// that begins with "* ".
import unicode
import ./error_line

const headline_columns = 120

pub fn listing(details: [Text], last_line: Str) -> Text {
  details.map(detail => "- {detail}\n").join("") + last_line
}

pub fn recap(notices: [Text], answer: Str) -> Text {
  listing(notices.map(text => "earlier: {text}"), answer)
}

pub fn invitation(room: Int, instructor: Str, about: Str) -> Text {
  "INVITED to room {room} with {instructor}, so ACCEPT or DECLINE. It's about: {about}"
}

// An error's line, or else its first that isn't blank, cut to fit on a screen.
pub fn headline(error: Str) -> Text {
  line = error_line.of(error) else (error.lines().first_where(line => not line.is_blank()) else "")
  unicode.truncate(line.trim(), headline_columns)
}

expect headline("Traceback:\n  raise KeyError(id)\nKeyError: 'id'") == "KeyError: 'id'"
expect headline("\n  Segmentation fault\ncore dumped") == "Segmentation fault"
expect headline("x".repeat(500)) == "{"x".repeat(119)}…"
