// Wording that several replies and notices share. A reply is any number of detail lines, which
// begin with "- ", and then one line that begins with OK, ERR or BYE. A notice is one line
// that begins with "* ".
import unicode

const headline_columns = 120

pub fn listing(details: [Text], last_line: Str) -> Text {
  details.map(detail => "- {detail}\n").join("") + last_line
}

// The line that best sums up an error, which is last in a Python traceback and first in most
// others.
pub fn headline(error: Str) -> Text {
  lines = error.lines().map(line => line.trim()).filter(line => not line.is_empty())
  line = last_raised(error)
    else (lines.first_where(line => names_an_error(line)) else (lines.first() else ""))
  unicode.truncate(line, headline_columns)
}

// Under a traceback's heading, Python indents the calls, and then names what was raised.
fn last_raised(error: Str) -> Str? {
  lines = error.lines()
  heading = try lines.find_last_where(line => line.starts_with("Traceback (most recent call last)"))
  raised = try lines[heading + 1..].first_where(line => is_dotted_name(line.trim_end().cut(':').0))
  raised.trim_end()
}

fn is_dotted_name(text: Str) -> Bool {
  not text.is_empty()
    and text.bytes.all(byte => byte.is_letter() or byte.is_digit() or byte is '.' | '_')
}

fn names_an_error(line: Str) -> Bool {
  lower = line.lower_ascii()
  lower.contains("error:") or lower.contains("exception:")
}

expect headline("Traceback:\n  raise KeyError(id)\nKeyError: 'id'") == "KeyError: 'id'"
expect headline("\n  Segmentation fault\ncore dumped") == "Segmentation fault"
expect headline("x".repeat(500)) == "{"x".repeat(119)}…"
