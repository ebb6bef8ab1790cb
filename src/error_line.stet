// Finds the one line of a paste that says what went wrong.
import unicode

pub const heading = "Traceback (most recent call last):"

const labels: List<Text> = ["error:", "exception:"]

// That's the last thing that a traceback raised, or else the first line that names an error.
pub fn of(error: Str) -> Str? {
  last_raised(error) else error.lines().first_where(line => names_an_error(line))?.trim()
}

// Under a traceback's heading, Python indents the calls, and then names what was raised.
fn last_raised(error: Str) -> Str? {
  lines = error.lines()
  start = try lines.find_last_where(line => line.starts_with(heading.trim_suffix(":")))
  lines[start + 1..].first_where(line => could_be_raised(line))?.trim_end()
}

pub fn could_be_raised(line: Str) -> Bool {
  (name, _) = line.trim_end().cut(':')
  not name.is_empty()
    and name.bytes.all(byte => byte.is_letter() or byte.is_digit() or byte is '.' | '_')
}

// A line such as "my error:" only introduces one.
pub fn names_an_error(line: Str) -> Bool {
  lower = line.lower_ascii()
  labels.any(label => lower.cut_text(label).1 is some(rest) and not unicode.trim(rest).is_empty())
}

pub fn has_label(line: Str) -> Bool {
  lower = line.lower_ascii()
  labels.any(label => lower.contains(label))
}

expect of("my error: \n  java.io.IOEXCEPTION: closed \nError: later")
  == "java.io.IOEXCEPTION: closed"

expect of("Error: first\n{heading}\n  f()\nKeyboardInterrupt") == "KeyboardInterrupt"
expect of("{heading}\n  print('error: no price')") == "print('error: no price')"
expect of("exception: it gave this error:") == "exception: it gave this error:"

expect of(each("", "my error:", "Exception:\u{a0}\nit broke", "error[E0382]: moved", heading))
  is none
