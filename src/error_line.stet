// Finds the one line of a paste that says what went wrong.
import unicode

pub const heading = "Traceback (most recent call last):"
const bare_heading = heading.trim_suffix(":")  // As a notebook prints it.

const labels: List<Text> = ["error:", "exception:"]

// That's the last thing that a traceback raised, or else the first line that names an error.
pub fn of(error: Str) -> Str? {
  lines = without_prefixes(error.lines())
  last_raised(lines) else lines.first_where(line => names_an_error(line))?.trim()
}

// Under a traceback's heading, Python indents the calls, and then names what was raised.
fn last_raised(lines: [Str]) -> Str? {
  start = try lines.find_last_where(line => line.contains(bare_heading))
  lines[start + 1..].first_where(line => could_be_raised(line))?.trim_end()
}

// Each line loses the prefix of the nearest heading above it.
fn without_prefixes(lines: [Str]) -> List<Str> {
  var prefix = Prefix { lead: "", margin: "" }, stripped = List<Str>()
  for at, line in lines {
    rest = prefix.strip(line)
    stripped.push(rest)
    if rest.contains(bare_heading) {
      (lead, _) = line.cut_last_text(bare_heading)
      prefix = Prefix { lead, margin: margin(lead, lines[at + 1..]) }
    }
  }

  stripped
}

// `lead` is all that's before a traceback's heading, and `margin` is what was put before the lines
// below it. They may differ: in "web | Price? ^CTraceback", the margin is just "web | ".
type Prefix { lead: Str, margin: Str }

fn margin(lead: Str, below: [Str]) -> Str {
  next = below.first_where(line => not line.is_blank()) else return lead

  // A call shows the margin even if the heading has lost its indent, as it does on an ASK line.
  (before, call) = next.cut_text(`  File "`)
  if call is not none and lead.starts_with(before.trim_end()) { return before }

  // A notebook's lead ends with what was raised, and the next line may begin with the same letters.
  unicode.split_suffix_where(lead.common_prefix(next), char => is_name_char(char)).0
}

fn Prefix.strip(self, line: Str) -> Str {
  after_margin = line.strip_prefix(@margin) else return line.trim_prefix(@lead)
  after_lead = line.strip_prefix(@lead) else return after_margin

  // In a narrow notebook, the lead is the very name that was raised: "KeyErrorTraceback".
  is_whole_name = after_lead.cut(':').0.is_empty()
  if @lead.size > @margin.size and not is_whole_name { after_lead } else { after_margin }
}

pub fn could_be_raised(line: Str) -> Bool {
  (name, message) = line.trim_end().cut(':')
  is_name(name) and (message?.chars.first() else ' ').is_space()
}

// A class that's defined inside a function has a name such as main.<locals>.OutOfStock.
fn is_name(text: Str) -> Bool {
  text.chars.first() is some(first)
    and (unicode.is_letter(first) or first == '_')
    and text.replace("<locals>", "").chars.all(char => is_name_char(char))
}

// Some alphabets write their accents or their vowels as marks.
fn is_name_char(char: Char) -> Bool {
  unicode.is_letter(char)
    or unicode.is_digit(char)
    or char is '.' | '_'
    or unicode.category(char) is :nonspacing_mark | :spacing_mark
}

// A line such as "my error:" only introduces one.
pub fn names_an_error(line: Str) -> Bool {
  lower = line.lower_ascii()
  labels.any(label => lower.cut_text(label).1 is some(rest) and not unicode.trim(rest).is_empty())
}

pub fn has_label(line: Str) -> Bool {
  lower = line.lower_ascii()
  labels.any(label => lower.contains(label))
}

expect of("my error: \n  java.io.IOEXCEPTION: closed \nError: later")
  == "java.io.IOEXCEPTION: closed"

expect of("Error: first\n{heading}\n  f()\nKeyboardInterrupt") == "KeyboardInterrupt"
expect of("{heading}\n  print('error: no price')") == "print('error: no price')"
expect of("exception: it gave this error:") == "exception: it gave this error:"

expect of(each("", "my error:", "Exception:\u{a0}\nit broke", "error[E0382]: moved", heading))
  is none
