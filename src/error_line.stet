// Finds the one line of a paste that says what went wrong.
import unicode

pub const heading = "Traceback (most recent call last):"
const bare_heading = heading.trim_suffix(":")  // As a notebook prints it.

pub const labels: List<Text> = ["error:", "exception:"]

// That's the last thing that a traceback raised, or else the first line that names an error.
pub fn of(error: Str) -> Str? {
  lines = without_prefixes(error.lines())
  last_raised(lines) else lines.first_where(line => names_an_error(line))?.trim()
}

// Under a traceback's heading, Python indents the calls, and then names what was raised.
fn last_raised(lines: [Str]) -> Str? {
  start = try lines.find_last_where(line => line.contains(bare_heading))
  lines[start + 1..].first_where(line => could_be_raised(line))?.trim_end()
}

pub fn could_be_raised(line: Str) -> Bool {
  (name, message) = line.trim_end().cut(':')
  is_name(name) and (message?.chars.first() else ' ').is_space()
}

// A class that's defined inside a function has a name such as main.<locals>.OutOfStock.
fn is_name(text: Str) -> Bool {
  text.chars.first() is some(first)
    and (unicode.is_letter(first) or first == '_')
    and text.replace("<locals>", "").chars.all(char => is_name_char(char))
}

// Some alphabets write their accents or their vowels as marks.
fn is_name_char(char: Char) -> Bool {
  unicode.is_letter(char)
    or unicode.is_digit(char)
    or char is '.' | '_'
    or unicode.category(char) is :nonspacing_mark | :spacing_mark
}

// A line such as "my error:" only introduces one.
pub fn names_an_error(line: Str) -> Bool {
  lower = line.lower_ascii()
  labels.any(label => lower.cut_text(label).1 is some(rest) and not unicode.trim(rest).is_empty())
}

// ## Prefixes

// A logger, a container or a chat program may put the same text before each line of a traceback.
// Nothing marks where that ends, so each heading gives two guesses:
// - The `lead` is all that's before the heading. That's usually right. But it's too long if it
//   takes in a prompt or a notebook's label, and too short if an ASK line has trimmed its indent.
// - The `margin` is what the next line shows the prefix to be, which mends those cases.
// `Prefix.strip` then picks between them for each line. In "web | Price? ^CTraceback", the lead is
// "web | Price? ^C" and the margin is "web | ". error_line.tests has an example of each case.
type Prefix { lead: Str, margin: Str }

// Each line loses the prefix of the nearest heading above it.
fn without_prefixes(lines: [Str]) -> List<Str> {
  var prefix = Prefix { lead: "", margin: "" }, stripped = List<Str>()
  for at, line in lines {
    rest = prefix.strip(line)
    stripped.push(rest)
    if rest.contains(bare_heading) { prefix = guess_prefix(line, lines[at + 1..]) }
  }

  stripped
}

fn guess_prefix(heading_line: Str, below: [Str]) -> Prefix {
  (lead, _) = heading_line.cut_last_text(bare_heading)
  next = below.first_where(line => not line.is_blank()) else return Prefix { lead, margin: lead }
  Prefix { lead, margin: margin_before_call(lead, next) else shared_margin(lead, next) }
}

// Python indents a call by two spaces, so the margin is whatever is before those. The lead has to
// bear that out, though it may have lost spaces.
fn margin_before_call(lead: Str, next: Str) -> Str? {
  (margin, call) = next.cut_text(`  File "`)
  if call is not none and lead.starts_with(margin.trim_end()) { margin } else { none }
}

// With no call to go by, the margin is what both lines begin with. Letters at the end of that don't
// count, since a notebook's label is the name that was raised, and the next line may begin alike.
fn shared_margin(lead: Str, next: Str) -> Str {
  unicode.split_suffix_where(lead.common_prefix(next), char => is_name_char(char)).0
}

// Removes whichever guess the line begins with. If it begins with both, that's the longer, unless
// it would take the name that was raised, as the lead of a narrow notebook's "KeyErrorTraceback"
// does.
fn Prefix.strip(self, line: Str) -> Str {
  match (line.strip_prefix(@lead), line.strip_prefix(@margin)) {
    (none, none) => line
    (some(rest), none) | (none, some(rest)) => rest
    (some(after_lead), some(after_margin)) => if @lead.size > @margin.size
        and not has_lost_name(after_lead) {
      after_lead
    } else {
      after_margin
    }
  }
}

fn has_lost_name(rest: Str) -> Bool { rest.is_empty() or rest.starts_with(":") }
