import ./wording

// This is the paste's error's line, and so it's also what the paste is shown as.
fn expect_line(paste: Str, line: Str) {
  expect of(paste) == line and wording.headline(paste) == line
}

// Spelled out here, so that a slip in `heading` is noticed.
const heading_line = "Traceback (most recent call last):\n"

fn call(code: Str) -> Text { "  File \"shop.py\", line 3, in total\n    {code}\n" }

test "an error's line is what was raised, or else the first line with a label and a message" {
  expect of("my error: \n  java.io.IOEXCEPTION: closed \nError: later")
    == "java.io.IOEXCEPTION: closed"

  expect of("Error: first\n{heading}\n  f()\nKeyboardInterrupt") == "KeyboardInterrupt"
  expect of("{heading}\n  print('error: no price')") == "print('error: no price')"
  expect of("exception: it gave this error:") == "exception: it gave this error:"

  expect of(each("", "my error:", "Exception:\u{a0}\nit broke", "error[E0382]: moved", heading))
    is none
}

test "a traceback is summed up by what was raised" {
  expect_line("{heading_line}{call("assert total == 3")}AssertionError", "AssertionError")
  expect_line("{heading_line}{call(`print("Error: no", prices[id])`)}KeyError: 3", "KeyError: 3")
}

table Code | text: Str {
  plain    | "total += price"
  message  | `print("Error: no price")`
  raising  | `raise Exception("error: none")`
  lone     | "price"
}

table Raised | text: Str {
  described  | "KeyError: 'price'"
  bare       | "AssertionError"
  unusual    | "KeyboardInterrupt"
  dotted     | "shop.models.Item.DoesNotExist: no such item"
}

fn traceback(calls: [Code], raised: Raised) -> Text {
  "{heading_line}{calls.map(code => call(code.text)).join("")}{raised.text}\n"
}

test "whatever code it shows, a chain of tracebacks is summed up by the last thing raised" (
  handled: List<(List<Code>, Raised)>,
  calls: List<Code>,
  raised: Raised,
) {
  chain = handled.map(((its_calls, its_error)) => traceback(its_calls, its_error))
    + [traceback(calls, raised)]
  output = chain.join("\nDuring handling of the above exception, another exception occurred:\n\n")
  expect_line("$ python shop.py\nLoading\n{output}$ \n", raised.text)
}

// ## Prefixes

fn margin_under(lead: Str, next: Str) -> Text {
  line = "{lead}{heading}"
  prefix = guess_prefix(line, ["", next])
  expect prefix.lead == lead
  prefix.margin
}

test margin_under {
  "web | ", `web |   File "shop.py"`          => "web | "
  "web | Price? ^C", `web |   File "shop.py"` => "web | "  // A prompt.
  "", `      File "shop.py"`                  => "    "    // An ASK line.
  "web | ", `db |   File "shop.py"`           => ""        // Another's line.
  "> FileError   ", "> File shop.py:3"        => "> "      // A notebook.
}

test "a line loses the longer guess that it begins with, but never the whole name that was raised" {
  expect Prefix { lead: "web | ", margin: "" }.strip("web | OSError") == "OSError"
  expect Prefix { lead: "", margin: "    " }.strip("    OSError") == "OSError"
  expect Prefix { lead: "> Price? ^C", margin: "> " }.strip("> OSError") == "OSError"
  expect Prefix { lead: ">", margin: ">   " }.strip(">OSError") == "OSError"
  expect Prefix { lead: "> ", margin: "> " }.strip("thanks") == "thanks"
  for raised in ["OSError", "OSError: closed"] {
    expect Prefix { lead: "> OSError", margin: "> " }.strip("> {raised}") == raised
  }
}

// What a program may have left on the line where a heading begins.
table Unfinished | text: Str {
  nothing        | ""
  prompt         | "Price? ^C"
  label          | "Total: "
  word           | "Keys"
  progress       | "  0%|    | 0/10"
  accented       | "Quantité é"
}

// A narrow notebook has no gap between the name of what was raised and the heading.
type Printer = terminal(Unfinished) | notebook(has_gap: Bool)

fn printed(printer: Printer, calls: [Code], raised: Raised) -> Text {
  match printer {
    :terminal(unfinished) => unfinished.text + traceback(calls, raised)
    :notebook(has_gap) => {
      gap = if has_gap { "      " } else { "" }
      cells = calls.map(code => "File shop.py:3\n      2 price\n----> 3 {code.text}\n\n").join("")
      "{raised.text.cut(':').0}{gap}{heading_line.replace(":", "")}{cells}{raised.text}\n"
    }
  }
}

// What loggers, containers and chat programs put before each line. Several may add up.
table Tag   | text: Str {
  space     | " "
  indent    | "    "
  container | "web-1  | "
  quote     | ">"
  named     | "app: "
  level     | "ERROR: "
  logger    | "ERROR:root:"
  pytest    | "E   "
  boxed     | "│ "
}

fn prefixed(prefix: Str, output: Str) -> Text {
  output.lines().map(line => "{prefix}{line}\n").join("")
}

test "however tracebacks are printed and prefixed, they're summed up by the last thing raised" (
  handled: List<(Printer, List<Code>, Raised)>,
  last: (Printer, List<Code>, Raised),
  prefixes: List<Tag>,
) {
  output = (handled + [last])
    .map(((printer, calls, raised)) => printed(printer, calls, raised))
    .join("\nDuring handling of the above exception, another exception occurred:\n\n")
  prefix = prefixes.map(it => it.text).join("")
  expect_line("help\n{prefixed(prefix, output)}thanks", last.2.text)
}

test "any text at all may be a traceback's prefix" (text: Text, calls: List<Code>, raised: Raised) {
  expect_line(prefixed(text.replace("\n", ""), traceback(calls, raised)), raised.text)
}

test "a prefix is left out even if lines without it come between, or the traceback is cut short" {
  web = "web-1  | "
  start = prefixed(web, heading_line + call("price"))
  expect_line("{start}db-1   | ready\n\n{web}AssertionError", "AssertionError")
  expect_line(
    "{web}{heading_line}{prefixed("web-2  | ", call("f()") + "KeyError")}{web}OSError",
    "OSError",
  )
  expect_line(prefixed(web, traceback([], :described)) + start, "KeyError: 'price'")
}

// ## Names

table Initial | text: Str {
  latin       | "Stock"
  underscore  | "_"
  accented    | "É"
  decomposed  | "E\u{301}"
  cyrillic    | "Ошибка"
  han         | "缺货"
  devanagari  | "त्रुटि"
}

type NamePart = letters(Initial) | digits(u8) | dot | locals

fn NamePart.text(self) -> Text {
  match self {
    :letters(initial) => initial.text
    :digits(number) => "{number}"
    :dot => "."
    :locals => "<locals>"
  }
}

// Lines that may come between a heading and what was raised, and nearly look like it.
table Decoy | text: Str {
  dots      | "..."
  number    | "404"
  numbered  | "3: total"
  drive     | `C:\Users\amina\shop.py in checkout()`
  position  | "shop.py:3"
  logged    | "WARNING:root:slow"
  scope     | "<locals>"
  lambda    | "main.<lambda>"
  sentence  | "my error: here"
  symbol    | "→Error"
  mark      | "\u{301}"
}

test "what was raised is the first line that's a name, with or without a message" (
  decoys: List<Decoy>,
  initial: Initial,
  parts: List<NamePart>,
) {
  name = initial.text + parts.map(part => part.text()).join("")
  above = decoys.map(decoy => "{decoy.text}\n").join("")
  for ending in ["", ":", ": no bolts: 3 wanted", ":\u{a0}from a web page"] {
    expect of("{heading_line}{call("price")}{above}{name}{ending} \nthanks") == name + ending
  }
}
