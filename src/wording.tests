const heading = "Traceback (most recent call last):\n"

fn call(code: Str) -> Text { "  File \"shop.py\", line 3, in total\n    {code}\n" }

test "a traceback is summed up by what was raised" {
  expect headline("{heading}{call("assert total == 3")}AssertionError") == "AssertionError"
  expect headline("{heading}{call(`print("Error: no", prices[id])`)}KeyError: 3") == "KeyError: 3"
}

table Code | text: Str {
  plain    | "total += price"
  message  | `print("Error: no price")`
  raising  | `raise Exception("error: none")`
  lone     | "price"
}

table Raised | text: Str {
  described  | "KeyError: 'price'"
  bare       | "AssertionError"
  unusual    | "KeyboardInterrupt"
  dotted     | "shop.models.Item.DoesNotExist: no such item"
}

fn traceback(calls: [Code], raised: Raised) -> Text {
  "{heading}{calls.map(code => call(code.text)).join("")}{raised.text}\n"
}

test "whatever code it shows, a chain of tracebacks is summed up by the last thing raised" (
  handled: List<(List<Code>, Raised)>,
  calls: List<Code>,
  raised: Raised,
) {
  chain = handled.map(((its_calls, its_error)) => traceback(its_calls, its_error))
    + [traceback(calls, raised)]
  output = chain.join("\nDuring handling of the above exception, another exception occurred:\n\n")
  expect headline("$ python shop.py\nLoading\n{output}$ \n") == raised.text
}

// What a program may have left on the line where a heading begins.
table Unfinished | text: Str {
  nothing        | ""
  prompt         | "Price? ^C"
  label          | "Total: "
  word           | "Keys"
  progress       | "  0%|    | 0/10"
  accented       | "Quantité é"
}

// A narrow notebook has no gap between the name of what was raised and the heading.
type Printer = terminal(Unfinished) | notebook(has_gap: Bool)

fn printed(printer: Printer, calls: [Code], raised: Raised) -> Text {
  match printer {
    :terminal(unfinished) => unfinished.text + traceback(calls, raised)
    :notebook(has_gap) => {
      gap = if has_gap { "      " } else { "" }
      cells = calls.map(code => "File shop.py:3\n      2 price\n----> 3 {code.text}\n\n").join("")
      "{raised.text.cut(':').0}{gap}{heading.replace(":", "")}{cells}{raised.text}\n"
    }
  }
}

// What loggers, containers and chat programs put before each line. Several may add up.
table Prefix | text: Str {
  space      | " "
  indent     | "    "
  container  | "web-1  | "
  quote      | ">"
  named      | "app: "
  level      | "ERROR: "
  logger     | "ERROR:root:"
  pytest     | "E   "
  boxed      | "│ "
}

fn prefixed(prefix: Str, output: Str) -> Text {
  output.lines().map(line => "{prefix}{line}\n").join("")
}

test "however tracebacks are printed and prefixed, they're summed up by the last thing raised" (
  handled: List<(Printer, List<Code>, Raised)>,
  last: (Printer, List<Code>, Raised),
  prefixes: List<Prefix>,
) {
  output = (handled + [last])
    .map(((printer, calls, raised)) => printed(printer, calls, raised))
    .join("\nDuring handling of the above exception, another exception occurred:\n\n")
  prefix = prefixes.map(it => it.text).join("")
  expect headline("help\n{prefixed(prefix, output)}thanks") == last.2.text
}

test "any text at all may be a traceback's prefix" (text: Text, calls: List<Code>, raised: Raised) {
  expect headline(prefixed(text.replace("\n", ""), traceback(calls, raised))) == raised.text
}

test "a prefix is left out even if lines without it come between, or the traceback is cut short" {
  web = "web-1  | "
  start = prefixed(web, heading + call("price"))
  expect headline("{start}db-1   | ready\n\n{web}AssertionError") == "AssertionError"
  expect headline("{web}{heading}{prefixed("web-2  | ", call("f()") + "KeyError")}{web}OSError")
    == "OSError"
  expect headline(prefixed(web, traceback([], :described)) + start) == "KeyError: 'price'"
}

table Initial | text: Str {
  latin       | "Stock"
  underscore  | "_"
  accented    | "É"
  decomposed  | "E\u{301}"
  cyrillic    | "Ошибка"
  han         | "缺货"
  devanagari  | "त्रुटि"
}

type NamePart = letters(Initial) | digits(u8) | dot | locals

fn NamePart.text(self) -> Text {
  match self {
    :letters(initial) => initial.text
    :digits(number) => "{number}"
    :dot => "."
    :locals => "<locals>"
  }
}

// Lines that may come between a heading and what was raised, and nearly look like it.
table Decoy | text: Str {
  dots      | "..."
  number    | "404"
  numbered  | "3: total"
  drive     | `C:\Users\amina\shop.py in checkout()`
  position  | "shop.py:3"
  logged    | "WARNING:root:slow"
  scope     | "<locals>"
  lambda    | "main.<lambda>"
  sentence  | "my error: here"
  symbol    | "→Error"
  mark      | "\u{301}"
}

test "what was raised is the first line that's a name, with or without a message" (
  decoys: List<Decoy>,
  initial: Initial,
  parts: List<NamePart>,
) {
  name = initial.text + parts.map(part => part.text()).join("")
  above = decoys.map(decoy => "{decoy.text}\n").join("")
  for ending in ["", ":", ": no bolts: 3 wanted", ":\u{a0}from a web page"] {
    expect error_line.of("{heading}{call("price")}{above}{name}{ending} \nthanks") == name + ending
  }
}
