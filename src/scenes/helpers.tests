// What the scenes share. A scene runs the real main on a simulated network, disk and clock.
import tasks
import server/scenarios { close, write_bytes, write_bytes_until }
import ../help
import ../main
import ../model

// ## Starting the relay

pub fn token(instructor: Str) -> Text { "the-secret-token-of-{instructor}" }

pub fn with_files(files: [(Str, [u8])], scenario: fn()) {
  tokens = ["grace", "eric", "diane"].map(name => "{name}:{token(name)}").join(",")
  scenarios.run(
    main.main,
    settings: ["--listen", "127.0.0.1:8090", "INSTRUCTORS={tokens}"],
    files: files,
    scenario,
  )
}

pub fn with_server(scenario: fn()) { with_files([], scenario) }

pub fn with_staff(scenario: fn()) {
  with_server(() => {
    for name in model.staff { teach(name) }
    scenario()
  })
}

// ## Talking to it

pub fn after_welcome(bytes: [u8]) -> Text {
  bytes.utf8_lossy().trim_prefix("* {help.welcome}\n").trim_end()
}

pub fn exchange(connection: Str, text: Str) -> scenarios.Reply {
  write_bytes_until(connection, "{text}\n", 10s, so_far => after_welcome(so_far.bytes()) != "")
}

// Sends a line on the named connection, which stays open, and returns what arrives.
pub fn send(connection: Str, text: Str) -> Text {
  after_welcome(exchange(connection, text).bytes())
}

// Sends commands that have to succeed.
pub fn run(who: Str, commands: [Str]) {
  for command in commands {
    expect send(who, command).lines().any(text => text.starts_with("OK"))
  }
}

// Sends each command on its own connection, all at the same time, and returns their replies. A test
// that calls this is run many times, with the commands arriving in different orders.
pub fn race(commands: [(Str, Str)]) -> List<Text> {
  simulate(only: [], () => tasks.map(commands, ((who, command)) => send(who, command)))
}

// Returns what has arrived on the connection since it was last read.
pub fn heard(connection: Str) -> Text {
  write_bytes(connection, "", 1s).bytes().utf8_lossy().trim_end()
}

pub fn teach(name: Str) {
  expect send(name, "TEACH {token(name)}").contains("OK {name}, ")
}

// ## Asking

pub const price = "KeyError: 'price'"

pub const other_key = "KeyError: 'name'"

pub fn key_error(name: Str) -> Text { "/home/{name}/shop.py:{name.size}: {price}" }

pub fn traceback(raised: Str) -> Text {
  "Traceback (most recent call last):\n  File \"shop.py\", line 4, in checkout\n{raised}"
}

pub const paste_a = """
  Traceback (most recent call last):
    File "shop.py", line 9, in <module>
      print(checkout(basket))
    File "shop.py", line 4, in checkout
      bill += product['price']
  KeyError: 'price'
  """

pub fn code_in(reply: Str) -> Text {
  (_, code) = reply.lines()[0].cut_text("RESUME ")
  code else panic("there's no code in {reply}")
}

// What a student gets for asking. `told` is all that follows the line with their code, and `notes`
// has the notes that it offers.
pub data Asked { code: Text, told: Text, notes: List<Text> }

// Joins the line, on a connection that's named after the student.
pub fn ask(name: Str, error: Str = price, exercise: Int = 7) -> Asked {
  sent = send(name, "ASK {name} {exercise} {error}")
  reply = if error.has('\n') { sent.trim_prefix(model.prompt) } else { sent[..] }
  expect reply.contains("OK you're number")
  Asked {
    code: code_in(reply),
    told: reply.lines()[1..].join("\n"),
    notes: reply.lines().filter_map(text => text.strip_prefix("- note ").map(note => copy note)),
  }
}

// Makes `ask` paste the error below its command, and end it with a dot.
pub fn pasted(error: Str) -> Text { "\n{error}\n." }

// ## What people are told

pub fn in_line(number: Int) -> Text { "OK you're number {number} in line" }

pub fn turn(room: Int, instructor: Str) -> Text {
  "* TURN it's your turn: you're in room {room} with {instructor}"
}

pub fn invitation(room: Int, instructor: Str, error: Str = price) -> Text {
  "* INVITED to room {room} with {instructor}, so ACCEPT or DECLINE. It's about: {error}"
}

// The end of a reply that brings an invitation, and then its notice.
pub fn invited(number: Int, room: Int, instructor: Str, error: Str = price) -> Text {
  "{in_line(number)}, and invited to room {room} with {instructor}\n"
    + invitation(room, instructor, error)
}

pub const split_off =
  "* SPLIT grace thinks that your problem is different. You keep your place, number 1 in line"

pub fn closed(room: Int) -> Text { "* CLOSED room {room} has closed, and you keep your place" }

pub fn withdrawn(room: Int) -> Text {
  "* WITHDRAWN your invitation to room {room} no longer fits, and you keep your place"
}

pub const seated = "ERR seated you're in a room, so SAY what has changed, or ask to be split off"

pub fn said_by_grace(texts: [Text]) -> Text {
  texts.map(text => "- earlier: SAID instructor grace: {text}\n").join("")
}

// ## Steps that several scenes take

// Amina, Chantal and David have the same problem. Bosco has another, and Eliane has theirs on
// another exercise. Grace opens a room, and Eric is free. Returns Chantal's code.
pub fn open_first_room() -> Text {
  _ = ask("amina", key_error("amina"))
  _ = ask("bosco", "IndentationError: unexpected indent")
  code = ask("chantal", key_error("chantal")).code
  _ = ask("david", key_error("david"))
  _ = ask("eliane", key_error("eliane"), exercise: 8)
  for name in ["grace", "eric"] { teach(name) }

  expect send("grace", "NEXT") == """
    - amina, exercise 7, in room 1 with grace: {key_error("amina")}
    - chantal, exercise 7, invited to room 1 with grace: {key_error("chantal")}
    - david, exercise 7, invited to room 1 with grace: {key_error("david")}
    OK grace, you're in room 1
    """
  expect heard("amina") == turn(1, "grace")
  for name in ["chantal", "david"] {
    expect heard(name) == invitation(1, "grace", key_error("amina"))
  }

  code
}

// Opens Grace's room, and returns the name of the student who is seated and then those of the
// guests.
pub fn next_room() -> List<Text> {
  send("grace", "NEXT")
    .lines()
    .filter_map(text => text.strip_prefix("- ").map(row => copy row.cut(',').0))
}

pub fn expect_shown(name: Str, error: Str) {
  listed = error.lines().map(text => "- {text}\n").join("")
  expect send("grace", "SHOW {name}") == "{listed}OK {name} is on exercise 7"
}

// Eric helps a newcomer with this error, when nobody else is waiting. Returns the note's notice.
pub fn leave_note(error: Str, exercise: Int = 7) -> Text {
  if ask("passer", error, exercise: exercise).told.contains("* INVITED") {
    run("passer", ["DECLINE"])
  }

  expect send("eric", "NEXT").contains("- passer, exercise {exercise}, in room")
  (_, number) = send("eric", "SOLVE use cost").cut_text("OK that's note ")
  close("passer")
  "* NOTE {number else panic("it wasn't solved")} from eric, on \"{error}\": use cost"
}
