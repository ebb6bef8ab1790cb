// Plays random mornings on the whole relay and on the model in src/model.tests, which have to
// agree.
import random
import server/scenarios { checkpoint, close, kill, move_clock, power_loss, start, write_bytes }
import ../model { Relay }
import ../refusal { Refusal }
import ./helpers { after_welcome, exchange, token, with_server }

with scenarios

const connections: List<Text> = ["c0", "c1", "c2", "c3", "c4", "c5", "c6", "c7", "c8", "c9"]

const student_names: List<Text> = [
  "amina", "bosco", "chantal", "david", "eliane", "fabrice", "gisele", "hirwa",
]

// Neighbors are similar, and those that are further apart mostly aren't.
const errors: List<Text> = ["a b c d e", "b c d e f", "c d e f g", "d e f g h", "x y z"]

// A random morning, which is played on the relay and on the model. `real_codes` has the code for
// each ticket, which the model calls code1, code2 and so on.
type Morning {
  rng: random.Rng,
  model: Relay = Relay(),
  real_codes: List<Text> = [],
  outcomes: Map<Text, Int> = Map(),
  history: Text = "",
}

fn Morning.pick(edit self, choices: [Text]) -> Text {
  @rng.choice(choices) else panic("there's something to choose")
}

// Returns what follows the exercise in an ASK or an AMEND. The lines around an error have other
// errors' words.
fn Morning.choose_error(edit self) -> Text {
  (error, other) = (@pick(errors), @pick(errors))
  heading = "Traceback (most recent call last):"
  @pick([
    " {error}",
    " OSError: {error}",
    "\n{error[..3]}\n{error[4..]}\n.",
    "\nmy error: \n{other}\n  OSERROR: {error}\nException: {other}\n.",
    "\n{other}\n{heading}\n  print('error: {other}')\nOSError: {error}\n.",
    "\nPrice? ^C{heading}\n  print('error: {other}')\nOSError: {error}\n.",
    "\napp: {heading}\napp:   print('error: {other}')\napp: OSError: {error}\n.",
    " {heading}\n  print('error: {other}')\n  QUIT\nOSError: {error}\n.",
  ])
}

// Most commands suit whoever is on the connection, but anyone may send any of them.
fn Morning.choose_command(edit self, connection: Str) -> Text {
  for_instructors = "NEXT LOCK UNLOCK SPLIT SOLVE CLOSE DROP LINE SHOW NOTES FORGET SAY STATUS"
  for_students = "ASK AMEND ACCEPT DECLINE LEAVE SAY STATUS"
  verbs = match @model.person_on(connection) {
    _ if @rng.chance(0.05) => "{for_instructors} {for_students} RESUME TEACH QUIT"
    :instructor(_) => for_instructors
    :student(ticket) if @model.pupils.any(pupil => pupil.ticket == ticket) => for_students
    else => if connection is "c0" | "c1" | "c2" { "TEACH" } else { "ASK RESUME" }
  }

  verb = @pick(verbs.words().map(word => copy word))
  exercise = if @rng.chance(0.85) { 7 } else { 8 }
  match verb {
    "ASK" => "ASK {@pick(student_names)} {exercise}{@choose_error()}"
    "AMEND" => "AMEND {exercise}{@choose_error()}"
    "SAY" | "SOLVE" => "{verb} words{@rng.below(1000)}"
    "SPLIT" | "DROP" | "SHOW" => "{verb} {@pick(student_names)}"
    "CLOSE" if @rng.chance(0.5) => "CLOSE {@pick(model.staff)}"
    "TEACH" => "TEACH {@pick(model.staff + ["nobody"])}"
    "RESUME" => {
      // The code may be in use on another connection, or its student may be out of the line.
      tickets = @model.pupils.map(pupil => pupil.ticket)
        + @model.finished.last_items(2)
        + [@rng.below(@model.last_ticket + 1)]
      "RESUME {@pick(tickets.map(ticket => "code{ticket}"))}"
    }
    "NOTES" => "NOTES {exercise}"
    "FORGET" => "FORGET {@rng.below(@model.last_tip + 2)}"
    else => verb
  }
}

// Invitations count apart from the commands that send or withdraw them, or they'd be rare.
fn outcome_of(command: Str, reply: Str, notices: [Text]) -> Text {
  if reply.starts_with("ERR") { return reply }
  for word in ["WITHDRAWN", "INVITED"] {
    if notices.any(text => text.starts_with(word)) { return word }
  }

  command.cut(' ').0
}

// Most random commands are refused, so this draws several, and takes the one whose outcome has been
// seen least. Asking and opening count for less, so that the line and the rooms fill up.
fn Morning.choose_step(edit self) -> (Text, Text) {
  told = replace(edit @model.told, [])  // It's slow to copy, and no outcome depends on it.
  var steps = List<(Text, Text, Text)>()
  for _ in 0..10 {
    connection = @pick(connections)
    command = @choose_command(connection)
    var trial = copy @model
    reply = trial.reply(connection, command).trim_prefix(model.prompt)
    steps.push((connection, command, outcome_of(command, reply, trial.told.map(it => it.1))))
  }

  @model.told = told
  (connection, command, outcome) =
    steps.min_by(step => @outcomes.get(step.2) else 0) else panic("it drew ten")
  @outcomes.get_or_insert(outcome, 0) += match outcome {
    "ASK" | "INVITED" | "WITHDRAWN" => 1
    "NEXT" => 2
    else => if outcome.starts_with("ERR") { 12 } else { 4 }
  }

  (connection, command)
}

// The model's clock is a few milliseconds off, so it can't judge an invitation that's just running
// out. line.tests has that boundary.
fn Morning.set_model_clock(edit self) {
  loop {
    @model.now_ms = checkpoint().at
    if @model.pupils.all(pupil => (@model.now_ms - pupil.invited_ms - 30_000).abs() > 500) {
      return
    }

    move_clock(1s)
  }
}

// Sends a command, and checks all that's sent to every connection.
fn Morning.run(edit self, connection: Str, command: Str) {
  @set_model_clock()
  @history.add("{connection}> {command}\n")
  already_told = @model.told.size
  expected = @model.reply(connection, command)
  reply = exchange(connection, @with_secret(command))
  sent = after_welcome(reply.bytes())
  (answer, own_notices) = sent.cut_text("\n* ")
  @expect_sent(connection, @in_models_words(answer), expected)
  expect reply.is_closed() == (expected is "BYE" | "ERR code" | "ERR token")
  if reply.is_closed() { @model.hang_up(connection) }

  for other in connections {
    reader = @model.person_on(other)
    notices = @model.told[already_told..].filter(((who, _)) => who == reader)
    var arrived = after_welcome(write_bytes(other, "", 1ms).bytes())
    if other == connection and own_notices is some(first) { arrived = "* {first}{arrived}" }
    @expect_sent(other, arrived, notices.map(((_, text)) => "* {text}").join("\n"))
  }
}

fn Morning.cut_off(edit self, connection: Str) {
  @history.add("{connection} is cut off\n")
  close(connection)
  @model.hang_up(connection)
}

fn Morning.restart(edit self) {
  @history.add("the relay restarts\n")
  if @rng.chance(0.5) { power_loss() } else { kill() }
  for connection in connections { @cut_off(connection) }
  start([])
}

fn Morning.with_secret(self, command: Str) -> Text {
  if command.strip_prefix("TEACH ") is some(name) { return "TEACH {token(name)}" }
  ticket = command.strip_prefix("RESUME code")?.to_int() else return command
  "RESUME {@real_codes.get(ticket - 1) else "nonsense"}"
}

fn Morning.in_models_words(edit self, reply: Str) -> Text {
  for reason in Refusal.all {
    if reply.trim_prefix(model.prompt) == "ERR {reason.name} {reason.explanation}" {
      return reply.trim_suffix(" {reason.explanation}")
    }
  }

  code = reply.cut_text("again and send RESUME ").1?.first_bytes(32) else return reply
  expect not @real_codes.has(code)
  @real_codes.push(code)
  reply.replace(code, "code{@real_codes.size}")
}

fn Morning.expect_sent(edit self, connection: Str, sent: Str, expected: Str) {
  expect "{connection} gets\n{sent}" == "{connection} gets\n{expected}"
  if sent != "" { @history.add("{sent}\n") }
}

// Returns all that was sent in either direction.
fn play_morning(seed: u64, steps: Int) -> Text {
  var morning = Morning { rng: random.new(seed) }
  for command in ["TEACH grace", "NEXT"] { morning.run("c0", command) }
  for _ in 0..steps {
    match morning.rng.below(100) {
      0..=2 => move_clock(20s)
      3..=6 => morning.cut_off(morning.pick(connections))
      7 => morning.restart()
      else => {}
    }

    (connection, command) = morning.choose_step()
    morning.run(connection, command)
  }

  morning.restart()
  for command in ["TEACH grace", "NOTES 7", "NOTES 8", "LINE"] { morning.run("c0", command) }
  morning.history
}

test "whatever anyone sends, in any order, the relay agrees with a plain model" (seed: u64) {
  set_time_limit(120s)
  with_server(() => expect play_morning(seed, 200).ends_with(" in line\n"))
}

test "a long morning with the model has every notice and every refusal that it knows" {
  with_server(() => {
    history = play_morning(1, 1_000)
    notices = """
      ASKED AMENDED TURN INVITED WITHDRAWN GUEST JOINED DECLINED SAID LEFT SPLIT SOLVED CLOSED
      DROPPED NOTE
      """
    for word in notices.words() { expect history.contains("* {word} ") }
    expect history.contains("- earlier: SAID ") and history.contains("please LEAVE")
    for word in ["SOLVED", "DROPPED"] { expect history.contains("- earlier: {word} ") }

    refusals = """
      forbidden teaching asked taken no_ticket no_room uninvited no_note no_student elsewhere busy
      deciding nobody empty code token seated
      """
    for word in refusals.words() { expect history.contains("ERR {word}\n") }
  })
}
