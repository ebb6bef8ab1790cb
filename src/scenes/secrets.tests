// What's said in a room, the codes and the tokens make no difference to anyone outside it.
import server/scenarios { checkpoint, close, count_writes_containing, start }
import ../model
import ./helpers { ask, code_in, heard, invitation, run, said_by_grace, send, token, with_server }

with scenarios

// Starts a new relay with its own tokens, on which Grace and Amina say `speech` in their room.
// Everyone else then tries every command. Returns all that they're sent, apart from a newcomer's
// own code.
fn outsiders_view(world: Str, speech: [Str]) -> List<Text> {
  tokens = Map.of(model.staff, name => (name, "{token(name)}-in-{world}"))
  setting = tokens.map((name, secret) => "{name}:{secret}").join(",")
  start(["--listen", "127.0.0.1:8090", "--data", world, "INSTRUCTORS={setting}"])
  since = checkpoint()

  var codes = Map<Text, Text>()
  for name in ["amina", "bosco", "chantal", "david", "eliane", "fabrice"] {
    codes[name] = ask(name, if name == "bosco" { "IndexError" } else { "KeyError" }).code
  }

  // Bosco is in Eric's room, David was split off, Eliane declined, and two are still invited.
  for name, secret in tokens { run(name, ["TEACH {secret}"]) }
  for name in ["grace", "eric"] { run(name, ["NEXT"]) }
  run("david", ["ACCEPT"])
  run("grace", ["SPLIT david"])
  run("eliane", ["DECLINE"])

  for text in speech {
    for who in ["grace", "amina"] { expect send(who, "SAY {text}").ends_with("OK") }
    expect heard("grace") == "* SAID amina: {text}"
  }

  // Chantal joins the room after that, and is shown just Grace's side of it.
  caught_up = said_by_grace(speech.last_items(20).map(text => copy text))
  expect send("chantal", "ACCEPT")
    == "{invitation(1, "grace", "KeyError")}\n{caught_up}OK you're in room 1 with grace, amina"

  // The name Amina passes to someone else.
  run("amina", ["LEAVE"])
  reply = send("namesake", "ASK amina 7 KeyError")
  codes["namesake"] = code_in(reply)
  var view: List<Text> = [reply.replace(codes["namesake"], "")]

  commands = [
    "STATUS",
    "HELP",
    "LINE",
    "SHOW amina",
    "SHOW chantal",
    "NOTES 7",
    "SAY hello",
    "NEXT",
    "LOCK",
    "UNLOCK",
    "ASK chantal 7 KeyError",
    "AMEND 7 KeyError",
    "SPLIT chantal",
    "DECLINE",
    "ACCEPT",
    "SOLVE so",
    "FORGET 2",
    "CLOSE grace",
    "DROP chantal",
    "LEAVE",
  ]
  outsiders = [
    "stranger", "namesake", "bosco", "chantal", "david", "eliane", "fabrice", "eric", "diane",
  ]
  for who in outsiders[1..] {
    sign_in = if tokens.has(who) { "TEACH {tokens[who]}" } else { "RESUME {codes[who]}" }
    view.push(send("{who}'s phone", sign_in))
    close("{who}'s phone")
  }

  for command in commands {
    for who in outsiders {
      answer = send(who, command)
      view.push("{who}> {command}\n{answer}")
    }
  }

  view += outsiders.map(who => heard(who))
  view.push(send("stranger", "RESUME {codes["amina"]}"))
  view.push(send("stranger", "TEACH {tokens["grace"].first_bytes(20)}"))

  for secret in codes.values() + tokens.values() {
    expect count_writes_containing(secret) == 0 and not since.was_logged(secret)
  }

  for text in speech { expect not since.was_logged(text) }
  for who in outsiders[1..] + ["grace", "amina"] { close(who) }
  view
}

// The codes are random, so they differ between the two as well.
test "nothing that an outsider is sent depends on what's said in a room, a code or a token" {
  with_server(() => {
    quiet = outsiders_view("one", [])
    talkative = outsiders_view("another", List.filled(25, "the exam's answer is cost"))
    for i, seen in quiet { expect talkative[i] == seen }
  })
}
