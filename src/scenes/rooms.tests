// A room opens, and people join it, talk in it and are sent back from it.
import server/scenarios { close, power_loss, start, wait }
import ../model
import ./helpers {
  ask, closed, heard, in_line, key_error, open_first_room, race, run, said_by_grace, send,
  split_off, teach, token, with_server,
}

with scenarios

test "a guest may accept, or decline and keep their place" {
  with_server(() => {
    _ = open_first_room()
    for name in ["amina", "bosco", "eliane"] {
      for answer in ["ACCEPT", "DECLINE"] { expect send(name, answer).starts_with("ERR uninvited") }
    }

    expect send("chantal", "DECLINE") == in_line(2)
    expect send("david", "ACCEPT") == "OK you're in room 1 with grace, amina"
    expect send("amina", "LEAVE") == "* JOINED david: {key_error("david")}\nOK you've left the line"
    expect heard("grace")
      == "* DECLINED chantal\n* JOINED david: {key_error("david")}\n* LEFT amina"
    expect send("grace", "NEXT").starts_with("ERR busy")
  })
}

test "a room outlasts a power cut, and closing it gives everyone their place back" {
  with_server(() => {
    code = open_first_room()
    power_loss()
    start([])
    expect send("phone", "RESUME {code}")
      .ends_with("{in_line(2)}, and invited to room 1 with grace")
    expect send("phone", "ACCEPT") == "OK you're in room 1 with grace, amina"

    teach("diane")
    expect send("diane", "CLOSE").starts_with("ERR no_room")
    expect send("diane", "CLOSE grace") == "OK room 1 is closed"
    expect send("phone", "STATUS") == "{closed(1)}\n{in_line(3)}"
    expect send("diane", "NEXT").starts_with("- amina, exercise 7, in room 2 with diane")
  })
}

test "a student who doesn't answer holds up the line for half a minute, and keeps their turn" {
  with_server(() => {
    _ = open_first_room()
    run("bosco", ["LEAVE"])
    expect send("eric", "NEXT").starts_with("ERR deciding")
    wait(30s)
    expect send("eric", "NEXT").starts_with("- chantal, exercise 7, in room 2 with eric")
    expect send("chantal", "DECLINE").contains("ERR uninvited")
  })
}

test "three instructors who call at once get the three longest-waiting students" {
  with_server(() => {
    for i in 0..4 { _ = ask("s{i}", "oops", exercise: i) }
    for name in model.staff { teach(name) }

    replies = race([("grace", "NEXT"), ("eric", "NEXT"), ("diane", "NEXT")])
    for i, reply in replies.sorted() {
      expect reply.starts_with("- s{i}, exercise {i}, in room {i + 1} with")
        and reply.lines().size == 2
    }
  })
}

test "a student who is split off is ahead of everyone who asked after them" {
  with_server(() => {
    _ = open_first_room()
    run("chantal", ["ACCEPT"])
    expect send("eric", "NEXT").starts_with("- bosco")
    expect send("eric", "SPLIT chantal").starts_with("ERR elsewhere")
    expect send("grace", "SPLIT eliane").contains("ERR elsewhere")

    expect send("grace", "SPLIT chantal") == "OK chantal is number 1 in line"
    expect heard("chantal") == split_off
    expect heard("amina").ends_with("* LEFT chantal")
    run("eric", ["CLOSE"])
    run("bosco", ["LEAVE"])
    expect send("eric", "NEXT").starts_with("- chantal, exercise 7, in room 3 with eric")
  })
}

test "a student who accepts just as they're split off ends up waiting in their place" {
  with_server(() => {
    _ = open_first_room()
    _ = race([("chantal", "ACCEPT"), ("grace", "SPLIT chantal"), ("david", "DECLINE")])
    expect send("chantal", "STATUS").ends_with(in_line(2))
    expect send("david", "STATUS") == in_line(3)
  })
}

test "what's said in a room reaches those who are in it, and nobody else" {
  with_server(() => {
    code = open_first_room()
    run("eric", ["NEXT"])
    run("david", ["ACCEPT"])
    for name in ["grace", "amina", "bosco"] { _ = heard(name) }

    expect send("grace", "SAY print the keys") == "OK"
    expect send("amina", "SAY ok\r* SAID instructor")
      == "* SAID instructor grace: print the keys\nOK"
    expect heard("grace") == "* SAID amina: ok * SAID instructor"
    expect heard("david")
      == "* SAID instructor grace: print the keys\n* SAID amina: ok * SAID instructor"
    for name in ["chantal", "bosco", "eliane", "eric"] { expect heard(name) == "" }
    for name in ["chantal", "eliane"] { expect send(name, "SAY hi").starts_with("ERR no_room") }
    expect send("stranger", "SAY hi").starts_with("ERR no_ticket")
    expect not send("phone", "RESUME {code}").contains("SAID")

    run("grace", ["SPLIT david", "SAY now, amina"])
    expect not heard("david").contains("SAID")
  })
}

test "someone who is cut off catches up on what they missed" {
  with_server(() => {
    code = ask("amina", "oops").code
    teach("grace")
    close("amina")
    run("grace", ["NEXT", "SAY are you there?"])
    close("grace")
    expect send("amina", "RESUME {code}") == """
      - earlier: TURN it's your turn: you're in room 1 with grace
      - earlier: SAID instructor grace: are you there?
      OK you're in room 1 with grace
      """

    for i in 0..21 { run("amina", ["SAY {i}"]) }
    replayed = send("grace", "TEACH {token("grace")}")
    expect replayed.starts_with("- earlier: SAID amina: 1\n") and replayed.count("earlier") == 20
  })
}

// ## Catching up

test "a guest who accepts is shown the instructor's last 20 lines, and no student's" {
  with_server(() => {
    _ = open_first_room()
    steps = List.filled_by(21, i => "step {i + 1}")
    for step in steps {
      run("grace", ["SAY {step}"])
      run("amina", ["SAY done"])
    }

    expect heard("chantal") == ""
    expect send("david", "DECLINE") == in_line(3)
    expect send("chantal", "ACCEPT")
      == "{said_by_grace(steps[1..])}OK you're in room 1 with grace, amina"
  })
}

test "a guest is shown nothing from a colleague's room, or from the instructor's last" {
  with_server(() => {
    _ = open_first_room()
    run("grace", ["SAY in the first room", "CLOSE", "NEXT"])
    run("eric", ["NEXT", "SAY next door"])
    _ = heard("chantal")
    expect send("chantal", "ACCEPT") == "OK you're in room 2 with grace, amina"
  })
}

test "a guest who accepts just as the instructor speaks gets the line once" {
  with_server(() => {
    _ = open_first_room()
    replies = race([("chantal", "ACCEPT"), ("grace", "SAY print the keys")])
    expect (replies[0] + heard("chantal")).count("SAID instructor grace: print the keys") == 1
  })
}
