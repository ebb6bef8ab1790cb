// These tests run the real main on a simulated network, disk and clock.
import server/scenarios {
  checkpoint, close, power_loss, send_sigterm, set_disk_fault, start, wait, write_bytes,
}
import ./model
import ./scenes/helpers {
  after_welcome, ask, closed, code_in, heard, in_line, key_error, leave_note, open_first_room,
  price, race, run, said_by_grace, send, split_off, teach, token, turn, with_server,
}

with scenarios

test "a lost connection or a power cut doesn't cost a student their place" {
  with_server(() => {
    amina = ask("amina", "KeyError").code
    bosco = ask("bosco", "KeyError").code
    close("amina")
    expect send("bosco", "STATUS") == in_line(2)

    power_loss()
    start([])
    expect send("laptop", "RESUME {bosco}") == in_line(2)
    expect send("phone", "ASK AMINA 7 KeyError").starts_with("ERR taken")
    expect send("phone", "RESUME {amina}") == in_line(1)
  })
}

test "a student has one ticket at a time, and goes to the back if they leave and ask again" {
  with_server(() => {
    code = ask("amina", "KeyError").code
    _ = ask("bosco", "KeyError")
    expect send("amina", "ASK other 8 KeyError").starts_with("ERR asked")
    expect send("amina", "LEAVE") == "OK you've left the line"
    expect send("amina", "LEAVE").starts_with("ERR no_ticket")
    expect send("bosco", "STATUS") == in_line(1)

    _ = ask("amina", "KeyError")
    expect send("amina", "STATUS") == in_line(2)
    expect send("phone", "RESUME {code}").starts_with("ERR code")
  })
}

test "nobody can act on a ticket without its code" {
  with_server(() => {
    _ = ask("amina", "KeyError")
    expect send("stranger", "LEAVE").starts_with("ERR no_ticket")
    reply = write_bytes("stranger", "RESUME amina\nLEAVE\n", 1s)
    expect after_welcome(reply.bytes()) == "ERR code nobody in line has that code"
      and reply.is_closed()
    expect send("amina", "STATUS") == in_line(1)
  })
}

test "a student may wait in silence or make a typo, but an idle stranger is disconnected" {
  with_server(() => {
    _ = ask("amina", "KeyError")
    expect send("stranger", "STATUS").starts_with("ERR no_ticket")
    wait(1h, jumps: 10)
    expect write_bytes("stranger", "", 1s).is_closed()
    expect send("amina", "STATSU").starts_with("ERR unknown")
    expect send("amina", "STATUS") == in_line(1)
    expect write_bytes("amina", "QUIT\n", 1s).is_closed()
  })
}

test "students who ask at once each get a different place" {
  with_server(() => {
    replies = race([("s0", "ASK s0 7 oops"), ("s1", "ASK s1 7 oops"), ("s2", "ASK s2 7 oops")])
    expect replies.map(reply => copy reply.lines()[1]).sorted()
      == [in_line(1), in_line(2), in_line(3)]
  })
}

test "a stranger's line that isn't a command closes the connection" {
  with_server(() => {
    reply = write_bytes("stranger", "EHLO\nASK amina 7 oops\n", 1s)
    expect after_welcome(reply.bytes()).starts_with("ERR unknown") and reply.is_closed()
    expect send("amina", "ASK amina 7 oops").ends_with(in_line(1))
  })
}

test "a question that can't be saved isn't confirmed" {
  with_server(() => {
    set_disk_fault(:full)
    expect send("amina", "ASK amina 7 oops").starts_with("ERR down")
    set_disk_fault(:ok)
    expect send("amina", "ASK amina 7 oops").ends_with(in_line(1))
  })
}

test "a shutdown doesn't wait for an idle client" {
  with_server(() => {
    _ = ask("amina", "oops")
    since = checkpoint()
    send_sigterm()
    expect since.exit_codes() == [0]
    elapsed_ms = checkpoint().at - since.at
    expect elapsed_ms < 1000
  })
}

test "an instructor sees the line and each student's error" {
  with_server(() => {
    _ = ask("amina", "KeyError: 'id'")
    _ = ask("bosco", "no such file", exercise: 2)
    teach("grace")
    expect send("grace", "STATUS") == "OK grace, you have no room open, and 2 waiting"
    expect send("grace", "LINE") == """
      - amina, exercise 7: KeyError: 'id'
      - bosco, exercise 2: no such file
      OK 2 in line
      """
    expect send("grace", "SHOW Bosco") == "- no such file\nOK bosco is on exercise 2"
    expect send("grace", "SHOW chantal").starts_with("ERR no_student")
    expect send("grace", "ASK grace 7 oops").starts_with("ERR teaching")
  })
}

test "only an instructor can run an instructor's commands" {
  with_server(() => {
    _ = ask("amina", "KeyError")
    for command in [
      "LINE", "SHOW amina", "DROP amina", "NEXT", "SPLIT amina", "CLOSE grace", "SOLVE so",
      "NOTES 7", "FORGET 1", "LOCK", "UNLOCK",
    ] {
      for who in ["amina", "stranger"] { expect send(who, command).starts_with("ERR forbidden") }
    }

    reply = write_bytes("stranger", "TEACH {token("nobody")}\nLINE\n", 1s)
    expect after_welcome(reply.bytes()) == "ERR token that isn't an instructor's token"
      and reply.is_closed()
  })
}

test "instructors hear who asks, and a student hears that they were dropped" {
  with_server(() => {
    teach("grace")
    _ = ask("amina", "KeyError: 'id'")
    expect heard("grace") == "* ASKED amina, exercise 7: KeyError: 'id'"
    _ = ask("bosco", "KeyError: 'id'")
    teach("eric")
    expect send("eric", "DROP amina") == "OK amina is out of the line"
    expect heard("amina") == "* DROPPED eric took you out of the line"
    expect send("bosco", "STATUS") == in_line(1)
  })
}

// ## Rooms

test "a guest may accept, or decline and keep their place" {
  with_server(() => {
    _ = open_first_room()
    for name in ["amina", "bosco", "eliane"] {
      for answer in ["ACCEPT", "DECLINE"] { expect send(name, answer).starts_with("ERR uninvited") }
    }

    expect send("chantal", "DECLINE") == in_line(2)
    expect send("david", "ACCEPT") == "OK you're in room 1 with grace, amina"
    expect send("amina", "LEAVE") == "* JOINED david: {key_error("david")}\nOK you've left the line"
    expect heard("grace")
      == "* DECLINED chantal\n* JOINED david: {key_error("david")}\n* LEFT amina"
    expect send("grace", "NEXT").starts_with("ERR busy")
  })
}

test "a room outlasts a power cut, and closing it gives everyone their place back" {
  with_server(() => {
    code = open_first_room()
    power_loss()
    start([])
    expect send("phone", "RESUME {code}")
      .ends_with("{in_line(2)}, and invited to room 1 with grace")
    expect send("phone", "ACCEPT") == "OK you're in room 1 with grace, amina"

    teach("diane")
    expect send("diane", "CLOSE").starts_with("ERR no_room")
    expect send("diane", "CLOSE grace") == "OK room 1 is closed"
    expect send("phone", "STATUS") == "{closed(1)}\n{in_line(3)}"
    expect send("diane", "NEXT").starts_with("- amina, exercise 7, in room 2 with diane")
  })
}

test "a student who doesn't answer holds up the line for half a minute, and keeps their turn" {
  with_server(() => {
    _ = open_first_room()
    run("bosco", ["LEAVE"])
    expect send("eric", "NEXT").starts_with("ERR deciding")
    wait(30s)
    expect send("eric", "NEXT").starts_with("- chantal, exercise 7, in room 2 with eric")
    expect send("chantal", "DECLINE").contains("ERR uninvited")
  })
}

test "three instructors who call at once get the three longest-waiting students" {
  with_server(() => {
    for i in 0..4 { _ = ask("s{i}", "oops", exercise: i) }
    for name in model.staff { teach(name) }

    replies = race([("grace", "NEXT"), ("eric", "NEXT"), ("diane", "NEXT")])
    for i, reply in replies.sorted() {
      expect reply.starts_with("- s{i}, exercise {i}, in room {i + 1} with")
        and reply.lines().size == 2
    }
  })
}

test "a student who is split off is ahead of everyone who asked after them" {
  with_server(() => {
    _ = open_first_room()
    run("chantal", ["ACCEPT"])
    expect send("eric", "NEXT").starts_with("- bosco")
    expect send("eric", "SPLIT chantal").starts_with("ERR elsewhere")
    expect send("grace", "SPLIT eliane").contains("ERR elsewhere")

    expect send("grace", "SPLIT chantal") == "OK chantal is number 1 in line"
    expect heard("chantal") == split_off
    expect heard("amina").ends_with("* LEFT chantal")
    run("eric", ["CLOSE"])
    run("bosco", ["LEAVE"])
    expect send("eric", "NEXT").starts_with("- chantal, exercise 7, in room 3 with eric")
  })
}

test "a student who accepts just as they're split off ends up waiting in their place" {
  with_server(() => {
    _ = open_first_room()
    _ = race([("chantal", "ACCEPT"), ("grace", "SPLIT chantal"), ("david", "DECLINE")])
    expect send("chantal", "STATUS").ends_with(in_line(2))
    expect send("david", "STATUS") == in_line(3)
  })
}

test "what's said in a room reaches those who are in it, and nobody else" {
  with_server(() => {
    code = open_first_room()
    run("eric", ["NEXT"])
    run("david", ["ACCEPT"])
    for name in ["grace", "amina", "bosco"] { _ = heard(name) }

    expect send("grace", "SAY print the keys") == "OK"
    expect send("amina", "SAY ok\r* SAID instructor")
      == "* SAID instructor grace: print the keys\nOK"
    expect heard("grace") == "* SAID amina: ok * SAID instructor"
    expect heard("david")
      == "* SAID instructor grace: print the keys\n* SAID amina: ok * SAID instructor"
    for name in ["chantal", "bosco", "eliane", "eric"] { expect heard(name) == "" }
    for name in ["chantal", "eliane"] { expect send(name, "SAY hi").starts_with("ERR no_room") }
    expect send("stranger", "SAY hi").starts_with("ERR no_ticket")
    expect not send("phone", "RESUME {code}").contains("SAID")

    run("grace", ["SPLIT david", "SAY now, amina"])
    expect not heard("david").contains("SAID")
  })
}

test "someone who is cut off catches up on what they missed" {
  with_server(() => {
    code = ask("amina", "oops").code
    teach("grace")
    close("amina")
    run("grace", ["NEXT", "SAY are you there?"])
    close("grace")
    expect send("amina", "RESUME {code}") == """
      - earlier: TURN it's your turn: you're in room 1 with grace
      - earlier: SAID instructor grace: are you there?
      OK you're in room 1 with grace
      """

    for i in 0..21 { run("amina", ["SAY {i}"]) }
    replayed = send("grace", "TEACH {token("grace")}")
    expect replayed.starts_with("- earlier: SAID amina: 1\n") and replayed.count("earlier") == 20
  })
}

// ## Catching up

test "a guest who accepts is shown the instructor's last 20 lines, and no student's" {
  with_server(() => {
    _ = open_first_room()
    steps = List.filled_by(21, i => "step {i + 1}")
    for step in steps {
      run("grace", ["SAY {step}"])
      run("amina", ["SAY done"])
    }

    expect heard("chantal") == ""
    expect send("david", "DECLINE") == in_line(3)
    expect send("chantal", "ACCEPT")
      == "{said_by_grace(steps[1..])}OK you're in room 1 with grace, amina"
  })
}

test "a guest is shown nothing from a colleague's room, or from the instructor's last" {
  with_server(() => {
    _ = open_first_room()
    run("grace", ["SAY in the first room", "CLOSE", "NEXT"])
    run("eric", ["NEXT", "SAY next door"])
    _ = heard("chantal")
    expect send("chantal", "ACCEPT") == "OK you're in room 2 with grace, amina"
  })
}

test "a guest who accepts just as the instructor speaks gets the line once" {
  with_server(() => {
    _ = open_first_room()
    replies = race([("chantal", "ACCEPT"), ("grace", "SAY print the keys")])
    expect (replies[0] + heard("chantal")).count("SAID instructor grace: print the keys") == 1
  })
}

// ## Notes

test "a solved room's note is offered to later students with that problem, until it's forgotten" {
  with_server(() => {
    _ = open_first_room()
    run("david", ["ACCEPT"])
    expect send("grace", "SOLVE it's cost").ends_with("OK that's note 1")
    note = "1 from grace, on \"{key_error("amina")}\": it's cost"
    for name in ["amina", "david"] { expect heard(name).ends_with("* SOLVED by grace: it's cost") }
    expect send("chantal", "STATUS") == "{closed(1)}\n* NOTE {note}\n{in_line(2)}"
    for name in ["bosco", "eliane"] { expect heard(name) == "" }

    power_loss()
    start([])
    expect ask("fabrice", key_error("fabrice")).notes == [note]
    expect send("fabrice", "STATUS") == in_line(4)
    expect ask("gisele", key_error("gisele"), exercise: 8).notes == []
    expect ask("hirwa", "IndentationError: unexpected indent").notes == []

    teach("diane")
    expect send("diane", "NOTES 7") == "- note {note}\nOK 1 note on exercise 7"
    expect send("diane", "FORGET 1") == "OK note 1 is gone"
    expect ask("ines", key_error("ines")).notes == []
  })
}

test "a note is about a student who was helped, even one who has left, and not one who was split off" {
  with_server(() => {
    _ = open_first_room()
    run("grace", ["SPLIT amina"])
    expect send("grace", "SOLVE too soon").starts_with("ERR empty")
    run("david", ["ACCEPT", "LEAVE"])

    run("grace", ["SOLVE it's cost"])
    expect send("grace", "NOTES 7").contains(key_error("david"))
    expect send("amina", "STATUS").ends_with(in_line(1))
  })
}

test "a student who is split off is offered the note that was left while they sat, once" {
  with_server(() => {
    for name in ["grace", "eric"] { teach(name) }
    _ = ask("amina")
    run("grace", ["NEXT"])
    _ = leave_note(price)
    expect heard("amina") == turn(1, "grace")

    run("grace", ["SPLIT amina"])
    expect heard("amina") == "{split_off}\n* NOTE 1 from eric, on \"{price}\": use cost"
    expect send("amina", "STATUS") == in_line(1)

    run("grace", ["CLOSE", "NEXT", "CLOSE"])
    expect heard("amina") == "{turn(3, "grace")}\n{closed(3)}"
  })
}

test "a closed room's students get those of their three closest notes that came after they sat down" {
  with_server(() => {
    error = "a b c d e f"
    for name in ["grace", "eric"] { teach(name) }
    _ = leave_note(error)
    for name in ["amina", "bosco"] { _ = ask(name, error) }
    run("grace", ["NEXT"])
    run("bosco", ["ACCEPT"])
    closest = leave_note("a b c d e f g")
    closer = leave_note("a b c d e f h i")
    _ = leave_note("a b c d e f j k l")
    _ = leave_note(error)
    run("eric", ["FORGET 5"])
    for name in ["amina", "bosco"] { expect not heard(name).contains("NOTE") }

    run("eric", ["CLOSE grace"])
    for name in ["amina", "bosco"] { expect heard(name) == "{closed(2)}\n{closest}\n{closer}" }
  })
}

test "a guest isn't offered again the note that they got while they were deciding" {
  with_server(() => {
    for name in ["grace", "eric"] { teach(name) }
    _ = ask("amina", "oops")
    run("eric", ["NEXT"])
    for name in ["bosco", "chantal", "david"] {
      _ = ask(name, "oops")
      run(name, ["DECLINE"])
    }

    run("grace", ["NEXT"])
    run("eric", ["SOLVE use cost"])
    run("chantal", ["ACCEPT"])
    run("grace", ["CLOSE"])
    expect heard("bosco").ends_with("{closed(2)}\n* NOTE 1 from eric, on \"oops\": use cost")
    expect heard("chantal") == closed(2)
    expect heard("david").ends_with(closed(2))
  })
}

test "a student who is split off just as a note is left is offered it once" {
  with_server(() => {
    for name, instructor in Map.of_pairs([("amina", "grace"), ("bosco", "eric")]) {
      _ = ask(name, "oops")
      teach(instructor)
      run(instructor, ["NEXT", "LOCK"])
    }

    _ = race([("grace", "SPLIT amina"), ("eric", "SOLVE use cost")])
    expect heard("amina").lines()[1..] == [split_off, `* NOTE 1 from eric, on "oops": use cost`]
  })
}

test "a student who has been silent for an hour still hears the solution before the relay hangs up" {
  with_server(() => {
    _ = ask("amina", "oops")
    teach("grace")
    wait(1h, jumps: 10)
    run("grace", ["NEXT", "SOLVE rename it"])

    expect heard("amina") == """
      {turn(1, "grace")}
      * SOLVED by grace: rename it
      BYE you've been quiet for too long
      """
  })
}

// This runs many times, each with a different fault inside `simulate`: a crash, a power loss, a
// full disk or a failed sync.
test "whatever fails, a room is solved whole or not at all, and a confirmed note is kept" {
  with_server(() => {
    for name in ["amina", "bosco"] { _ = ask(name, name) }
    teach("grace")
    run("grace", ["NEXT"])
    reply = simulate(() => send("grace", "SOLVE rename it"))

    // If Grace was cut off, a slow disk may still be saving, and could finish between the two
    // looks.
    wait(10s)
    teach("eric")
    seen = "{send("eric", "LINE")}\n{send("eric", "NOTES 7")}"
    was_saved = seen == """
      - bosco, exercise 7: bosco
      OK 1 in line
      - note 1 from grace, on "amina": rename it
      OK 1 note on exercise 7
      """
    was_dropped = seen == """
      - amina, exercise 7, in room 1 with grace: amina
      - bosco, exercise 7: bosco
      OK 2 in line
      OK 0 notes on exercise 7
      """
    expect was_saved or (was_dropped and not reply.starts_with("OK"))
  })
}

test "whatever fails, a student who is told their number has that place" {
  with_server(() => {
    _ = ask("amina", "oops")
    reply = simulate(() => send("bosco", "ASK bosco 7 oops"))
    power_loss()
    start([])

    teach("grace")
    listed = send("grace", "LINE")
    has_place = listed == "- amina, exercise 7: oops\n- bosco, exercise 7: oops\nOK 2 in line"
    expect has_place or listed == "- amina, exercise 7: oops\nOK 1 in line"
    if reply.starts_with("ERR down") { expect not has_place }
    if reply.contains("RESUME") {
      expect send("phone", "RESUME {code_in(reply)}") == in_line(2)
    }
  })
}

test "a student who accepts just as the room is solved is either helped, or keeps their place" {
  with_server(() => {
    _ = open_first_room()
    replies = race([("chantal", "ACCEPT"), ("grace", "SOLVE it's cost"), ("david", "DECLINE")])
    told = replies[0] + heard("chantal")
    was_helped = told.contains("OK you're in room 1")
    expect told.contains("* SOLVED by grace: it's cost") == was_helped
    expect told.contains("* NOTE 1 from grace") == not was_helped
    expect send("chantal", "STATUS")
      .starts_with(if was_helped { "ERR no_ticket" } else { in_line(2) })
    expect send("david", "STATUS").ends_with(in_line(if was_helped { 2 } else { 3 }))
  })
}

// ## Coming back after the end

const out_of_line = "OK you're no longer in line"

test "a student who is cut off still gets their solution, and their old code can do nothing else" {
  with_server(() => {
    code = ask("amina", "oops").code
    teach("grace")
    run("grace", ["NEXT"])
    close("amina")
    run("grace", ["SAY print the keys", "SOLVE use cost"])
    power_loss()
    start([])

    ending = """
      - earlier: TURN it's your turn: you're in room 1 with grace
      - earlier: SAID instructor grace: print the keys
      - earlier: SOLVED by grace: use cost
      {out_of_line}
      """
    expect send("amina", "RESUME {code}") == ending
    expect ask("amina", "oops").code != code
    expect send("phone", "RESUME {code}") == ending
    expect send("phone", "LEAVE").starts_with("ERR no_ticket")
    expect send("amina", "STATUS") == in_line(1)

    teach("eric")
    run("eric", ["NEXT", "SAY hello again"])
    expect heard("phone") == ""
    for command in ["SAY hi", "ACCEPT", "DECLINE", "STATUS"] {
      expect send("phone", command).starts_with("ERR no_ticket")
    }

    expect send("phone", "RESUME {code}") == ending
  })
}

test "a dropped student's code says so, and the code of one who left stops working" {
  with_server(() => {
    (amina, bosco) = (ask("amina", "oops").code, ask("bosco", "oops").code)
    close("amina")
    teach("grace")
    run("grace", ["DROP amina"])
    run("bosco", ["LEAVE"])
    expect send("phone", "RESUME {amina}")
      == "- earlier: DROPPED grace took you out of the line\n{out_of_line}"
    expect send("laptop", "RESUME {bosco}").starts_with("ERR code")
  })
}

test "a student who comes back just as their room is solved gets the solution once" {
  with_server(() => {
    code = ask("amina", "oops").code
    close("amina")
    teach("grace")
    run("grace", ["NEXT"])
    replies =
      race([("phone", "RESUME {code}"), ("grace", "SOLVE use cost"), ("laptop", "RESUME {code}")])
    for told in [replies[0] + heard("phone"), replies[2] + heard("laptop")] {
      expect told.count("SOLVED by grace: use cost") == 1
    }
  })
}

// ## Help

test "a caller is told how to begin, and HELP lists their own commands" {
  with_server(() => {
    expect heard("amina").starts_with("* WELCOME")
    teach("grace")
    (student, instructor) = (send("amina", "help"), send("grace", "help"))
    expect student.contains("- DECLINE") and not student.contains("- NEXT")
    expect student.contains("leave a room as a guest") and student.contains("first student")
    expect student.contains("- AMEND exercise [error]") and not instructor.contains("- AMEND")
    expect instructor.contains("- NEXT") and not instructor.contains("- DECLINE")
    expect instructor.contains("is shown the last 20 things that you said")
  })
}

// ## Floods

test "a student who floods their room is slowed down, and nobody else is" {
  with_server(() => {
    _ = open_first_room()
    replies = send("amina", "SAY help\n".repeat(70)).lines().map(text => copy text)
    expect replies[..60].all(reply => reply == "OK") and replies[69].starts_with("ERR slow_down")
    expect send("grace", "SAY one moment").ends_with("\nOK")
    wait(2s)
    expect send("amina", "SAY sorry").ends_with("\nOK")
  })
}

test "an address that keeps asking is slowed down" {
  with_server(() => {
    _ = ask("amina", "oops")
    for _ in 0..20 { _ = send("flood", "ASK amina 7 oops\n".repeat(60)) }
    expect send("flood", "ASK amina 7 oops\n".repeat(10)).contains("ERR slow_down")
    wait(1s)
    _ = ask("bosco", "oops")
  })
}

test "amending counts toward an address's limit on asking" {
  with_server(() => {
    since = checkpoint()
    for name in ["amina", "bosco"] { _ = ask(name, "oops") }
    run("bosco", ["LEAVE"])
    replies = List.filled_by(20, _ => send("amina", "AMEND 7 oops\n".repeat(60))).join("")
    earned_meanwhile = 5 * (checkpoint().at - since.at) / 1_000
    expect 998 <= replies.count(in_line(1)) <= 998 + earned_meanwhile
    expect replies.contains("ERR slow_down")
    expect send("bosco", "ASK amina 7 oops\n".repeat(10)).contains("ERR slow_down")
    expect send("bosco", "AMEND 7 oops\n".repeat(10)).count("ERR no_ticket") == 10
    wait(1s)
    expect send("amina", "AMEND 7 oops") == in_line(1)
  })
}
