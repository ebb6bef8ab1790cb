// These tests run the real main on a simulated network, disk and clock.
import server/scenarios {
  checkpoint, close, power_loss, send_sigterm, set_disk_fault, start, wait, write_bytes,
}
import ./scenes/helpers {
  after_welcome, ask, code_in, heard, in_line, open_first_room, race, run, send, teach, token,
  with_server,
}

with scenarios

test "a lost connection or a power cut doesn't cost a student their place" {
  with_server(() => {
    amina = ask("amina", "KeyError").code
    bosco = ask("bosco", "KeyError").code
    close("amina")
    expect send("bosco", "STATUS") == in_line(2)

    power_loss()
    start([])
    expect send("laptop", "RESUME {bosco}") == in_line(2)
    expect send("phone", "ASK AMINA 7 KeyError").starts_with("ERR taken")
    expect send("phone", "RESUME {amina}") == in_line(1)
  })
}

test "a student has one ticket at a time, and goes to the back if they leave and ask again" {
  with_server(() => {
    code = ask("amina", "KeyError").code
    _ = ask("bosco", "KeyError")
    expect send("amina", "ASK other 8 KeyError").starts_with("ERR asked")
    expect send("amina", "LEAVE") == "OK you've left the line"
    expect send("amina", "LEAVE").starts_with("ERR no_ticket")
    expect send("bosco", "STATUS") == in_line(1)

    _ = ask("amina", "KeyError")
    expect send("amina", "STATUS") == in_line(2)
    expect send("phone", "RESUME {code}").starts_with("ERR code")
  })
}

test "whatever fails, a student who is told their number has that place" {
  with_server(() => {
    _ = ask("amina", "oops")
    reply = simulate(() => send("bosco", "ASK bosco 7 oops"))
    power_loss()
    start([])

    teach("grace")
    listed = send("grace", "LINE")
    has_place = listed == "- amina, exercise 7: oops\n- bosco, exercise 7: oops\nOK 2 in line"
    expect has_place or listed == "- amina, exercise 7: oops\nOK 1 in line"
    if reply.starts_with("ERR down") { expect not has_place }
    if reply.contains("RESUME") {
      expect send("phone", "RESUME {code_in(reply)}") == in_line(2)
    }
  })
}

test "nobody can act on a ticket without its code" {
  with_server(() => {
    _ = ask("amina", "KeyError")
    expect send("stranger", "LEAVE").starts_with("ERR no_ticket")
    reply = write_bytes("stranger", "RESUME amina\nLEAVE\n", 1s)
    expect after_welcome(reply.bytes()) == "ERR code nobody in line has that code"
      and reply.is_closed()
    expect send("amina", "STATUS") == in_line(1)
  })
}

test "a student may wait in silence or make a typo, but an idle stranger is disconnected" {
  with_server(() => {
    _ = ask("amina", "KeyError")
    expect send("stranger", "STATUS").starts_with("ERR no_ticket")
    wait(1h, jumps: 10)
    expect write_bytes("stranger", "", 1s).is_closed()
    expect send("amina", "STATSU").starts_with("ERR unknown")
    expect send("amina", "STATUS") == in_line(1)
    expect write_bytes("amina", "QUIT\n", 1s).is_closed()
  })
}

test "students who ask at once each get a different place" {
  with_server(() => {
    replies = race([("s0", "ASK s0 7 oops"), ("s1", "ASK s1 7 oops"), ("s2", "ASK s2 7 oops")])
    expect replies.map(reply => copy reply.lines()[1]).sorted()
      == [in_line(1), in_line(2), in_line(3)]
  })
}

test "a stranger's line that isn't a command closes the connection" {
  with_server(() => {
    reply = write_bytes("stranger", "EHLO\nASK amina 7 oops\n", 1s)
    expect after_welcome(reply.bytes()).starts_with("ERR unknown") and reply.is_closed()
    expect send("amina", "ASK amina 7 oops").ends_with(in_line(1))
  })
}

test "a question that can't be saved isn't confirmed" {
  with_server(() => {
    set_disk_fault(:full)
    expect send("amina", "ASK amina 7 oops").starts_with("ERR down")
    set_disk_fault(:ok)
    expect send("amina", "ASK amina 7 oops").ends_with(in_line(1))
  })
}

test "a shutdown doesn't wait for an idle client" {
  with_server(() => {
    _ = ask("amina", "oops")
    since = checkpoint()
    send_sigterm()
    expect since.exit_codes() == [0]
    elapsed_ms = checkpoint().at - since.at
    expect elapsed_ms < 1000
  })
}

test "an instructor sees the line and each student's error" {
  with_server(() => {
    _ = ask("amina", "KeyError: 'id'")
    _ = ask("bosco", "no such file", exercise: 2)
    teach("grace")
    expect send("grace", "STATUS") == "OK grace, you have no room open, and 2 waiting"
    expect send("grace", "LINE") == """
      - amina, exercise 7: KeyError: 'id'
      - bosco, exercise 2: no such file
      OK 2 in line
      """
    expect send("grace", "SHOW Bosco") == "- no such file\nOK bosco is on exercise 2"
    expect send("grace", "SHOW chantal").starts_with("ERR no_student")
    expect send("grace", "ASK grace 7 oops").starts_with("ERR teaching")
  })
}

test "only an instructor can run an instructor's commands" {
  with_server(() => {
    _ = ask("amina", "KeyError")
    for command in [
      "LINE", "SHOW amina", "DROP amina", "NEXT", "SPLIT amina", "CLOSE grace", "SOLVE so",
      "NOTES 7", "FORGET 1", "LOCK", "UNLOCK",
    ] {
      for who in ["amina", "stranger"] { expect send(who, command).starts_with("ERR forbidden") }
    }

    reply = write_bytes("stranger", "TEACH {token("nobody")}\nLINE\n", 1s)
    expect after_welcome(reply.bytes()) == "ERR token that isn't an instructor's token"
      and reply.is_closed()
  })
}

test "instructors hear who asks, and a student hears that they were dropped" {
  with_server(() => {
    teach("grace")
    _ = ask("amina", "KeyError: 'id'")
    expect heard("grace") == "* ASKED amina, exercise 7: KeyError: 'id'"
    _ = ask("bosco", "KeyError: 'id'")
    teach("eric")
    expect send("eric", "DROP amina") == "OK amina is out of the line"
    expect heard("amina") == "* DROPPED eric took you out of the line"
    expect send("bosco", "STATUS") == in_line(1)
  })
}

// ## Coming back after the end

const out_of_line = "OK you're no longer in line"

test "a student who is cut off still gets their solution, and their old code can do nothing else" {
  with_server(() => {
    code = ask("amina", "oops").code
    teach("grace")
    run("grace", ["NEXT"])
    close("amina")
    run("grace", ["SAY print the keys", "SOLVE use cost"])
    power_loss()
    start([])

    ending = """
      - earlier: TURN it's your turn: you're in room 1 with grace
      - earlier: SAID instructor grace: print the keys
      - earlier: SOLVED by grace: use cost
      {out_of_line}
      """
    expect send("amina", "RESUME {code}") == ending
    expect ask("amina", "oops").code != code
    expect send("phone", "RESUME {code}") == ending
    expect send("phone", "LEAVE").starts_with("ERR no_ticket")
    expect send("amina", "STATUS") == in_line(1)

    teach("eric")
    run("eric", ["NEXT", "SAY hello again"])
    expect heard("phone") == ""
    for command in ["SAY hi", "ACCEPT", "DECLINE", "STATUS"] {
      expect send("phone", command).starts_with("ERR no_ticket")
    }

    expect send("phone", "RESUME {code}") == ending
  })
}

test "a dropped student's code says so, and the code of one who left stops working" {
  with_server(() => {
    (amina, bosco) = (ask("amina", "oops").code, ask("bosco", "oops").code)
    close("amina")
    teach("grace")
    run("grace", ["DROP amina"])
    run("bosco", ["LEAVE"])
    expect send("phone", "RESUME {amina}")
      == "- earlier: DROPPED grace took you out of the line\n{out_of_line}"
    expect send("laptop", "RESUME {bosco}").starts_with("ERR code")
  })
}

test "a student who comes back just as their room is solved gets the solution once" {
  with_server(() => {
    code = ask("amina", "oops").code
    close("amina")
    teach("grace")
    run("grace", ["NEXT"])
    replies =
      race([("phone", "RESUME {code}"), ("grace", "SOLVE use cost"), ("laptop", "RESUME {code}")])
    for told in [replies[0] + heard("phone"), replies[2] + heard("laptop")] {
      expect told.count("SOLVED by grace: use cost") == 1
    }
  })
}

// ## Help

test "a caller is told how to begin, and HELP lists their own commands" {
  with_server(() => {
    expect heard("amina").starts_with("* WELCOME")
    teach("grace")
    (student, instructor) = (send("amina", "help"), send("grace", "help"))
    expect student.contains("- DECLINE") and not student.contains("- NEXT")
    expect student.contains("leave a room as a guest") and student.contains("first student")
    expect student.contains("- AMEND exercise [error]") and not instructor.contains("- AMEND")
    expect instructor.contains("- NEXT") and not instructor.contains("- DECLINE")
    expect instructor.contains("is shown the last 20 things that you said")
  })
}

// ## Floods

test "a student who floods their room is slowed down, and nobody else is" {
  with_server(() => {
    _ = open_first_room()
    replies = send("amina", "SAY help\n".repeat(70)).lines().map(text => copy text)
    expect replies[..60].all(reply => reply == "OK") and replies[69].starts_with("ERR slow_down")
    expect send("grace", "SAY one moment").ends_with("\nOK")
    wait(2s)
    expect send("amina", "SAY sorry").ends_with("\nOK")
  })
}

test "an address that keeps asking is slowed down" {
  with_server(() => {
    _ = ask("amina", "oops")
    for _ in 0..20 { _ = send("flood", "ASK amina 7 oops\n".repeat(60)) }
    expect send("flood", "ASK amina 7 oops\n".repeat(10)).contains("ERR slow_down")
    wait(1s)
    _ = ask("bosco", "oops")
  })
}

test "amending counts toward an address's limit on asking" {
  with_server(() => {
    since = checkpoint()
    for name in ["amina", "bosco"] { _ = ask(name, "oops") }
    run("bosco", ["LEAVE"])
    replies = List.filled_by(20, _ => send("amina", "AMEND 7 oops\n".repeat(60))).join("")
    earned_meanwhile = 5 * (checkpoint().at - since.at) / 1_000
    expect 998 <= replies.count(in_line(1)) <= 998 + earned_meanwhile
    expect replies.contains("ERR slow_down")
    expect send("bosco", "ASK amina 7 oops\n".repeat(10)).contains("ERR slow_down")
    expect send("bosco", "AMEND 7 oops\n".repeat(10)).count("ERR no_ticket") == 10
    wait(1s)
    expect send("amina", "AMEND 7 oops") == in_line(1)
  })
}
