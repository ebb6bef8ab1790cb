// Scenes about connections, and who may send what on them. The other scenes are in src/scenes.
import server/scenarios { checkpoint, send_sigterm, wait, write_bytes }
import ./scenes/helpers { after_welcome, ask, heard, in_line, send, teach, token, with_server }

with scenarios

test "nobody can act on a ticket without its code" {
  with_server(() => {
    _ = ask("amina", "KeyError")
    expect send("stranger", "LEAVE").starts_with("ERR no_ticket")
    reply = write_bytes("stranger", "RESUME amina\nLEAVE\n", 1s)
    expect after_welcome(reply.bytes()) == "ERR code nobody in line has that code"
      and reply.is_closed()
    expect send("amina", "STATUS") == in_line(1)
  })
}

test "a student may wait in silence or make a typo, but an idle stranger is disconnected" {
  with_server(() => {
    _ = ask("amina", "KeyError")
    expect send("stranger", "STATUS").starts_with("ERR no_ticket")
    wait(1h, jumps: 10)
    expect write_bytes("stranger", "", 1s).is_closed()
    expect send("amina", "STATSU").starts_with("ERR unknown")
    expect send("amina", "STATUS") == in_line(1)
    expect write_bytes("amina", "QUIT\n", 1s).is_closed()
  })
}

test "a stranger's line that isn't a command closes the connection" {
  with_server(() => {
    reply = write_bytes("stranger", "EHLO\nASK amina 7 oops\n", 1s)
    expect after_welcome(reply.bytes()).starts_with("ERR unknown") and reply.is_closed()
    expect send("amina", "ASK amina 7 oops").ends_with(in_line(1))
  })
}

test "a shutdown doesn't wait for an idle client" {
  with_server(() => {
    _ = ask("amina", "oops")
    since = checkpoint()
    send_sigterm()
    expect since.exit_codes() == [0]
    elapsed_ms = checkpoint().at - since.at
    expect elapsed_ms < 1000
  })
}

test "an instructor sees the line and each student's error" {
  with_server(() => {
    _ = ask("amina", "KeyError: 'id'")
    _ = ask("bosco", "no such file", exercise: 2)
    teach("grace")
    expect send("grace", "STATUS") == "OK grace, you have no room open, and 2 waiting"
    expect send("grace", "LINE") == """
      - amina, exercise 7: KeyError: 'id'
      - bosco, exercise 2: no such file
      OK 2 in line
      """
    expect send("grace", "SHOW Bosco") == "- no such file\nOK bosco is on exercise 2"
    expect send("grace", "SHOW chantal").starts_with("ERR no_student")
    expect send("grace", "ASK grace 7 oops").starts_with("ERR teaching")
  })
}

test "only an instructor can run an instructor's commands" {
  with_server(() => {
    _ = ask("amina", "KeyError")
    for command in [
      "LINE", "SHOW amina", "DROP amina", "NEXT", "SPLIT amina", "CLOSE grace", "SOLVE so",
      "NOTES 7", "FORGET 1", "LOCK", "UNLOCK",
    ] {
      for who in ["amina", "stranger"] { expect send(who, command).starts_with("ERR forbidden") }
    }

    reply = write_bytes("stranger", "TEACH {token("nobody")}\nLINE\n", 1s)
    expect after_welcome(reply.bytes()) == "ERR token that isn't an instructor's token"
      and reply.is_closed()
  })
}

test "instructors hear who asks, and a student hears that they were dropped" {
  with_server(() => {
    teach("grace")
    _ = ask("amina", "KeyError: 'id'")
    expect heard("grace") == "* ASKED amina, exercise 7: KeyError: 'id'"
    _ = ask("bosco", "KeyError: 'id'")
    teach("eric")
    expect send("eric", "DROP amina") == "OK amina is out of the line"
    expect heard("amina") == "* DROPPED eric took you out of the line"
    expect send("bosco", "STATUS") == in_line(1)
  })
}

test "a caller is told how to begin, and HELP lists their own commands" {
  with_server(() => {
    expect heard("amina").starts_with("* WELCOME")
    teach("grace")
    (student, instructor) = (send("amina", "help"), send("grace", "help"))
    expect student.contains("- DECLINE") and not student.contains("- NEXT")
    expect student.contains("leave a room as a guest") and student.contains("first student")
    expect student.contains("- AMEND exercise [error]") and not instructor.contains("- AMEND")
    expect instructor.contains("- NEXT") and not instructor.contains("- DECLINE")
    expect instructor.contains("is shown the last 20 things that you said")
  })
}
