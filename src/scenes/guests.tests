// Students are invited to rooms that are already open, and can get out of them again.
import server/scenarios { close, power_loss, start, wait }
import ../model
import ./helpers {
  ask, closed, heard, in_line, invitation, invited, other_key, price, race, run, said_by_grace,
  send, split_off, teach, with_staff,
}

with scenarios

test "a student who asks is invited to an open room on their problem" {
  with_staff(() => {
    _ = ask("amina")
    run("grace", ["NEXT"])
    _ = heard("eric")
    expect ask("bosco").told == invited(1, 1, "grace")
    expect heard("grace") == "* ASKED bosco, exercise 7: {price}\n* GUEST bosco is invited"
    expect heard("eric") == "* ASKED bosco, exercise 7: {price}"
    expect send("eric", "NEXT").starts_with("ERR deciding")

    expect ask("chantal", exercise: 8).told == in_line(2)
    expect ask("didier", other_key).told == in_line(3)
    run("bosco", ["ACCEPT"])
    run("grace", ["SOLVE use cost"])
    expect send("grace", "LINE")
      == "- chantal, exercise 8: {price}\n- didier, exercise 7: {other_key}\nOK 2 in line"
  })
}

test "a late invitation has its own half minute" {
  with_staff(() => {
    _ = ask("amina")
    run("grace", ["NEXT"])
    wait(1m)
    _ = ask("bosco")
    wait(25s)
    expect send("eric", "NEXT").contains("ERR deciding")
    wait(5s)
    expect send("eric", "NEXT").starts_with("- bosco, exercise 7, in room 2 with eric")
  })
}

test "a late guest catches up once they accept, even after a restart" {
  with_staff(() => {
    _ = ask("amina")
    run("grace", ["NEXT", "SAY print the keys"])
    run("amina", ["SAY I see only cost"])
    run("grace", ["SAY so use that"])
    code = ask("bosco").code
    power_loss()
    start([])
    expect not send("phone", "RESUME {code}").contains("SAID")
    expect send("phone", "ACCEPT") == """
      - earlier: SAID instructor grace: print the keys
      - earlier: SAID instructor grace: so use that
      OK you're in room 1 with grace, amina
      """

    close("grace")
    teach("grace")
    steps = List.filled_by(21, i => "step {i + 1}")
    for step in steps { run("grace", ["SAY {step}"]) }
    expect ask("chantal").told == invited(1, 1, "grace")
    expect send("chantal", "ACCEPT")
      == "{said_by_grace(steps[1..])}OK you're in room 1 with grace, amina, bosco"
  })
}

test "a late guest has to be like the first student, who has to be in the room" {
  (who, command) = each(("amina", "LEAVE"), ("grace", "SPLIT amina"), ("eric", "DROP amina"))
  with_staff(() => {
    error = "cart total missing"
    _ = ask("amina", error)
    run("grace", ["NEXT"])
    expect ask("bosco", "cart total missing after login").told == invited(1, 1, "grace", error)
    run("bosco", ["ACCEPT"])
    expect ask("chantal", "missing after login").told == in_line(1)
    expect ask("didier", error).told == invited(2, 1, "grace", error)

    run(who, [command])
    expect ask("esther", error).told == in_line(if command == "SPLIT amina" { 4 } else { 3 })
    expect send("didier", "ACCEPT") == "OK you're in room 1 with grace, bosco"
  })
}

test "a student who declined is invited afresh if they leave and ask again" {
  with_staff(() => {
    _ = ask("amina")
    run("grace", ["NEXT"])
    for _ in 0..2 {
      expect ask("bosco").told == invited(1, 1, "grace")
      expect send("bosco", "DECLINE") == in_line(1)
      run("bosco", ["LEAVE"])
    }
  })
}

// ## Locking

test "a lock, a first student and who was invited outlast a restart, and unlocking invites the rest" {
  with_staff(() => {
    var codes = Map<Text, Text>()
    for name in ["amina", "bosco"] { codes[name] = ask(name).code }
    run("grace", ["NEXT"])
    for _ in 0..2 { expect send("grace", "LOCK") == "OK room 1 is locked" }
    for number, name in ["chantal", "didier"] {
      codes[name] = ask(name).code
      expect send(name, "STATUS") == in_line(number + 2)
    }

    run("bosco", ["ACCEPT"])
    run("grace", ["SPLIT bosco"])
    power_loss()
    for name in model.staff + codes.keys() { close(name) }
    start([])
    for name in model.staff { teach(name) }
    for name, code in codes { run(name, ["RESUME {code}"]) }

    expect send("grace", "STATUS").ends_with("\nOK grace, you're in room 1, which is locked")
    expect send("grace", "UNLOCK")
      == "OK room 1 is unlocked\n* GUEST chantal is invited\n* GUEST didier is invited"
    for name in ["chantal", "didier"] { expect heard(name) == invitation(1, "grace") }
    expect send("grace", "STATUS").ends_with("\nOK grace, you're in room 1")
    expect send("bosco", "STATUS") == in_line(1)
    for command in ["LOCK", "UNLOCK"] {
      expect send("eric", command).starts_with("ERR no_room")
      expect send("eric", "{command} grace").starts_with("ERR usage")
      expect send("bosco", command).starts_with("ERR forbidden")
    }
  })
}

test "a room suits by rarity as it now stands, but unlocking an unlocked one invites nobody" {
  with_staff(() => {
    _ = ask("amina", "cart")
    run("grace", ["NEXT"])
    expect ask("bosco", "cart is broken").told == in_line(1)
    for i in 0..20 {
      _ = ask("passer", "thing{i} is broken", exercise: 8)
      run("passer", ["LEAVE"])
    }

    _ = heard("grace")
    expect send("grace", "UNLOCK") == "OK room 1 is unlocked"
    run("grace", ["LOCK"])
    expect send("grace", "UNLOCK") == "OK room 1 is unlocked\n* GUEST bosco is invited"
  })
}

test "students who ask just as a room is unlocked are each invited once" {
  with_staff(() => {
    _ = ask("amina")
    run("grace", ["NEXT", "LOCK"])
    replies = race([
      ("bosco", "ASK bosco 7 {price}"),
      ("chantal", "ASK chantal 7 {price}"),
      ("grace", "UNLOCK"),
    ])

    names = ["bosco", "chantal", "grace"]
    told = List.filled_by(3, i => replies[i] + heard(names[i]))
    for i in 0..2 {
      expect told[i].count("* INVITED") == 1 and told[2].count("* GUEST {names[i]} ") == 1
    }
  })
}

// ## From one room to another

test "a student is invited to the closest room, and to the next if they decline" {
  with_staff(() => {
    (error, longer) = ("cart total missing", "cart total missing after login")
    _ = ask("amina", error)
    run("grace", ["NEXT", "LOCK"])
    _ = ask("bosco", longer)
    run("eric", ["NEXT"])
    run("grace", ["UNLOCK"])

    expect ask("chantal", error).told == invited(1, 1, "grace", error)
    expect send("chantal", "DECLINE") == invited(1, 2, "eric", longer)
    expect send("chantal", "DECLINE") == in_line(1)
    expect send("diane", "NEXT").contains("- chantal, exercise 7, in room 3 with diane")
  })
}

test "a student who is sent back is invited to another room, unless they have been before" {
  is_split = each(false, true)
  with_staff(() => {
    _ = ask("amina")
    run("grace", ["NEXT"])
    _ = ask("bosco")
    run("bosco", ["DECLINE"])
    run("eric", ["NEXT"])
    expect ask("chantal").told == invited(1, 2, "eric")
    run("chantal", ["ACCEPT"])
    if is_split { run("eric", ["SPLIT chantal"]) }
    _ = heard("bosco")

    run("eric", ["CLOSE"])
    expect heard("bosco") == closed(2)
    sent_back = if is_split { split_off.replace("grace", "eric") } else { closed(2) }
    expect heard("chantal") == "{sent_back}\n{invitation(1, "grace")}"
    expect send("bosco", "STATUS") == in_line(1)
    expect send("chantal", "STATUS") == "{in_line(2)}, and invited to room 1 with grace"
  })
}

test "a guest of a solved room gets its note before their next invitation" {
  with_staff(() => {
    _ = ask("amina")
    run("grace", ["NEXT", "LOCK"])
    for name in ["bosco", "chantal"] { _ = ask(name) }
    run("eric", ["NEXT"])
    for name in ["grace", "chantal"] { _ = heard(name) }
    expect send("grace", "UNLOCK") == "OK room 1 is unlocked"

    run("eric", ["SOLVE use cost"])
    note = "1 from eric, on \"{price}\": use cost"
    expect heard("chantal") == "{closed(2)}\n* NOTE {note}\n{invitation(1, "grace")}"
    expect ask("didier").told
      == "- note {note}\n- if that solves it, please LEAVE\n{invited(2, 1, "grace")}"
  })
}

test "a note is filed under a late guest's error, if they have waited longer than the first student" {
  with_staff(() => {
    _ = ask("amina", "cart total missing")
    run("grace", ["NEXT", "LOCK"])
    _ = ask("bosco", "cart total missing after login")
    run("eric", ["NEXT", "CLOSE grace"])
    run("amina", ["ACCEPT"])
    run("eric", ["SOLVE add it up"])
    expect send("eric", "NOTES 7").starts_with(`- note 1 from eric, on "cart total missing":`)
  })
}

// ## Getting out of a room

test "a guest can get out of an abandoned room, but its first student can't decline" {
  with_staff(() => {
    code = ask("amina").code
    run("grace", ["NEXT"])
    for name in ["amina", "grace"] { expect send(name, "QUIT").ends_with("BYE") }
    _ = ask("bosco")
    run("bosco", ["ACCEPT"])
    _ = ask("chantal", exercise: 8)

    expect send("bosco", "DECLINE") == in_line(1)
    expect send("eric", "NEXT").contains("- bosco, exercise 7, in room 2 with eric")
    run("phone", ["RESUME {code}"])
    expect send("phone", "DECLINE").starts_with("ERR uninvited")
  })
}

test "a seated guest who declines gets the notes that they missed, and isn't invited back" {
  with_staff(() => {
    for name in ["amina", "bosco", "chantal"] { _ = ask(name) }
    run("grace", ["NEXT"])
    run("bosco", ["ACCEPT"])
    run("chantal", ["DECLINE"])
    run("eric", ["NEXT", "SOLVE use cost"])
    for name in ["grace", "amina"] { _ = heard(name) }

    expect send("bosco", "DECLINE") == "{in_line(1)}\n* NOTE 1 from eric, on \"{price}\": use cost"
    for name in ["grace", "amina"] { expect heard(name) == "* LEFT bosco" }
    run("grace", ["LOCK", "UNLOCK"])
    for name in ["bosco", "eric"] { expect heard(name) == "" }
  })
}

test "a seated guest who declines is invited to another room that suits them" {
  with_staff(() => {
    _ = ask("amina")
    run("grace", ["NEXT"])
    _ = ask("bosco")
    run("bosco", ["DECLINE"])
    run("eric", ["NEXT"])
    expect ask("chantal").told == invited(1, 2, "eric")
    run("chantal", ["ACCEPT"])
    expect send("chantal", "DECLINE") == invited(1, 1, "grace")
  })
}

test "a guest can get out once the first student has gone, and no note is filed under their error" {
  command = each("SPLIT amina", "DROP amina")
  with_staff(() => {
    for name in ["amina", "bosco"] { _ = ask(name) }
    run("grace", ["NEXT", "LOCK", command])
    run("bosco", ["ACCEPT"])
    expect send("bosco", "DECLINE") == in_line(if command == "SPLIT amina" { 2 } else { 1 })
    expect send("grace", "SOLVE use cost").contains("ERR empty")
  })
}

test "a seated guest who declines just as the room is solved is either helped, or keeps their place" {
  with_staff(() => {
    for name in ["amina", "bosco"] { _ = ask(name) }
    run("grace", ["NEXT"])
    run("bosco", ["ACCEPT"])
    replies = race([("bosco", "DECLINE"), ("grace", "SOLVE use cost")])
    told = replies[0] + heard("bosco")
    got_out = told.starts_with(in_line(1))
    expect told.contains("* SOLVED") == not got_out
    expect told.contains("* NOTE 1 from grace") == got_out
    expect send("bosco", "STATUS").starts_with(if got_out { in_line(1) } else { "ERR no_ticket" })
  })
}

test "a guest who has got out can't speak in the room, or hear what's said there afterward" {
  with_staff(() => {
    _ = ask("amina")
    code = ask("bosco").code
    run("grace", ["NEXT"])
    run("bosco", ["ACCEPT"])
    run("grace", ["SAY one"])
    run("bosco", ["DECLINE"])
    run("grace", ["SAY two"])
    expect heard("bosco") == ""
    expect send("bosco", "SAY hi").starts_with("ERR no_room")
    expect send("phone", "RESUME {code}") == """
      - earlier: {invitation(1, "grace").trim_prefix("* ")}
      - earlier: SAID instructor grace: one
      {in_line(1)}
      """
  })
}
