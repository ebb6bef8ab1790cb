// A student corrects their question, and keeps their place.
import server/scenarios { close, power_loss, start, wait }
import ../model
import ./helpers {
  ask, expect_shown, heard, in_line, invitation, invited, next_room, other_key, price, race, run,
  seated, send, split_off, teach, traceback, turn, with_server, with_staff, withdrawn,
}

with scenarios

test "a student who corrects their exercise keeps their place, and only instructors are told" {
  with_staff(() => {
    _ = ask("amina")
    _ = ask("bosco", exercise: 17)
    _ = ask("chantal")
    for name in model.staff { _ = heard(name) }

    expect send("bosco", "AMEND 7 {price}") == in_line(2)
    for name in model.staff { expect heard(name) == "* AMENDED bosco, exercise 7: {price}" }
    for name in ["amina", "chantal"] { expect heard(name) == "" }
    expect next_room() == ["amina", "bosco", "chantal"]
  })
}

test "a pasted amendment outlasts a restart, under the same code" {
  gap = each("\n", " ")
  with_staff(() => {
    code = ask("amina").code
    _ = ask("bosco")
    _ = ask("chantal", other_key)
    error = traceback(other_key)
    expect send("amina", "AMEND 7{gap}{error}\n.") == model.prompt + in_line(1)

    power_loss()
    close("grace")
    start([])
    expect send("phone", "RESUME {code}") == in_line(1)
    teach("grace")
    expect_shown("amina", error)
    expect next_room() == ["amina", "chantal"]
  })
}

test "a student who amends is offered the notes on their new question" {
  with_staff(() => {
    _ = ask("amina")
    run("grace", ["NEXT", "SOLVE use cost"])
    expect ask("bosco", other_key).told == in_line(1)
    expect send("bosco", "AMEND 7 {price}") == """
      - note 1 from grace, on "{price}": use cost
      - if that solves it, please LEAVE
      OK you're number 1 in line
      """
  })
}

test "a student who amends is invited to an open room on their new question" {
  with_staff(() => {
    _ = ask("amina")
    run("grace", ["NEXT"])
    expect ask("bosco", exercise: 8).told == in_line(1)
    for name in model.staff { _ = heard(name) }

    expect send("bosco", "AMEND 7 {price}") == invited(1, 1, "grace")
    expect heard("grace") == "* AMENDED bosco, exercise 7: {price}\n* GUEST bosco is invited"
    expect heard("eric") == "* AMENDED bosco, exercise 7: {price}"
    expect send("bosco", "ACCEPT") == "OK you're in room 1 with grace, amina"
  })
}

test "a student may amend again, even to the same question" {
  with_staff(() => {
    for name in ["amina", "bosco"] { _ = ask(name) }
    for question in ["7 {other_key}", "8 cart total missing", "8 cart total missing"] {
      expect send("amina", "AMEND {question}") == in_line(1)
    }

    expect heard("grace").count("* AMENDED amina") == 3
    expect send("grace", "LINE")
      == "- amina, exercise 8: cart total missing\n- bosco, exercise 7: {price}\nOK 2 in line"
  })
}

test "a refused amendment changes nothing" {
  with_staff(() => {
    _ = ask("amina")
    for name in model.staff { _ = heard(name) }
    too_many = List.filled_by(301, i => "w{i + 1}").join(" ")
    expect send("amina", "AMEND").starts_with("ERR usage")
    expect send("amina", "AMEND seven oops").starts_with("ERR exercise")
    expect send("amina", "AMEND 8 {too_many}").starts_with("ERR too_long")
    expect send("amina", "AMEND 8\n\n.").starts_with("{model.prompt}ERR usage")
    expect send("amina", "AMEND 8\n{"x\n".repeat(4097)}.").contains("BYE that's over 8 KB")
    for who in ["grace", "stranger"] {
      expect send(who, "AMEND 8 oops").starts_with("ERR no_ticket")
      expect send(who, "AMEND 8\nDROP amina\n.").starts_with("{model.prompt}ERR no_ticket")
    }

    for name in model.staff { expect heard(name) == "" }
    expect send("grace", "LINE") == "- amina, exercise 7: {price}\nOK 1 in line"
  })
}

test "a student who is solved while they paste an amendment is refused, and gets the solution" {
  with_staff(() => {
    _ = ask("amina")
    expect send("amina", "AMEND 8") == model.prompt.trim_end()
    run("grace", ["NEXT", "SOLVE use cost"])
    reply = send("amina", "oops\n.")
    expect reply.starts_with("ERR no_ticket") and reply.ends_with("* SOLVED by grace: use cost")
    expect send("grace", "LINE") == "OK 0 in line"
  })
}

test "whatever fails, an amendment is saved whole or not at all, and a confirmed one is kept" {
  with_server(() => {
    for name in ["amina", "bosco"] { _ = ask(name, "oops") }
    reply = simulate(() => send("amina", "AMEND 8 other"))
    power_loss()
    start([])

    teach("grace")
    (first, rest) = send("grace", "LINE").cut('\n')
    expect rest == "- bosco, exercise 7: oops\nOK 2 in line"
    was_saved = first == "- amina, exercise 8: other"
    expect was_saved or (first == "- amina, exercise 7: oops" and not reply.starts_with("OK"))
    if reply.starts_with("ERR down") { expect not was_saved }
  })
}

// ## Amending with an invitation or a seat

test "a guest who amends to another problem loses that invitation for good, but not their place" {
  question = each("8 {price}", "7 {other_key}")
  with_staff(() => {
    for name in ["amina", "bosco", "chantal"] { _ = ask(name) }
    run("grace", ["NEXT"])
    for name in ["amina", "bosco", "chantal"] { _ = heard(name) }

    expect send("bosco", "AMEND {question}") == "{in_line(1)}\n{withdrawn(1)}"
    expect heard("amina") == "* LEFT bosco" and heard("grace").ends_with("\n* LEFT bosco")
    expect send("bosco", "ACCEPT").starts_with("ERR uninvited")
    expect send("bosco", "AMEND 7 {price}") == in_line(1)
    expect send("chantal", "ACCEPT") == "OK you're in room 1 with grace, amina"
    expect send("eric", "NEXT").contains("- bosco, exercise 7, in room 2 with eric")
  })
}

test "an invitation that still fits stands, and its half minute doesn't start again" {
  (who, error) = each(("amina", "Missing cart total"), ("bosco", "cart total missing after login"))
  with_staff(() => {
    for name in ["amina", "bosco"] { _ = ask(name, "cart total missing") }
    run("grace", ["NEXT", "LOCK"])
    wait(25s)
    run(who, ["AMEND 7 {error}"])
    expect send("eric", "NEXT").contains("ERR deciding")
    wait(5s)
    expect send("eric", "NEXT").starts_with("- bosco, exercise 7, in room 2 with eric")
  })
}

test "once the first student has gone, a guest only keeps their invitation with the same question" {
  (who, command) = each(("amina", "LEAVE"), ("grace", "SPLIT amina"))
  with_staff(() => {
    for name in ["amina", "bosco"] { _ = ask(name, "cart total missing") }
    run("grace", ["NEXT"])
    run(who, [command])
    expect send("bosco", "AMEND 7 cart total missing").ends_with("invited to room 1 with grace")
    expect send("bosco", "AMEND 7 cart total missing again").ends_with(withdrawn(1))
  })
}

test "a guest whose invitation is withdrawn goes on to a room on their new question" {
  with_staff(() => {
    _ = ask("amina")
    _ = ask("bosco", other_key)
    for name in ["grace", "eric"] { run(name, ["NEXT"]) }
    expect ask("chantal").told == invited(1, 1, "grace")
    expect send("chantal", "AMEND 7 {other_key}") == """
      {in_line(1)}, and invited to room 2 with eric
      {withdrawn(1)}
      {invitation(2, "eric", other_key)}
      """
  })
}

test "a seated student may only reword their question, so the note is filed under what was solved" {
  with_staff(() => {
    students: List<Text> = ["amina", "bosco", "chantal"]
    for name in students { _ = ask(name) }
    run("grace", ["NEXT"])
    run("bosco", ["ACCEPT"])
    for name in students + ["grace", "eric"] { _ = heard(name) }

    expect send("amina", "AMEND 7 TypeError: bad operand") == seated
    expect send("amina", "AMEND 17 {price}") == seated
    expect send("bosco", "AMEND 8 {other_key}") == seated
    for name in students + ["grace", "eric"] { expect heard(name) == "" }
    expect send("chantal", "STATUS") == "{in_line(1)}, and invited to room 1 with grace"

    expect send("amina", "AMEND 7\n{traceback(price)}\n.")
      == "{model.prompt}OK you're in room 1 with grace, bosco"
    for name in ["grace", "eric"] { expect heard(name) == "* AMENDED amina, exercise 7: {price}" }
    expect_shown("amina", traceback(price))

    run("grace", ["SOLVE use cost"])
    expect ask("didier").notes == ["1 from grace, on \"{price}\": use cost"]
    expect ask("esther", "TypeError: bad operand").notes == []
  })
}

test "an amendment goes by whether the student is seated when its paste ends" {
  with_staff(() => {
    _ = ask("amina")
    expect send("amina", "AMEND 8") == model.prompt.trim_end()
    run("grace", ["NEXT"])
    expect send("amina", "{other_key}\n.") == "{seated}\n{turn(1, "grace")}"
    expect send("grace", "LINE")
      == "- amina, exercise 7, in room 1 with grace: {price}\nOK 1 in line"
    run("grace", ["SPLIT amina"])
    expect send("amina", "AMEND 8 {other_key}") == "{split_off}\n{in_line(1)}"

    run("grace", ["CLOSE", "NEXT"])
    expect send("amina", "AMEND 9").ends_with(model.prompt.trim_end())
    run("grace", ["SPLIT amina"])
    expect send("amina", "oops\n.") == "{in_line(1)}\n{split_off}"
  })
}

test "a seated student's amendment gets any other refusal first" {
  with_staff(() => {
    _ = ask("amina")
    run("grace", ["NEXT"])
    _ = heard("amina")
    too_many = List.filled_by(301, i => "w{i}").join(" ")
    expect send("amina", "AMEND seven oops").starts_with("ERR exercise")
    expect send("amina", "AMEND 8\n\n.").starts_with("{model.prompt}ERR usage")
    expect send("amina", "AMEND 8 {too_many}").starts_with("ERR too_long")
    replies = List.filled_by(20, _ => send("amina", "AMEND 8 oops\n".repeat(60)))
    expect replies[0].starts_with(seated) and replies[19].contains("ERR slow_down")
  })
}

test "a guest who amends and accepts at once is either seated or amended, and not both" {
  with_staff(() => {
    _ = ask("amina")
    code = ask("bosco").code
    run("grace", ["NEXT"])
    run("phone", ["RESUME {code}"])
    replies = race([("phone", "AMEND 8 oops"), ("bosco", "ACCEPT")])
    standing = if replies[0] == seated { "7, in room 1 with grace: {price}" } else { "8: oops" }
    expect send("eric", "LINE").ends_with("- bosco, exercise {standing}\nOK 2 in line")
  })
}

test "students who amend just as a room opens are invited by their new questions" {
  with_staff(() => {
    for name in ["amina", "bosco"] { _ = ask(name) }
    _ = ask("chantal", exercise: 17)
    _ = race([("bosco", "AMEND 8 {price}"), ("grace", "NEXT"), ("chantal", "AMEND 7 {price}")])
    _ = heard("eric")
    expect send("eric", "LINE") == """
      - amina, exercise 7, in room 1 with grace: {price}
      - bosco, exercise 8: {price}
      - chantal, exercise 7, invited to room 1 with grace: {price}
      OK 3 in line
      """
  })
}

test "a first student's new wording is in later invitations, and is the note's title" {
  with_staff(() => {
    _ = ask("amina", "cart total missing")
    run("grace", ["NEXT"])
    run("amina", ["AMEND 7 Missing cart total"])
    expect ask("bosco", "cart total missing").told == invited(1, 1, "grace", "Missing cart total")
    run("grace", ["SOLVE add it up"])
    expect heard("bosco").ends_with(`* NOTE 1 from grace, on "Missing cart total": add it up`)
  })
}
