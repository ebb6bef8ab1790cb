// A room is solved, and its note is offered to other students.
import server/scenarios { power_loss, start, wait }
import ./helpers {
  ask, closed, heard, in_line, key_error, leave_note, open_first_room, price, race, run, send,
  split_off, teach, turn, with_server,
}

with scenarios

test "a solved room's note is offered to later students with that problem, until it's forgotten" {
  with_server(() => {
    _ = open_first_room()
    run("david", ["ACCEPT"])
    expect send("grace", "SOLVE it's cost").ends_with("OK that's note 1")
    note = "1 from grace, on \"{key_error("amina")}\": it's cost"
    for name in ["amina", "david"] { expect heard(name).ends_with("* SOLVED by grace: it's cost") }
    expect send("chantal", "STATUS") == "{closed(1)}\n* NOTE {note}\n{in_line(2)}"
    for name in ["bosco", "eliane"] { expect heard(name) == "" }

    power_loss()
    start([])
    expect ask("fabrice", key_error("fabrice")).notes == [note]
    expect send("fabrice", "STATUS") == in_line(4)
    expect ask("gisele", key_error("gisele"), exercise: 8).notes == []
    expect ask("hirwa", "IndentationError: unexpected indent").notes == []

    teach("diane")
    expect send("diane", "NOTES 7") == "- note {note}\nOK 1 note on exercise 7"
    expect send("diane", "FORGET 1") == "OK note 1 is gone"
    expect ask("ines", key_error("ines")).notes == []
  })
}

test "a note is about a student who was helped, even one who has left, and not one who was split off" {
  with_server(() => {
    _ = open_first_room()
    run("grace", ["SPLIT amina"])
    expect send("grace", "SOLVE too soon").starts_with("ERR empty")
    run("david", ["ACCEPT", "LEAVE"])

    run("grace", ["SOLVE it's cost"])
    expect send("grace", "NOTES 7").contains(key_error("david"))
    expect send("amina", "STATUS").ends_with(in_line(1))
  })
}

test "a student who is split off is offered the note that was left while they sat, once" {
  with_server(() => {
    for name in ["grace", "eric"] { teach(name) }
    _ = ask("amina")
    run("grace", ["NEXT"])
    _ = leave_note(price)
    expect heard("amina") == turn(1, "grace")

    run("grace", ["SPLIT amina"])
    expect heard("amina") == "{split_off}\n* NOTE 1 from eric, on \"{price}\": use cost"
    expect send("amina", "STATUS") == in_line(1)

    run("grace", ["CLOSE", "NEXT", "CLOSE"])
    expect heard("amina") == "{turn(3, "grace")}\n{closed(3)}"
  })
}

test "a closed room's students get those of their three closest notes that came after they sat down" {
  with_server(() => {
    error = "a b c d e f"
    for name in ["grace", "eric"] { teach(name) }
    _ = leave_note(error)
    for name in ["amina", "bosco"] { _ = ask(name, error) }
    run("grace", ["NEXT"])
    run("bosco", ["ACCEPT"])
    closest = leave_note("a b c d e f g")
    closer = leave_note("a b c d e f h i")
    _ = leave_note("a b c d e f j k l")
    _ = leave_note(error)
    run("eric", ["FORGET 5"])
    for name in ["amina", "bosco"] { expect not heard(name).contains("NOTE") }

    run("eric", ["CLOSE grace"])
    for name in ["amina", "bosco"] { expect heard(name) == "{closed(2)}\n{closest}\n{closer}" }
  })
}

test "a guest isn't offered again the note that they got while they were deciding" {
  with_server(() => {
    for name in ["grace", "eric"] { teach(name) }
    _ = ask("amina", "oops")
    run("eric", ["NEXT"])
    for name in ["bosco", "chantal", "david"] {
      _ = ask(name, "oops")
      run(name, ["DECLINE"])
    }

    run("grace", ["NEXT"])
    run("eric", ["SOLVE use cost"])
    run("chantal", ["ACCEPT"])
    run("grace", ["CLOSE"])
    expect heard("bosco").ends_with("{closed(2)}\n* NOTE 1 from eric, on \"oops\": use cost")
    expect heard("chantal") == closed(2)
    expect heard("david").ends_with(closed(2))
  })
}

test "a student who is split off just as a note is left is offered it once" {
  with_server(() => {
    for name, instructor in Map.of_pairs([("amina", "grace"), ("bosco", "eric")]) {
      _ = ask(name, "oops")
      teach(instructor)
      run(instructor, ["NEXT", "LOCK"])
    }

    _ = race([("grace", "SPLIT amina"), ("eric", "SOLVE use cost")])
    expect heard("amina").lines()[1..] == [split_off, `* NOTE 1 from eric, on "oops": use cost`]
  })
}

test "a student who has been silent for an hour still hears the solution before the relay hangs up" {
  with_server(() => {
    _ = ask("amina", "oops")
    teach("grace")
    wait(1h, jumps: 10)
    run("grace", ["NEXT", "SOLVE rename it"])

    expect heard("amina") == """
      {turn(1, "grace")}
      * SOLVED by grace: rename it
      BYE you've been quiet for too long
      """
  })
}

// This runs many times, each with a different fault inside `simulate`: a crash, a power loss, a
// full disk or a failed sync.
test "whatever fails, a room is solved whole or not at all, and a confirmed note is kept" {
  with_server(() => {
    for name in ["amina", "bosco"] { _ = ask(name, name) }
    teach("grace")
    run("grace", ["NEXT"])
    reply = simulate(() => send("grace", "SOLVE rename it"))

    // If Grace was cut off, a slow disk may still be saving, and could finish between the two
    // looks.
    wait(10s)
    teach("eric")
    seen = "{send("eric", "LINE")}\n{send("eric", "NOTES 7")}"
    was_saved = seen == """
      - bosco, exercise 7: bosco
      OK 1 in line
      - note 1 from grace, on "amina": rename it
      OK 1 note on exercise 7
      """
    was_dropped = seen == """
      - amina, exercise 7, in room 1 with grace: amina
      - bosco, exercise 7: bosco
      OK 2 in line
      OK 0 notes on exercise 7
      """
    expect was_saved or (was_dropped and not reply.starts_with("OK"))
  })
}

test "a student who accepts just as the room is solved is either helped, or keeps their place" {
  with_server(() => {
    _ = open_first_room()
    replies = race([("chantal", "ACCEPT"), ("grace", "SOLVE it's cost"), ("david", "DECLINE")])
    told = replies[0] + heard("chantal")
    was_helped = told.contains("OK you're in room 1")
    expect told.contains("* SOLVED by grace: it's cost") == was_helped
    expect told.contains("* NOTE 1 from grace") == not was_helped
    expect send("chantal", "STATUS")
      .starts_with(if was_helped { "ERR no_ticket" } else { in_line(2) })
    expect send("david", "STATUS").ends_with(in_line(if was_helped { 2 } else { 3 }))
  })
}
