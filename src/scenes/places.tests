// A student keeps their place until their wait ends, and their code then says how it did.
import server/scenarios { close, power_loss, set_disk_fault, start }
import ./helpers { ask, code_in, heard, in_line, price, race, run, send, teach, with_server }

with scenarios

test "a lost connection or a power cut doesn't cost a student their place" {
  with_server(() => {
    amina = ask("amina", "KeyError").code
    bosco = ask("bosco", "KeyError").code
    close("amina")
    expect send("bosco", "STATUS") == in_line(2)

    power_loss()
    start([])
    expect send("laptop", "RESUME {bosco}") == in_line(2)
    expect send("phone", "ASK AMINA 7 KeyError").starts_with("ERR taken")
    expect send("phone", "RESUME {amina}") == in_line(1)
  })
}

test "a student has one ticket at a time, and goes to the back if they leave and ask again" {
  with_server(() => {
    code = ask("amina", "KeyError").code
    _ = ask("bosco", "KeyError")
    expect send("amina", "ASK other 8 KeyError").starts_with("ERR asked")
    expect send("amina", "LEAVE") == "OK you've left the line"
    expect send("amina", "LEAVE").starts_with("ERR no_ticket")
    expect send("bosco", "STATUS") == in_line(1)

    _ = ask("amina", "KeyError")
    expect send("amina", "STATUS") == in_line(2)
    expect send("phone", "RESUME {code}").starts_with("ERR code")
  })
}

test "a name is the same in any case, however its accents are written" {
  with_server(() => {
    teach("grace")
    _ = ask("Aim\u{e9}e")
    expect send("stranger", "ASK AIME\u{301}E 7 {price}").starts_with("ERR taken")
    expect send("grace", "SHOW aime\u{301}e").ends_with("\nOK Aim\u{e9}e is on exercise 7")
  })
}

test "students who ask at once each get a different place" {
  with_server(() => {
    replies = race([("s0", "ASK s0 7 oops"), ("s1", "ASK s1 7 oops"), ("s2", "ASK s2 7 oops")])
    expect replies.map(reply => copy reply.lines()[1]).sorted()
      == [in_line(1), in_line(2), in_line(3)]
  })
}

test "a question that can't be saved isn't confirmed" {
  with_server(() => {
    set_disk_fault(:full)
    expect send("amina", "ASK amina 7 oops").starts_with("ERR down")
    set_disk_fault(:ok)
    expect send("amina", "ASK amina 7 oops").ends_with(in_line(1))
  })
}

test "whatever fails, a student who is told their number has that place" {
  with_server(() => {
    _ = ask("amina", "oops")
    reply = simulate(() => send("bosco", "ASK bosco 7 oops"))
    power_loss()
    start([])

    teach("grace")
    listed = send("grace", "LINE")
    has_place = listed == "- amina, exercise 7: oops\n- bosco, exercise 7: oops\nOK 2 in line"
    expect has_place or listed == "- amina, exercise 7: oops\nOK 1 in line"
    if reply.starts_with("ERR down") { expect not has_place }
    if reply.contains("RESUME") {
      expect send("phone", "RESUME {code_in(reply)}") == in_line(2)
    }
  })
}

// ## Coming back after the end

const out_of_line = "OK you're no longer in line"

test "a student who is cut off still gets their solution, and their old code can do nothing else" {
  with_server(() => {
    code = ask("amina", "oops").code
    teach("grace")
    run("grace", ["NEXT"])
    close("amina")
    run("grace", ["SAY print the keys", "SOLVE use cost"])
    power_loss()
    start([])

    ending = """
      - earlier: TURN it's your turn: you're in room 1 with grace
      - earlier: SAID instructor grace: print the keys
      - earlier: SOLVED by grace: use cost
      {out_of_line}
      """
    expect send("amina", "RESUME {code}") == ending
    expect ask("amina", "oops").code != code
    expect send("phone", "RESUME {code}") == ending
    expect send("phone", "LEAVE").starts_with("ERR no_ticket")
    expect send("amina", "STATUS") == in_line(1)

    teach("eric")
    run("eric", ["NEXT", "SAY hello again"])
    expect heard("phone") == ""
    for command in ["SAY hi", "ACCEPT", "DECLINE", "STATUS"] {
      expect send("phone", command).starts_with("ERR no_ticket")
    }

    expect send("phone", "RESUME {code}") == ending
  })
}

test "a dropped student's code says so, and the code of one who left stops working" {
  with_server(() => {
    (amina, bosco) = (ask("amina", "oops").code, ask("bosco", "oops").code)
    close("amina")
    teach("grace")
    run("grace", ["DROP amina"])
    run("bosco", ["LEAVE"])
    expect send("phone", "RESUME {amina}")
      == "- earlier: DROPPED grace took you out of the line\n{out_of_line}"
    expect send("laptop", "RESUME {bosco}").starts_with("ERR code")
  })
}

test "a student who comes back just as their room is solved gets the solution once" {
  with_server(() => {
    code = ask("amina", "oops").code
    close("amina")
    teach("grace")
    run("grace", ["NEXT"])
    replies =
      race([("phone", "RESUME {code}"), ("grace", "SOLVE use cost"), ("laptop", "RESUME {code}")])
    for told in [replies[0] + heard("phone"), replies[2] + heard("laptop")] {
      expect told.count("SOLVED by grace: use cost") == 1
    }
  })
}
