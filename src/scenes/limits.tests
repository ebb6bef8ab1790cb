// What happens at the relay's limits.
import server/scenarios { checkpoint, close, wait }
import ./helpers {
  ask, heard, in_line, next_room, open_first_room, price, run, send, teach, turn, with_server,
}

with scenarios

test "a student who floods their room is slowed down, and nobody else is" {
  with_server(() => {
    _ = open_first_room()
    replies = send("amina", "SAY help\n".repeat(70)).lines().map(text => copy text)
    expect replies[..60].all(reply => reply == "OK") and replies[69].starts_with("ERR slow_down")
    expect send("grace", "SAY one moment").ends_with("\nOK")
    wait(2s)
    expect send("amina", "SAY sorry").ends_with("\nOK")
  })
}

test "an address that keeps asking is slowed down" {
  with_server(() => {
    _ = ask("amina", "oops")
    for _ in 0..20 { _ = send("flood", "ASK amina 7 oops\n".repeat(60)) }
    expect send("flood", "ASK amina 7 oops\n".repeat(10)).contains("ERR slow_down")
    wait(1s)
    _ = ask("bosco", "oops")
  })
}

test "amending counts toward an address's limit on asking" {
  with_server(() => {
    since = checkpoint()
    for name in ["amina", "bosco"] { _ = ask(name, "oops") }
    run("bosco", ["LEAVE"])
    replies = List.filled_by(20, _ => send("amina", "AMEND 7 oops\n".repeat(60))).join("")
    earned_meanwhile = 5 * (checkpoint().at - since.at) / 1_000
    expect 998 <= replies.count(in_line(1)) <= 998 + earned_meanwhile
    expect replies.contains("ERR slow_down")
    expect send("bosco", "ASK amina 7 oops\n".repeat(10)).contains("ERR slow_down")
    expect send("bosco", "AMEND 7 oops\n".repeat(10)).count("ERR no_ticket") == 10
    wait(1s)
    expect send("amina", "AMEND 7 oops") == in_line(1)
  })
}

test "a room can't be solved while its exercise's notes are full, and stays as it was" {
  set_time_limit(120s)
  with_server(() => {
    teach("grace")
    for _ in 0..500 {
      _ = ask("passer")
      run("grace", ["NEXT", "SOLVE use cost"])
      close("passer")
    }

    _ = ask("amina")
    run("grace", ["NEXT"])
    expect send("grace", "SOLVE use cost").starts_with("ERR notes_full")
    expect heard("amina") == turn(501, "grace")
    expect send("amina", "STATUS") == "OK you're in room 501 with grace"
    run("grace", ["FORGET 1"])
    expect send("grace", "SOLVE use cost") == "OK that's note 501"
  })
}

test "a seated student counts toward a full line, and whoever was refused may ask again" {
  set_time_limit(120s)
  with_server(() => {
    for i in 0..500 {
      _ = ask("s{i}")
      close("s{i}")
    }

    teach("grace")
    expect next_room()[0] == "s0"
    expect send("zoe", "ASK zoe 8 {price}").starts_with("ERR full")
    run("grace", ["SOLVE use cost"])
    expect ask("zoe", exercise: 8).told == in_line(500)
  })
}

test "a student who says over 8 KB is cut off unheard, and keeps their seat" {
  with_server(() => {
    teach("grace")
    code = ask("amina").code
    run("grace", ["NEXT"])
    _ = heard("amina")
    expect send("amina", "SAY {"x".repeat(9_000)}")
      == "BYE that's over 8 KB, so send just the part that matters"
    expect heard("grace") == ""
    expect send("phone", "RESUME {code}").ends_with("\nOK you're in room 1 with grace")
  })
}
