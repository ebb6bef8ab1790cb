// What happens at the relay's limits.
import server/scenarios { checkpoint, wait }
import ./helpers { ask, in_line, open_first_room, run, send, with_server }

with scenarios

test "a student who floods their room is slowed down, and nobody else is" {
  with_server(() => {
    _ = open_first_room()
    replies = send("amina", "SAY help\n".repeat(70)).lines().map(text => copy text)
    expect replies[..60].all(reply => reply == "OK") and replies[69].starts_with("ERR slow_down")
    expect send("grace", "SAY one moment").ends_with("\nOK")
    wait(2s)
    expect send("amina", "SAY sorry").ends_with("\nOK")
  })
}

test "an address that keeps asking is slowed down" {
  with_server(() => {
    _ = ask("amina", "oops")
    for _ in 0..20 { _ = send("flood", "ASK amina 7 oops\n".repeat(60)) }
    expect send("flood", "ASK amina 7 oops\n".repeat(10)).contains("ERR slow_down")
    wait(1s)
    _ = ask("bosco", "oops")
  })
}

test "amending counts toward an address's limit on asking" {
  with_server(() => {
    since = checkpoint()
    for name in ["amina", "bosco"] { _ = ask(name, "oops") }
    run("bosco", ["LEAVE"])
    replies = List.filled_by(20, _ => send("amina", "AMEND 7 oops\n".repeat(60))).join("")
    earned_meanwhile = 5 * (checkpoint().at - since.at) / 1_000
    expect 998 <= replies.count(in_line(1)) <= 998 + earned_meanwhile
    expect replies.contains("ERR slow_down")
    expect send("bosco", "ASK amina 7 oops\n".repeat(10)).contains("ERR slow_down")
    expect send("bosco", "AMEND 7 oops\n".repeat(10)).count("ERR no_ticket") == 10
    wait(1s)
    expect send("amina", "AMEND 7 oops") == in_line(1)
  })
}
