// These tests run the real main on a simulated network, disk and clock.
import tasks
import server/scenarios { checkpoint, power_loss, send_sigterm, set_disk_fault, start, write_bytes }

with scenarios

fn with_server(scenario: fn()) {
  scenarios.run(main, settings: ["--listen", "127.0.0.1:8090"], scenario)
}

// Sends a line on the named connection, which stays open, and returns what arrives.
fn send(connection: Str, text: Str) -> Text {
  write_bytes(connection, "{text}\n", 10s).bytes().utf8_lossy().trim_end()
}

test "students line up as they ask, and the line survives a power cut" {
  with_server(() => {
    expect send("amina", "ASK amina 7 KeyError") == "OK you're number 1 in line"
    power_loss()
    start([])
    expect send("bosco", "ASK AMINA 7 KeyError").starts_with("ERR taken")
    expect send("bosco", "ASK bosco 7 KeyError") == "OK you're number 2 in line"
  })
}

test "students who ask at once each get a different place" {
  with_server(() => {
    replies = simulate(only: [], () => tasks.map_index(3, i => send("s{i}", "ASK s{i} 7 oops")))
    expect replies.sorted() == List.filled_by(3, i => "OK you're number {i + 1} in line")
  })
}

test "a stranger's line that isn't a command closes the connection" {
  with_server(() => {
    reply = write_bytes("stranger", "EHLO\nASK amina 7 oops\n", 1s)
    expect reply.bytes().starts_with("ERR unknown") and reply.is_closed()
    expect send("amina", "ASK amina 7 oops") == "OK you're number 1 in line"
  })
}

test "a question that can't be saved isn't confirmed" {
  with_server(() => {
    set_disk_fault(:full)
    expect send("amina", "ASK amina 7 oops").starts_with("ERR down")
    set_disk_fault(:ok)
    expect send("amina", "ASK amina 7 oops") == "OK you're number 1 in line"
  })
}

test "a shutdown doesn't wait for an idle client" {
  with_server(() => {
    _ = send("amina", "ASK amina 7 oops")
    since = checkpoint()
    send_sigterm()
    expect since.exit_codes() == [0]
    elapsed_ms = checkpoint().at - since.at
    expect elapsed_ms < 1000
  })
}
