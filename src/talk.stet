// Handles one connection. A change gets its reply only once it's safely on disk.
import error
import net
import tasks
import server/listener
import server/rules
import ./protocol
import ./refusal { Refusal }
import ./state { database }

const max_line_size = 8 << 10

pub const options: listener.Options = listener.Options {
  idle_timeout: 10m,
  shutdown_timeout: 4s,
  files_per_connection: 0,
  memory_per_connection: 64 << 10,
  limits: tasks.Limits { cpu: :per_slice(10s), memory: 64 << 20 },
}

pub fn handle_connection(edit connection: listener.Connection) {
  loop {
    connection.mark_idle()  // A shutdown doesn't wait for a connection that is between commands.
    text = protocol.printable(connection.read_line(max_line_size))
    if text.is_blank() { continue }
    reply = respond(protocol.parse(text)) catch e {
      match e {
        // The client may be speaking another protocol, so its later lines mustn't run as commands.
        Refusal(:unknown) => return connection.send("{refused(:unknown)}\n")
        Refusal(reason) => refused(reason)
        error.Error(failure) => not_saved(failure)
      }
    }

    connection.send("{reply}\n")
  }
}

fn respond(command: protocol.Command) -> Text {
  match command {
    :ask(ask) => database.change(rules.no_caller(), (state, _) => {
      _ = state.add_student(ask.name, ask.exercise, ask.error)
      "OK you're number {state.line.places.size} in line"
    })
  }
}

fn refused(reason: Refusal) -> Text { "ERR {reason.name} {reason.explanation}" }

fn not_saved(failure: error.Error) -> Text {
  Log.line("can't save a change: {failure}")
  if failure.had_no_effect() { return "ERR down that wasn't saved, so try again" }
  "ERR unsure that may not have been saved, so check before you try again"
}

pub fn send_goodbye(socket: net.Conn, reason: listener.EndReason) {
  match reason {
    :full => _ = Net.write(socket, "BYE too many people are connected\n")
    :draining =>
      _ = Net.write(socket, "BYE the relay is stopping, and everyone keeps their place\n")
    :idle => _ = Net.write(socket, "BYE you've been quiet for too long\n")
    :too_long => _ = Net.write(socket, "BYE that line is too long\n")
    :stopped(_) | :closed | :aborted => {}
  }
}
