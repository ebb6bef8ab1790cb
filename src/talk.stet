// Handles one connection: it reads each command and sends its reply, and sends notices in between.
import error
import net
import tasks
import server/config
import server/listener
import ./help
import ./protocol
import ./refusal { Refusal }
import ./session { Reply, Session }
import ./state { database }

const max_line_size = 8 << 10

pub const options: listener.Options = listener.Options {
  idle_timeout: 10m,
  request_read_timeout: 10m,
  shutdown_timeout: 4s,
  files_per_connection: 0,
  memory_per_connection: 64 << 10,
  // At the limits, ASK holds 300,000 words and an exercise's notes. slow/most_memory.py tries that.
  limits: tasks.Limits { cpu: :per_slice(10s), memory: 128 << 20 },
}

pub fn handle_connection(edit connection: listener.Connection, tokens: config.Tokens) {
  var session = Session()
  connection.send("* {help.welcome}\n")
  loop {
    send_notices(edit connection, edit session)
    text = read_line_or_notice(edit connection, session) else continue
    send_notices(edit connection, edit session)
    if text.is_blank() { continue }
    reply = session.respond(edit connection, protocol.parse(text), tokens) catch e {
      match e {
        // A stranger may be speaking another protocol, so their later lines mustn't be run.
        Refusal(:unknown) if session.role is none => Reply.last(refused(:unknown))
        Refusal(reason) if reason is :code | :token => Reply.last(refused(reason))
        Refusal(reason) => Reply.more(refused(reason))
        error.Error(failure) => Reply.more(not_saved(failure))
        listener.EndReason(reason) => fail reason
      }
    }

    match reply {
      :more(answer) => connection.send("{answer}\n")
      :last(answer) => return connection.send("{answer}\n")
    }
  }
}

// Later notices can wait, so that a busy room doesn't keep a slow reader's commands from running.
fn send_notices(edit connection: listener.Connection, edit session: Session) {
  latest = database.state().notices.latest
  while session.last_notice < latest {
    for notice in session.take_notices(database.state()) { connection.send("* {notice}\n") }
  }
}

// Returns none if there may be a notice to send before the next line has arrived.
fn read_line_or_notice(edit connection: listener.Connection, session: Session) -> Text? {
  // A student may wait in silence for as long as the line takes.
  is_known = session.is_known(database.state())
  connection.idle_timeout = if is_known { forever } else { options.idle_timeout }
  news = database.watch(state => state.notices.latest > session.last_notice) catch _ {
    fail listener.EndReason.aborted
  }

  connection.mark_idle()  // A shutdown doesn't wait for a connection that is between commands.
  protocol.printable(try connection.read_line_or(max_line_size, news.key, () => news.is_due()))
}

fn refused(reason: Refusal) -> Text { "ERR {reason.name} {reason.explanation}" }

fn not_saved(failure: error.Error) -> Text {
  Log.line("can't save a change: {failure}")
  if failure.had_no_effect() { return "ERR down that wasn't saved, so try again" }
  "ERR unsure that may not have been saved, so check before you try again"
}

pub fn send_goodbye(socket: net.Conn, reason: listener.EndReason) {
  match reason {
    :full => _ = Net.write(socket, "BYE too many people are connected\n")
    :draining =>
      _ = Net.write(socket, "BYE the relay is stopping, and everyone keeps their place\n")
    :idle => _ = Net.write(socket, "BYE you've been quiet for too long\n")
    :too_long => _ = Net.write(socket, "BYE that's over 8 KB, so send just the part that matters\n")
    :stopped(_) | :closed | :aborted => {}
  }
}
