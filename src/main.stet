// INSTRUCTORS=name:token,… relay --listen HOST:PORT [--data DIR]
//
// An office hours relay, which brings students who have the same error to an instructor together.
// README.md describes its protocol.
import cli
import net
import system
import tasks
import server/config
import server/listener
import server/saved_state
import ./farewells { Farewells }
import ./guests
import ./instructors
import ./line { Line }
import ./notices { Notices }
import ./privacy
import ./rooms
import ./session { Session }
import ./state { database, State }
import ./students
import ./talk
import ./transcripts { Transcripts }

// Every change goes through Session.respond, whose claims say who may do what. Rooms are only run,
// and students only taken out of the line, by the commands that it lets through.
claim never uses saved_state.Database.change except [Session.respond]
claim never uses instructors.look_up except [Session.respond]
claim never uses rooms.open except [instructors.run]
claim never uses rooms.close except [instructors.run]
claim never uses rooms.solve except [instructors.run]
claim never uses guests.lock except [instructors.run]
claim never uses guests.unlock except [instructors.run]
claim never uses Line.invite except [guests.invite, guests.unlock]
claim never uses students.amend except [Session.respond]
claim never uses State.amend except [students.amend]
claim never uses Line.set_exercise except [State.amend]
claim never uses State.remove_student except [students.run, instructors.run]
claim never uses State.remove_students_seated_in except [instructors.run]

// What's said in a room is only in the notices and the transcripts, and just these read those.
claim never uses Notices.next_after except [Session.take_notices]
claim never uses Notices.last_after except [Session.catch_up, Session.with_unsent]
claim never uses Farewells.notice_to except [Session.catch_up]
claim never uses Transcripts.said_in except [students.run, Transcripts.add]
claim never uses Transcripts.add except [rooms.say]
claim never uses Transcripts.forget except [rooms.close]

data Options is cli.Cli {
  listen: net.Address,  // where students and instructors connect
  data: cli.File?,      // the folder that holds the line and the notes (data by default)
}

fn serve(address: net.Address, tokens: config.Tokens) {
  has_listened = listener.serve(
    address.host,
    address.port,
    talk.options,
    port => Console.line("listening on {address.line_with_port(port)}"),
    connection => talk.handle_connection(edit connection, tokens),
    talk.send_goodbye,
  )
  if not has_listened { tasks.quit(1) }
}

fn main() {
  system.private_file_modes()  // so that this machine's other users can't read what it saves
  options = cli.read<Options>("relay")
  tokens = config.tokens_from_env("INSTRUCTORS")
  folder: Path = options.data?.path() else "data"
  with saved_state.Store = database.open_in(folder) {
    database.upkeep().run(() => serve(options.listen, tokens))
  }
}
