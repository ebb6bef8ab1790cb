// Who is on a connection, and so which commands they may run. A change gets its reply only once
// it's safely on disk.
import codec
import server/rules
import ./line { Ticket }
import ./protocol { Command }
import ./refusal { Refusal }
import ./state { database, State }
import ./students

pub type Role = student(Ticket)

// The connection is closed after a `last` reply.
pub type Reply = more(Text) | last(Text)

pub type Session { pub readonly role: Role? = none }

pub fn Session.new() -> Session { Session {} }

// A student is only known for as long as they're in line.
pub fn Session.is_known(self, state: State) -> Bool {
  match @role {
    some(:student(ticket)) => state.line.place_of(ticket) is not none
    none => false
  }
}

pub fn Session.respond(edit self, command: Command) -> Reply {
  :more(match command {
    :ask(request) => @ask(request)
    :resume(code) => @resume(code)
    :status => students.status(database.state(), @ticket())
    :student(action) => {
      ticket = @ticket()
      database.change(rules.no_caller(), (state, _) => students.run(edit state, ticket, action))
    }
    :quit => return :last("BYE")
  })
}

fn Session.ticket(self) -> Ticket {
  some(:student(ticket)) = @role else fail Refusal.no_ticket
  ticket
}

fn Session.check_unknown(self) {
  if @is_known(database.state()) { fail Refusal.asked }
}

fn Session.ask(edit self, request: protocol.Ask) -> Text {
  @check_unknown()
  code = codec.hex(Random.bytes(16))
  (ticket, reply) =
    database.change(rules.no_caller(), (state, _) => students.ask(edit state, request, code))
  @role = :student(ticket)
  reply
}

fn Session.resume(edit self, code: Str) -> Text {
  @check_unknown()
  state = database.state()
  ticket = state.ticket_with_code(code) else fail Refusal.code
  @role = :student(ticket)
  students.status(state, ticket)
}
