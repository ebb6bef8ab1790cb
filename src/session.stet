// Who is on a connection, and so which commands they may run. A change gets its reply only once
// it's safely on disk.
import codec
import net
import server/auth_throttle
import server/config
import server/listener
import server/rate
import server/rules
import ./farewells { Farewells }
import ./help
import ./instructors
import ./line { Ticket }
import ./notices { Notices, Role }
import ./paste
import ./protocol { Amend, Ask, Command }
import ./refusal { Refusal }
import ./rooms
import ./state { database, State }
import ./students
import ./wording

// A whole class may be behind one address, so it can fill the line twice over without waiting.
const questions_per_address = rate.Rate { name: "questions", n: 5, per: 1s, burst: 1_000 }
const lines_per_speaker = rate.Rate { name: "speech", n: 1, per: 1s, burst: 60 }

// The connection is closed after a `last` reply.
pub type Reply = more(Text) | last(Text)

pub type Session { pub readonly role: Role? = none, pub readonly last_notice: Int = 0 }

pub fn Session.new() -> Session { Session {} }

// A student is only known for as long as they're in line.
pub fn Session.is_known(self, state: State) -> Bool {
  match @role {
    some(:student(ticket)) => state.line.place_of(ticket) is not none
    some(:instructor(_)) => true
    none => false
  }
}

// Returns the first few of the notices that this connection has yet to be sent.
pub fn Session.take_notices(edit self, state: State) -> List<Text> {
  claim every text in result {
    @role is some(reader) and any number: Int { state.notices.text_for(reader, number) == text }
  }

  // None is passed over.
  claim every number: Int {
    if old @last_notice < number <= @last_notice
        and @role is some(reader)
        and state.notices.text_for(reader, number) is some(text) {
      result.has(text)
    }
  }

  claim result.size == 20 or @last_notice >= state.notices.latest

  reader = @role else {
    @last_notice = state.notices.latest
    return []
  }

  batch = state.notices.next_after(@last_notice, reader)
  @last_notice = batch.through
  batch.texts
}

pub fn Session.respond(
  edit self,
  edit connection: listener.Connection,
  command: Command,
  tokens: config.Tokens,
) -> Reply {
  // **Who may do what.** A command only ever runs as whoever is on this connection.
  claim before instructors.run(_, name) { old @role == some(:instructor(name)) }
  claim before instructors.look_up { old @role is some(:instructor(_)) }
  claim before students.run(_, ticket) { old @role == some(:student(ticket)) }
  claim before students.amend(_, ticket) { old @role == some(:student(ticket)) }
  claim before rooms.say(_, speaker) { old @role == some(speaker) }

  // And that only changes with a new ticket, a student's code or an instructor's token.
  claim @role == old @role or match command {
    :ask(_) | :paste(_) => any students.ask returned asked { @role == some(:student(asked.0)) }
    :resume(code) => any State.ticket_with_code(_, given) returned found {
      given == code and found is some(ticket) and @role == some(:student(ticket))
    }
    :teach(token) => any auth_throttle.verify_token_text(_, given, _) returned outcome {
      given == token and outcome is :valid(name) and @role == some(:instructor(name))
    }
    else => false
  }

  // When it does change, what's still unsent to the person before is looked up, and nobody else's.
  claim before Session.with_unsent(earlier) { earlier.role == old @role }
  claim if succeeds and old @role is some(earlier) and @role != old @role {
    any Notices.last_after(_, sent, whose) returned _ {
      sent == old @last_notice and whose == earlier
    }
  }

  previous = self
  answer = match command {
    :ask(request) => @ask(request, connection.source())
    :paste(request) => {
      error = paste.read(edit connection, request.error)
      @ask(Ask { ..request, error }, connection.source())
    }
    :amend(request) => @amend(request, connection.source())
    :amend_by_paste(request) => {
      error = paste.read(edit connection, request.error)
      @amend(Amend { ..request, error }, connection.source())
    }
    :resume(code) => @resume(code)
    :teach(token) => @sign_in(token, connection.socket, tokens)
    :status => @status(database.state())
    :say(text) => @say(text)
    :query(query) => {
      _ = @instructor()
      instructors.look_up(database.state(), query)
    }
    :student(action) => {
      ticket = @ticket()
      database.change(
        rules.no_caller(),
        (state, tx) => students.run(edit state, ticket, action, tx.now),
      )
    }
    :instructor(action) => {
      name = @instructor()
      database.change(
        rules.no_caller(),
        (state, tx) => instructors.run(edit state, name, action, tx.now),
      )
    }
    :help => help.text(@role)
    :quit => return :last("BYE")
  }

  :more(
    if @role == previous.role { answer } else { previous.with_unsent(database.state(), answer) }
  )
}

// A student's room may be solved while they paste their next question, which gets a new ticket.
fn Session.with_unsent(self, state: State, answer: Str) -> Text {
  claim before Notices.last_after(_, _, whose) { @role == some(whose) }

  wording.recap(state.notices.last_after(@last_notice, @role else return answer), answer)
}

fn Session.ticket(self) -> Ticket {
  some(:student(ticket)) = @role else fail Refusal.no_ticket
  ticket
}

fn Session.instructor(self) -> Text {
  some(:instructor(name)) = @role else fail Refusal.forbidden
  name
}

fn Session.check_unknown(self) {
  if @role is some(:instructor(_)) { fail Refusal.teaching }
  if @is_known(database.state()) { fail Refusal.asked }
}

fn Session.status(self, state: State) -> Text {
  claim before students.status(_, ticket) { @role == some(:student(ticket)) }
  claim before instructors.status(_, name) { @role == some(:instructor(name)) }

  match @role else fail Refusal.no_ticket {
    :student(ticket) => students.status(state, ticket)
    :instructor(name) => instructors.status(state, name)
  }
}

fn Session.ask(edit self, request: Ask, address: u64) -> Text {
  @check_unknown()
  count_question(address)
  code = codec.hex(Random.bytes(16))
  (ticket, reply) = database.change(
    rules.no_caller(),
    (state, tx) => students.ask(edit state, request, code, tx.now),
  )
  @role = :student(ticket)
  reply
}

fn Session.amend(self, request: Amend, address: u64) -> Text {
  ticket = @ticket()
  if not @is_known(database.state()) { fail Refusal.no_ticket }
  count_question(address)
  database.change(
    rules.no_caller(),
    (state, tx) => students.amend(edit state, ticket, request, tx.now),
  )
}

fn count_question(address: u64) {
  if not rate.spend(questions_per_address, "{address}", 1) { fail Refusal.slow_down }
}

fn Session.resume(edit self, code: Str) -> Text {
  @check_unknown()
  state = database.state()
  ticket = state.ticket_with_code(code) else fail Refusal.code
  @role = :student(ticket)
  @catch_up(state, :student(ticket))
}

fn Session.sign_in(edit self, token: Str, socket: net.Conn, tokens: config.Tokens) -> Text {
  @check_unknown()
  name = match auth_throttle.verify_token_text(socket, token, tokens) {
    :valid(owner) => owner
    :invalid => fail Refusal.token
    :try_later => fail Refusal.slow_down
  }

  @role = :instructor(name)
  state = database.state()
  if state.rooms.has(name) { @catch_up(state, :instructor(name)) } else { @status(state) }
}

// Repeats the last notices to someone who may have missed them, and then says where they stand.
fn Session.catch_up(edit self, state: State, reader: Role) -> Text {
  proved require @role == reader
  claim before Notices.last_after(_, _, whose) { whose == reader }
  claim before Farewells.notice_to(_, ticket) { reader == :student(ticket) }

  @last_notice = state.notices.latest
  earlier = state.notices.last_after(0, reader)
  if reader is :student(ticket) and state.farewells.notice_to(ticket) is some(last) {
    // They've been told nothing since, so if any of their notices is left, that one is.
    return wording.recap(
      if earlier.is_empty() { [last] } else { earlier },
      "OK you're no longer in line",
    )
  }

  wording.recap(earlier, @status(state))
}

fn Session.say(self, text: Str) -> Text {
  speaker = @role else fail Refusal.no_ticket
  if not rate.spend(lines_per_speaker, "{speaker}", 1) { fail Refusal.slow_down }
  database.change(rules.no_caller(), (state, _) => rooms.say(edit state, speaker, text))
  "OK"
}
