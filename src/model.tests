// A plain model of the whole relay, written from README.md and NOTES.md. It shares no code with the
// relay. It takes a command, and says what every caller should be sent.

pub type Person = stranger | student(ticket: Int) | instructor(Text)

// `error` is the one line that's shown. A room of 0 is none.
pub data Pupil {
  ticket: Int,
  name: Text,
  exercise: Int,
  sent: List<Text>,
  error: Text,
  words: Set<Text>,
  room: Int = 0,
  is_inside: Bool = false,
  invited_ms: Int = 0,
  missed_tips: List<Int> = [],  // Those that have been left since they sat down.
  invitations: List<Int> = [],  // Every room that they've been invited to.
}

data Office {
  room: Int,
  instructor: Text,
  first: Pupil,
  last_to_leave: Pupil? = none,
  is_locked: Bool = false,
}

data Tip { number: Int, exercise: Int, words: Set<Text>, text: Text }
data Refused { word: Text }

pub type Relay {
  pub callers: Map<Text, Person> = Map(),  // By the names of their connections.
  pub pupils: List<Pupil> = [],
  pub finished: List<Int> = [],         // The tickets of those who were solved or dropped.
  pub told: List<(Person, Text)> = [],  // Every notice so far.
  pub now_ms: Int = 0,
  pub last_ticket: Int = 0,
  pub last_tip: Int = 0,
  last_room: Int = 0,
  offices: List<Office> = [],
  explained: List<(Int, Text)> = [],  // All that instructors have said, and in which room.
  tips: List<Tip> = [],
  errors_seen: List<Set<Text>> = [],
}

pub fn Relay.new() -> Relay { Relay {} }

pub const staff: List<Text> = ["grace", "eric", "diane"]

pub fn Relay.person_on(self, connection: Str) -> Person { @callers.get(connection) else :stranger }

pub const prompt = "- paste your error, and then send a line with just a dot\n"

// Returns the reply to a command. Of a refusal, that's just ERR and its word. A paste and its dot
// are part of the command.
pub fn Relay.reply(edit self, connection: Str, command: Str) -> Text {
  answer = @answer(connection, command)
  if command.ends_with("\n.") { prompt + answer } else { answer }
}

fn Relay.answer(edit self, connection: Str, command: Str) -> Text {
  (verb, after_verb) = command.cut(' ')
  rest = after_verb else ""
  who = @person_on(connection)
  match verb {
    "ASK" | "TEACH" | "RESUME" => @admit(connection, verb, rest)
    "AMEND" => @amend(@pupil_who_is(who), rest)
    "STATUS" => @status(who)
    "QUIT" => "BYE"
    "SAY" => @say(who, rest)
    "ACCEPT" | "DECLINE" | "LEAVE" => @run_as_student(@pupil_who_is(who), verb)
    else => {
      :instructor(name) = who else fail Refused { word: "forbidden" }
      @run_as_instructor(name, verb, rest)
    }
  } catch refused {
    "ERR {refused.word}"
  }
}

fn Relay.admit(edit self, connection: Str, verb: Str, rest: Str) -> Text {
  match @person_on(connection) {
    :instructor(_) => fail Refused { word: "teaching" }
    :student(ticket) if @pupils.any(pupil => pupil.ticket == ticket) => fail Refused {
      word: "asked",
    }
    else => {}
  }

  if verb == "ASK" { return @ask(connection, rest) }
  if verb == "RESUME" {
    tickets = @pupils.map(pupil => pupil.ticket) + @finished.last_items(1_000)
    owner = tickets.first_where(ticket => "code{ticket}" == rest) else fail Refused { word: "code" }
    return @welcome_back(connection, :student(owner))
  }

  if not staff.has(rest) { fail Refused { word: "token" } }
  if @offices.any(office => office.instructor == rest) {
    return @welcome_back(connection, :instructor(rest))
  }

  @callers[connection] = :instructor(rest)
  @status(:instructor(rest))
}

fn Relay.welcome_back(edit self, connection: Str, who: Person) -> Text {
  @callers[connection] = who
  earlier = @told.filter(((reader, _)) => reader == who).map(((_, text)) => "- earlier: {text}\n")
  is_finished = who is :student(ticket) and @finished.has(ticket)
  standing = if is_finished { "OK you're no longer in line" } else { @status(who) }
  earlier.last_items(20).join("") + standing
}

// Losing a connection changes nothing else, and nor does a restart, which loses them all.
pub fn Relay.hang_up(edit self, connection: Str) { @callers[connection] = :stranger }

// Reads what follows ASK.
fn pupil_asking(ticket: Int, request: Str) -> Pupil {
  lines = request.trim_suffix("\n.").lines().map(text => copy text)
  parts = lines[0].words().list()
  name = parts[0]
  sent = if parts.size > 2 { [parts[2..].join(" ")] + lines[1..] } else { copy lines[1..] }
  error = line_of(sent) else sent[0]
  words = words_in(line_of(sent) else sent.join(" "))
  exercise = parts[1].to_int() else panic("the test gives a number")
  Pupil { ticket, name, exercise, sent, error, words }
}

fn Relay.ask(edit self, connection: Str, request: Str) -> Text {
  pupil = pupil_asking(@last_ticket + 1, request)
  if @pupils.any(other => other.name == pupil.name) { fail Refused { word: "taken" } }

  @last_ticket += 1
  @pupils.push(pupil)
  @callers[connection] = :student(pupil.ticket)
  @announce("ASKED", pupil)
  @find_room_for(pupil.ticket)
  "- if you're cut off, connect again and send RESUME code{pupil.ticket}\n" + @advise(pupil)
}

fn Relay.amend(edit self, was: Pupil, request: Str) -> Text {
  Pupil { exercise, sent, error, words, .. } = pupil_asking(was.ticket, "{was.name} {request}")
  me = Pupil { ..was, exercise, sent, error, words }
  is_same = exercise == was.exercise and words == was.words
  if was.is_inside and not is_same { fail Refused { word: "seated" } }

  @pupils = @pupils.map(pupil => if pupil == was { me } else { pupil })
  for edit office in @offices {
    if office.first.ticket == me.ticket { office.first = me }
  }

  @announce("AMENDED", me)
  is_withdrawn = not is_same and @is_misfit(me)
  if is_withdrawn {
    @move(me, 0)
    @tell(
      :student(me.ticket),
      "WITHDRAWN your invitation to room {me.room} no longer fits, and you keep your place",
    )
    @tell_room(me.room, :stranger, "LEFT {me.name}")
  }

  if is_withdrawn or me.room == 0 { @find_room_for(me.ticket) }
  @advise(me)
}

// The guest has an invitation that doesn't fit.
fn Relay.is_misfit(self, guest: Pupil) -> Bool {
  first = @offices.first_where(office => office.room == guest.room)?.first else return false
  fits = @inside(guest.room).any(other => other.ticket == first.ticket)
    and guest.exercise == first.exercise
    and @closeness(first.words, guest.words) >= 0.5
  not fits
}

fn Relay.announce(edit self, word: Str, pupil: Pupil) {
  @errors_seen.push_unique(pupil.words)
  for instructor in staff {
    @tell(:instructor(instructor), "{word} {pupil.name}, exercise {pupil.exercise}: {pupil.error}")
  }
}

fn Relay.advise(self, pupil: Pupil) -> Text {
  var reply = ""
  closest = @closest_tips(pupil)
  for tip in closest { reply.add("- note {tip.text}\n") }
  if not closest.is_empty() { reply.add("- if that solves it, please LEAVE\n") }
  reply + @status(:student(pupil.ticket))
}

fn Relay.status(self, who: Person) -> Text {
  if who is :instructor(name) {
    office = @offices.first_where(open => open.instructor == name) else {
      waiting = @pupils.count(pupil => not pupil.is_inside)
      return "OK {name}, you have no room open, and {waiting} waiting"
    }

    members = @pupils.filter(pupil => pupil.room == office.room)
    ending = if office.is_locked { ", which is locked" } else { "" }
    return "{@listing(members)}OK {name}, you're in room {office.room}{ending}"
  }

  me = @pupil_who_is(who)
  if me.is_inside {
    others = @inside(me.room).filter(pupil => pupil != me).map(pupil => ", {pupil.name}")
    return "OK you're in {@room_name(me.room)}{others.join("")}"
  }

  invitation = if me.room == 0 { "" } else { ", and invited to {@room_name(me.room)}" }
  "OK you're number {@number_of(me)} in line{invitation}"
}

fn Relay.say(edit self, who: Person, text: Str) -> Text {
  if who is :instructor(name) {
    @tell_room(@office_of(name).room, who, "SAID instructor {name}: {text}")
    @explained.push((@office_of(name).room, text))
  } else {
    me = @pupil_who_is(who)
    if not me.is_inside { fail Refused { word: "no_room" } }
    @tell_room(me.room, who, "SAID {me.name}: {text}")
  }

  "OK"
}

fn Relay.run_as_student(edit self, me: Pupil, verb: Str) -> Text {
  who = Person.student(me.ticket)
  if verb == "LEAVE" {
    for edit office in @offices {
      if me.is_inside and office.room == me.room { office.last_to_leave = me }
    }

    @pupils.retain(pupil => pupil != me)
    @tell_room(me.room, who, "LEFT {me.name}")
    return "OK you've left the line"
  }

  is_first = @offices.any(office => office.room == me.room and office.first.ticket == me.ticket)
  if verb == "DECLINE" and me.is_inside and not is_first {
    @move(me, 0)
    @offer_missed_tips(me)
    @tell_room(me.room, who, "LEFT {me.name}")
    @find_room_for(me.ticket)
    return @status(who)
  }

  if me.room == 0 or me.is_inside { fail Refused { word: "uninvited" } }
  if verb == "ACCEPT" {
    @move(me, me.room, is_inside: true)
    @tell_room(me.room, who, "JOINED {me.name}: {me.error}")
    earlier = @explained
      .filter(((room, _)) => room == me.room)
      .map(((room, text)) => "- earlier: SAID instructor {@instructor_of(room)}: {text}\n")
    return earlier.last_items(20).join("") + @status(who)
  }

  @move(me, 0)
  @tell(:instructor(@instructor_of(me.room)), "DECLINED {me.name}")
  @find_room_for(me.ticket)
  @status(who)
}

fn Relay.run_as_instructor(edit self, name: Str, verb: Str, rest: Str) -> Text {
  match verb {
    "LINE" => "{@listing(@pupils)}OK {@pupils.size} in line"
    "SHOW" => {
      pupil = @pupil_named(rest)
      "- {pupil.sent.join("\n- ")}\nOK {pupil.name} is on exercise {pupil.exercise}"
    }
    "NOTES" => {
      lines = @tips.filter(tip => "{tip.exercise}" == rest).map(tip => "- note {tip.text}\n")
      "{lines.join("")}OK {lines.size.with_noun("note", "notes")} on exercise {rest}"
    }
    "FORGET" => {
      @tips.remove(@tips.find_where(tip => "{tip.number}" == rest)
        else fail Refused { word: "no_note" })
      "OK note {rest} is gone"
    }
    "NEXT" => @open(name)
    "LOCK" => "OK room {@set_lock(name, true)} is locked"
    "UNLOCK" => "OK room {@set_lock(name, false)} is unlocked"
    "SOLVE" => @solve(name, rest)
    "SPLIT" => {
      room = @office_of(name).room
      pupil = @pupil_named(rest)
      if pupil.room != room { fail Refused { word: "elsewhere" } }
      @move(pupil, 0)
      place = "number {@number_of(pupil)} in line"
      @tell(
        :student(pupil.ticket),
        "SPLIT {name} thinks that your problem is different. You keep your place, {place}",
      )
      @offer_missed_tips(pupil)
      @tell_room(room, :instructor(name), "LEFT {rest}")
      @find_room_for(pupil.ticket)
      "OK {rest} is {place}"
    }
    "CLOSE" => {
      owner = if rest == "" { name } else { rest }
      room = @office_of(owner).room
      sent_back = @close(room)
      if owner != name {
        @tell(:instructor(owner), "CLOSED {name} has closed room {room}")
      }

      for pupil in sent_back { @find_room_for(pupil.ticket) }
      "OK room {room} is closed"
    }
    "DROP" => {
      dropped = @pupil_named(rest)
      @pupils.retain(pupil => pupil != dropped)
      @finished.push(dropped.ticket)
      @tell(:student(dropped.ticket), "DROPPED {name} took you out of the line")
      @tell_room(dropped.room, :instructor(name), "LEFT {rest}")
      "OK {rest} is out of the line"
    }
    else => panic("the model has no {verb}")
  }
}

fn Relay.open(edit self, name: Str) -> Text {
  if @offices.any(office => office.instructor == name) { fail Refused { word: "busy" } }
  first = copy @pupils.filter(pupil => not pupil.is_inside).min_by(pupil => pupil.ticket)
    else fail Refused { word: "nobody" }
  if first.room != 0 and @now_ms - first.invited_ms < 30_000 { fail Refused { word: "deciding" } }

  @last_room += 1
  room = @last_room
  @offices.push(Office { room, instructor: name, first })
  @move(first, room, is_inside: true)
  @tell(:student(first.ticket), "TURN it's your turn: you're in {@room_name(room)}")
  for guest in @pupils.filter(pupil => pupil.room == 0 and pupil.exercise == first.exercise) {
    if @closeness(first.words, guest.words) >= 0.5 { @invite(guest, room, first) }
  }

  @status(:instructor(name))
}

fn Relay.invite(edit self, guest: Pupil, room: Int, first: Pupil) {
  @move(guest, room)
  for edit pupil in @pupils {
    if pupil.ticket == guest.ticket { pupil.invitations.push(room) }
  }

  @tell(
    :student(guest.ticket),
    "INVITED to {@room_name(room)}, so ACCEPT or DECLINE. It's about: {first.error}",
  )
}

// The room takes guests, and suits the pupil.
fn Relay.would_have(self, office: Office, pupil: Pupil) -> Bool {
  @inside(office.room).any(other => other.ticket == office.first.ticket)
    and not office.is_locked
    and pupil.exercise == office.first.exercise
    and @closeness(office.first.words, pupil.words) >= 0.5
    and not pupil.invitations.has(office.room)
}

fn Relay.find_room_for(edit self, ticket: Int) {
  guest = @pupil_who_is(:student(ticket))
  best = @offices
      .filter(office => @would_have(office, guest))
      .sorted_by(office => (-@closeness(office.first.words, guest.words), -office.room))
      .first()
    else return
  @invite_late(guest, best)
}

fn Relay.invite_late(edit self, guest: Pupil, office: Office) {
  @invite(guest, office.room, office.first)
  @tell(:instructor(office.instructor), "GUEST {guest.name} is invited")
}

fn Relay.set_lock(edit self, name: Str, is_locked: Bool) -> Int {
  was_locked = @office_of(name).is_locked
  for edit open in @offices {
    if open.instructor == name { open.is_locked = is_locked }
  }

  office = @office_of(name)
  if was_locked {
    for guest in @pupils.filter(pupil => pupil.room == 0 and @would_have(office, pupil)) {
      @invite_late(guest, office)
    }
  }

  office.room
}

fn Relay.solve(edit self, name: Str, advice: Str) -> Text {
  office = @office_of(name)
  helped = @inside(office.room)
  about = helped.first() else (office.last_to_leave else fail Refused { word: "empty" })
  @last_tip += 1
  text = "{@last_tip} from {name}, on \"{about.error}\": {advice}"
  tip = Tip { number: @last_tip, exercise: about.exercise, words: about.words, text }
  @tips.push(tip)

  @pupils.retain(pupil => not helped.has(pupil))
  @finished += helped.map(pupil => pupil.ticket)
  for pupil in helped { @tell(:student(pupil.ticket), "SOLVED by {name}: {advice}") }
  sent_back = @close(office.room)
  for pupil in @pupils.filter(pupil => not pupil.is_inside and @suits(tip, pupil)) {
    @tell(:student(pupil.ticket), "NOTE {text}")
  }

  for edit pupil in @pupils {
    if pupil.is_inside { pupil.missed_tips.push(tip.number) }
  }

  for pupil in sent_back { @find_room_for(pupil.ticket) }
  "OK that's note {tip.number}"
}

fn Relay.close(edit self, room: Int) -> List<Pupil> {
  sent_back = @pupils.filter(pupil => pupil.room == room)
  for pupil in sent_back {
    @move(pupil, 0)
    @tell(:student(pupil.ticket), "CLOSED room {room} has closed, and you keep your place")
    @offer_missed_tips(pupil)
  }

  @offices.retain(office => office.room != room)
  sent_back
}

fn Relay.offer_missed_tips(edit self, pupil: Pupil) {
  for tip in @closest_tips(pupil) {
    if pupil.missed_tips.has(tip.number) { @tell(:student(pupil.ticket), "NOTE {tip.text}") }
  }
}

fn Relay.move(edit self, moved: Pupil, room: Int, is_inside: Bool = false) {
  @pupils = @pupils.map(pupil => {
    if pupil == moved {
      Pupil { ..pupil, room, is_inside, invited_ms: @now_ms, missed_tips: [] }
    } else {
      pupil
    }
  })
}

fn Relay.tell(edit self, who: Person, text: Str) { @told.push((who, text)) }

fn Relay.tell_room(edit self, room: Int, from: Person, text: Str) {
  if room == 0 { return }
  students = @inside(room).map(pupil => Person.student(pupil.ticket))
  for who in students + [Person.instructor(@instructor_of(room))] {
    if who != from { @tell(who, text) }
  }
}

// ## Comparing errors

// The error's line. A traceback here always ends with what it raised.
fn line_of(sent: [Text]) -> Text? {
  for text in sent {
    if text.strip_suffix("Traceback (most recent call last):") is some(prefix) {
      return (try sent.last()).trim_prefix(prefix)
    }
  }

  for text in sent {
    for label in ["error:", "exception:"] {
      if text.lower_ascii().cut_text(label).1 is some(rest) and rest.trim() != "" {
        return text.trim()
      }
    }
  }

  none
}

// What's compared here is plain words, with no file names, numbers or boilerplate.
fn words_in(text: Str) -> Set<Text> {
  Set.of(text.lower_ascii().replace(":", " ").words().map(word => copy word))
}

fn Relay.closeness(self, these: Set<Text>, those: Set<Text>) -> F64 {
  F64(@weight(these.intersection(those))) / F64(@weight(these.union(those)))
}

fn Relay.weight(self, words: Set<Text>) -> Int {
  var total = 0
  for word in words {
    var count = @errors_seen.count(error => error.has(word))
    while count <= 64 + @errors_seen.size {
      count *= 2
      total += 1
    }
  }

  total
}

fn Relay.suits(self, tip: Tip, pupil: Pupil) -> Bool {
  tip.exercise == pupil.exercise and @closeness(tip.words, pupil.words) >= 0.5
}

fn Relay.closest_tips(self, pupil: Pupil) -> List<Tip> {
  suited = @tips.filter(tip => @suits(tip, pupil))
  copy suited.sorted_by(tip => (-@closeness(tip.words, pupil.words), -tip.number)).first_items(3)
}

// ## Looking things up

fn Relay.pupil_who_is(self, who: Person) -> Pupil {
  @pupils.first_where(pupil => who == :student(pupil.ticket))
    else fail Refused { word: "no_ticket" }
}

fn Relay.pupil_named(self, name: Str) -> Pupil {
  @pupils.first_where(pupil => pupil.name == name) else fail Refused { word: "no_student" }
}

fn Relay.office_of(self, name: Str) -> Office {
  @offices.first_where(office => office.instructor == name) else fail Refused { word: "no_room" }
}

fn Relay.instructor_of(self, room: Int) -> Text {
  @offices.first_where(office => office.room == room)?.instructor else panic("{room} is open")
}

fn Relay.inside(self, room: Int) -> List<Pupil> {
  @pupils.filter(pupil => pupil.is_inside and pupil.room == room)
}

fn Relay.number_of(self, me: Pupil) -> Int {
  1 + @pupils.count(pupil => not pupil.is_inside and pupil.ticket < me.ticket)
}

fn Relay.room_name(self, room: Int) -> Text { "room {room} with {@instructor_of(room)}" }

fn Relay.listing(self, pupils: [Pupil]) -> Text {
  pupils
    .map(pupil => {
      how = if pupil.is_inside { "in" } else { "invited to" }
      spot = if pupil.room == 0 { "" } else { ", {how} {@room_name(pupil.room)}" }
      "- {pupil.name}, exercise {pupil.exercise}{spot}: {pupil.error}\n"
    })
    .join("")
}
