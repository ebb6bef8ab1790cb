import ./words

const noon = Moment.from_seconds(1_800_000_000)

// A line, with the errors that go with it. Every word is as rare as any other.
type Class { line: Line = Line(), errors: Map<Ticket, Words> = Map() }

fn Class.ask(edit self, exercise: Exercise, error: Str) {
  ticket = @line.join("student", exercise)
  @errors[ticket] = words.of(error)
}

fn class_of(questions: [(Exercise, Str)]) -> Class {
  var class = Class {}
  for (exercise, error) in questions { class.ask(exercise, error) }
  class
}

fn Class.open(edit self, room: RoomNumber, now: Moment = noon) -> Ticket {
  @line.open_room(room, now, @errors, Rarity())
}

fn Class.spots(self) -> List<Spot> { @line.places.map(place => place.spot) }

test "a guest has to be like the first student, and not just like another guest" {
  var class = class_of([(7, "a b c"), (7, "b c d"), (7, "c d e"), (8, "a b c")])
  expect class.open(1) == 1
  expect class.spots() == [:seated(1), :invited(1, noon), :waiting, :waiting]
}

test "no room opens past a student who is deciding, and then the next is theirs" {
  var class = class_of([(7, "a"), (7, "a"), (8, "b")])
  _ = class.open(1)
  expect class.open(2, noon + 29_999ms) fails :deciding
  expect class.open(2, noon + each(30s, 24h * 3650, -1h)) == 2
  expect class.spots() == [:seated(1), :seated(2), :waiting]
  expect class.line.accept(2) fails :uninvited
}

test "the line holds 500 students" {
  var class = Class {}
  expect class.open(1) fails :nobody
  for _ in 0..500 { class.ask(7, "a") }
  expect class.ask(7, "a") fails :full
}

// ## A model, written from the rules in NOTES.md

// Neighbors share two words of four, which is similar enough. The two ends share one of five.
table Problem | error: Str | rank: Int {
  left        | "a b c"    | 0
  middle      | "b c d"    | 1
  right       | "c d e"    | 2
}

type Who = Int where 0 <= it <= 5
type Step = ask(Bool, Problem) | open | accept(Who) | send_back(Who) | leave(Who) | wait_20s

// A room of 0 is none.
data Pupil {
  ticket: Int,
  is_on_seven: Bool,
  problem: Problem,
  room: Int = 0,
  is_inside: Bool = false,
  invited_at: Int = 0,
}

fn Pupil.spot(self) -> Spot {
  if @room == 0 { return :waiting }
  if @is_inside { :seated(@room) } else { :invited(@room, noon + 1s * @invited_at) }
}

// Returns the ticket whose turn it was, or none if no room opens.
fn model_open(edit pupils: List<Pupil>, room: Int, seconds: Int) -> Int? {
  oldest = copy try pupils.filter(pupil => not pupil.is_inside).min_by(pupil => pupil.ticket)
  if oldest.room != 0 and seconds - oldest.invited_at < 30 { return none }
  for edit pupil in pupils {
    is_alike = pupil.is_on_seven == oldest.is_on_seven
      and (pupil.problem.rank - oldest.problem.rank).abs() <= 1
    if pupil.ticket == oldest.ticket or (pupil.room == 0 and is_alike) {
      pupil.room = room
      pupil.is_inside = pupil.ticket == oldest.ticket
      pupil.invited_at = seconds
    }
  }

  oldest.ticket
}

test "the line agrees with a plain model" (steps: List<Step>) {
  var class = Class {}, pupils = List<Pupil>(), seconds = 0, asked = 0
  for index, step in steps {
    match step {
      :ask(is_on_seven, problem) => {
        class.ask(if is_on_seven { 7 } else { 8 }, problem.error)
        asked += 1
        pupils.push(Pupil { ticket: asked, is_on_seven, problem })
      }
      :open => {
        opened: Ticket? = some(class.open(index + 1, noon + 1s * seconds)) catch _ { none }
        expect opened == model_open(edit pupils, index + 1, seconds)
      }
      :accept(who) => {
        edit pupil = pupils.get(who) else continue
        room: RoomNumber? = some(class.line.accept(pupil.ticket)) catch _ { none }
        expect room == if pupil.room != 0 and not pupil.is_inside { some(pupil.room) } else { none }
        pupil.is_inside = pupil.room != 0
      }
      :send_back(who) => {
        edit pupil = pupils.get(who) else continue
        class.line.send_back(pupil.ticket)
        pupil.room = 0
        pupil.is_inside = false
      }
      :leave(who) => if who < pupils.size { class.line.remove(pupils.remove(who).ticket) }
      :wait_20s => seconds += 20
    }

    expect class.line.places.map(place => (place.ticket, place.spot))
      == pupils.map(pupil => (pupil.ticket, pupil.spot()))
  }
}
