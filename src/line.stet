// The line of students, in the order that they asked. Other modules can't write it, so every change
// to a student's place is made here. A student who is in a room is still in the line, and so has a
// place to go back to.
import server/store
import ./refusal { Refusal }
import ./similarity { Rarity }
import ./words { Words }

pub const max_students = 500
const time_to_decide = 30s

// Tickets count up from 1 and are never reused, so a lower one has waited longer.
pub type Ticket = Int
pub type Exercise = Int where 0 <= it
pub type RoomNumber = Int

// A student who is invited is still waiting, until they accept.
pub type Spot = waiting | invited(room: RoomNumber, at: Moment) | seated(room: RoomNumber)

pub data Place { ticket: Ticket, name: Text, exercise: Exercise, spot: Spot = :waiting }

// The room that the student is in, or is invited to.
pub fn Place.room(self) -> RoomNumber? {
  match @spot {
    :waiting => none
    :invited(room, _) | :seated(room) => room
  }
}

pub fn Place.is_seated(self) -> Bool { @spot is :seated(_) }

// An invitation from the future, after the clock was set back, doesn't hold up the line.
fn Place.is_deciding(self, now: Moment) -> Bool {
  @spot is :invited(_, at) and at <= now < at + time_to_decide
}

pub type Line { pub readonly places: List<Place> = [], pub readonly last_ticket: Ticket = 0 }
  // Nobody is ever ahead of someone who asked before them.
  // allow(slow-guard): the line has at most max_students.
  claim every later in 0..@places.size {
    every earlier in 0..later { @places[earlier].ticket < @places[later].ticket }
  }
  claim every place in @places { place.ticket <= @last_ticket }

pub Line is store.Row

pub fn Line.new() -> Line { Line {} }

pub fn Line.join(edit self, name: Str, exercise: Exercise) -> Ticket {
  claim succeeds == (old @places.size < max_students)
  claim if succeeds {
    @places == old @places + [Place { ticket: result, name, exercise }]
  }

  if @places.size >= max_students { fail Refusal.full }
  @last_ticket += 1
  @places.push(Place { ticket: @last_ticket, name, exercise })
  @last_ticket
}

pub fn Line.place_of(self, ticket: Ticket) -> Place? {
  @places.first_where(place => place.ticket == ticket)
}

// Counts from 1, for the student who has waited longest. Those in rooms aren't counted.
pub fn Line.number_in_line(self, ticket: Ticket) -> Int {
  @places.count(place => place.ticket < ticket and not place.is_seated()) + 1
}

// This is the only way out of the line.
pub fn Line.remove(edit self, ticket: Ticket) {
  claim @places == (old @places).filter(place => place.ticket != ticket)

  @places.retain(place => place.ticket != ticket)
}

// ## Rooms

// Seats the longest-waiting student in a new room, invites those who have a similar error on the
// same exercise, and returns the seated student's ticket. `errors` has the words of every ticket.
pub fn Line.open_room(
  edit self,
  room: RoomNumber,
  now: Moment,
  errors: Map<Ticket, Words>,
  rarity: Rarity,
) -> Ticket {
  turn = @places.find_where(place => not place.is_seated()) else fail Refusal.nobody
  first = @places[turn]

  // Skipping this student would cost them a turn if they then declined, and seating them at once
  // would break up the group that they were just invited to.
  if first.is_deciding(now) { fail Refusal.deciding }

  @places = @places.map(place => {
    if place.ticket == first.ticket { return Place { ..place, spot: :seated(room) } }
    is_invited = place.spot is :waiting
      and place.exercise == first.exercise
      and rarity.is_similar(errors[first.ticket], errors[place.ticket])
    if is_invited { Place { ..place, spot: :invited(room, now) } } else { place }
  })

  first.ticket
}

// Seats a student in the room that they were invited to.
pub fn Line.accept(edit self, ticket: Ticket) -> RoomNumber {
  edit place = @places.first_where(place => place.ticket == ticket) else fail Refusal.no_ticket
  :invited(room, _) = place.spot else fail Refusal.uninvited
  place.spot = :seated(room)
  room
}

// Sends a student back to wait, as when they decline, they're split off or their room is closed.
pub fn Line.send_back(edit self, ticket: Ticket) {
  @places = @places.map(place => {
    if place.ticket == ticket { Place { ..place, spot: :waiting } } else { place }
  })
}
