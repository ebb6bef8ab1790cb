// The line of students, in the order that they asked. Other modules can't write it, so every change
// to a student's place is made here. A student who is in a room is still in the line, and so has a
// place to go back to.
import server/store
import ./refusal { Refusal }
import ./similarity { Rarity }
import ./words { Words }

pub const max_students = 500
const time_to_decide = 30s

// Tickets count up from 1 and are never reused, so a lower one has waited longer.
pub type Ticket = Int
pub type Exercise = Int where 0 <= it
pub type RoomNumber = Int

// A student who is invited is still waiting, until they accept.
pub type Spot = waiting | invited(room: RoomNumber, at: Moment) | seated(room: RoomNumber)

pub data Place { ticket: Ticket, name: Text, exercise: Exercise, spot: Spot = :waiting }

// The room that the student is in, or is invited to.
pub fn Place.room(self) -> RoomNumber? {
  match @spot {
    :waiting => none
    :invited(room, _) | :seated(room) => room
  }
}

pub fn Place.is_seated(self) -> Bool { @spot is :seated(_) }

// An invitation from the future, after the clock was set back, doesn't hold up the line.
fn Place.is_deciding(self, now: Moment) -> Bool {
  @spot is :invited(_, at) and at <= now < at + time_to_decide
}

pub type Line { pub readonly places: List<Place> = [], pub readonly last_ticket: Ticket = 0 }
  // Nobody is ever ahead of someone who asked before them.
  // allow(slow-guard): the line has at most max_students.
  claim every later in 0..@places.size {
    every earlier in 0..later { @places[earlier].ticket < @places[later].ticket }
  }
  claim every place in @places { place.ticket <= @last_ticket }

pub Line is store.Row

pub fn Line.new() -> Line { Line {} }

pub fn Line.join(edit self, name: Str, exercise: Exercise) -> Ticket {
  claim succeeds == (old @places.size < max_students)
  claim if succeeds {
    @places == old @places + [Place { ticket: result, name, exercise }]
  }

  if @places.size >= max_students { fail Refusal.full }
  @last_ticket += 1
  @places.push(Place { ticket: @last_ticket, name, exercise })
  @last_ticket
}

pub fn Line.place_of(self, ticket: Ticket) -> Place? {
  @places.first_where(place => place.ticket == ticket)
}

// Counts from 1, for the student who has waited longest. Those in rooms aren't counted.
pub fn Line.number_in_line(self, ticket: Ticket) -> Int {
  @places.count(place => place.ticket < ticket and not place.is_seated()) + 1
}

pub fn Line.set_exercise(edit self, ticket: Ticket, exercise: Exercise) {
  claim @places.size == old @places.size and every i, was in old @places {
    @places[i] == if was.ticket == ticket { Place { ..was, exercise } } else { was }
  }

  @places = @places.map(place => {
    if place.ticket == ticket { Place { ..place, exercise } } else { place }
  })
}

// This and `remove_seated_in` are the only ways out of the line.
pub fn Line.remove(edit self, ticket: Ticket) {
  claim @places == (old @places).filter(place => place.ticket != ticket)

  @places.retain(place => place.ticket != ticket)
}

pub fn Line.remove_seated_in(edit self, room: RoomNumber) {
  claim @places == (old @places).filter(place => place.spot != :seated(room))

  @places.retain(place => place.spot != :seated(room))
}

// ## Rooms

// The same students stand in the same order, and only their spots may differ.
pub spec fn keeps_every_place(before: [Place], after: [Place]) -> Bool {
  before.size == after.size and every i in 0..before.size {
    after[i].ticket == before[i].ticket
      and after[i].name == before[i].name
      and after[i].exercise == before[i].exercise
  }
}

// The chosen students are waiting again where they always stood, and nobody else has moved.
pub spec fn sends_back(before: [Place], after: [Place], is_chosen: fn(Place) -> Bool) -> Bool {
  keeps_every_place(before, after) and every i, was in before {
    after[i].spot == if is_chosen(was) { :waiting } else { was.spot }
  }
}

// The same, except that each of those students may have been invited to a room just now.
pub spec fn sends_on(
  before: [Place],
  after: [Place],
  now: Moment,
  is_chosen: fn(Place) -> Bool,
) -> Bool {
  keeps_every_place(before, after) and every i, was in before {
    if is_chosen(was) { is_free_or_just_invited(after[i], now) } else { after[i].spot == was.spot }
  }
}

pub spec fn is_free_or_just_invited(place: Place, now: Moment) -> Bool {
  place.spot is :waiting or place.spot is :invited(_, at) and at == now
}

pub spec fn is_seated_or_invited(place: Place, room: RoomNumber) -> Bool {
  place.spot == :seated(room) or place.spot is :invited(to, _) and to == room
}

// Those seated in the room are gone, those invited to it are waiting, and nobody else has moved.
pub spec fn solves(before: [Place], after: [Place], room: RoomNumber) -> Bool {
  unhelped = before.filter(was => was.spot != :seated(room))
  sends_back(unhelped, after, was => is_seated_or_invited(was, room))
}

// Seats the longest-waiting student in a new room, invites those who have a similar error on the
// same exercise, and returns the seated student's ticket. `errors` has the words of every ticket.
pub fn Line.open_room(
  edit self,
  room: RoomNumber,
  now: Moment,
  errors: Map<Ticket, Words>,
  rarity: Rarity,
) -> Ticket {
  spec before = old @places

  // **Whose turn it is.** Nobody who is waiting has an earlier ticket than the student who is
  // seated.
  claim if succeeds {
    (every place in before { place.spot is :seated(_) or result <= place.ticket })
      and (any place in before { place.ticket == result and place.spot is not :seated(_) })
  }

  // **Who is invited.** Exactly those with no other room or invitation, who are on that student's
  // exercise and have an error that's similar to that student's own. Nobody else is disturbed.
  claim if succeeds {
    every first in before {
      if first.ticket == result {
        every i, was in before {
          if was.ticket == result {
            @places[i].spot == :seated(room)
          } else if was.spot is :waiting
              and was.exercise == first.exercise
              and rarity.is_similar(errors[result], errors[was.ticket]) {
            @places[i].spot == :invited(room, now)
          } else {
            @places[i].spot == was.spot
          }
        }
      }
    }
  }

  // A room opens unless nobody is waiting, or the longest-waiting student was invited to another in
  // the last 30 seconds.
  claim succeeds == any i, first in before {
    (every j in 0..i { before[j].spot is :seated(_) })
      and first.spot is not :seated(_)
      and not (first.spot is :invited(_, at) and at <= now < at + 30s)
  }

  claim if fails { @places == before }
  claim keeps_every_place(before, @places)

  turn = @places.find_where(place => not place.is_seated()) else fail Refusal.nobody
  first = @places[turn]

  // Skipping this student would cost them a turn if they then declined, and seating them at once
  // would break up the group that they were just invited to.
  if first.is_deciding(now) { fail Refusal.deciding }

  @places = @places.map(place => {
    if place.ticket == first.ticket { return Place { ..place, spot: :seated(room) } }
    is_invited = place.spot is :waiting
      and place.exercise == first.exercise
      and rarity.is_similar(errors[first.ticket], errors[place.ticket])
    if is_invited { Place { ..place, spot: :invited(room, now) } } else { place }
  })

  first.ticket
}

// Invites a student to a room that's already open, unless they have a room or an invitation.
pub fn Line.invite(edit self, ticket: Ticket, room: RoomNumber, now: Moment) {
  claim keeps_every_place(old @places, @places)
  claim every i, was in old @places {
    @places[i].spot
      == if was.ticket == ticket and was.spot is :waiting { :invited(room, now) } else { was.spot }
  }

  for edit place in @places {
    if place.ticket == ticket and place.spot is :waiting { place.spot = :invited(room, now) }
  }
}

// Seats a student in the room that they were invited to.
pub fn Line.accept(edit self, ticket: Ticket) -> RoomNumber {
  // Nobody gets into a room without an invitation to it.
  claim succeeds
    == any place in old @places { place.ticket == ticket and place.spot is :invited(_, _) }
  claim keeps_every_place(old @places, @places)
  claim every i, was in old @places {
    if was.ticket == ticket and was.spot is :invited(room, _) {
      @places[i].spot == :seated(room)
    } else {
      @places[i].spot == was.spot
    }
  }

  edit place = @places.first_where(place => place.ticket == ticket) else fail Refusal.no_ticket
  :invited(room, _) = place.spot else fail Refusal.uninvited
  place.spot = :seated(room)
  room
}

// Sends a student back to wait, as when they decline or they're split off.
pub fn Line.send_back(edit self, ticket: Ticket) {
  // **No place is lost.** They wait where they always stood, and nobody else is affected.
  claim keeps_every_place(old @places, @places)
  claim every i, was in old @places {
    @places[i].spot == if was.ticket == ticket { :waiting } else { was.spot }
  }

  @places = @places.map(place => {
    if place.ticket == ticket { Place { ..place, spot: :waiting } } else { place }
  })
}

// Sends back everyone who is in the room or invited to it.
pub fn Line.send_back_from(edit self, room: RoomNumber) {
  claim sends_back(old @places, @places, was => is_seated_or_invited(was, room))

  @places = @places.map(place => {
    if place.room() == room { Place { ..place, spot: :waiting } } else { place }
  })
}
