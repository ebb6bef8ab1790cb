// The line of students, in the order that they asked. Other modules can't write it, so every change
// to a student's place is made here.
import server/store
import ./refusal { Refusal }

pub const max_students = 500

// Tickets count up from 1 and are never reused, so a lower one has waited longer.
pub type Ticket = Int
pub type Exercise = Int where 0 <= it

pub data Place { ticket: Ticket, name: Text, exercise: Exercise }

pub type Line { pub readonly places: List<Place> = [], pub readonly last_ticket: Ticket = 0 }
  // Nobody is ever ahead of someone who asked before them.
  // allow(slow-guard): the line has at most max_students.
  claim every later in 0..@places.size {
    every earlier in 0..later { @places[earlier].ticket < @places[later].ticket }
  }
  claim every place in @places { place.ticket <= @last_ticket }

pub Line is store.Row

pub fn Line.new() -> Line { Line {} }

pub fn Line.join(edit self, name: Str, exercise: Exercise) -> Ticket {
  claim succeeds == (old @places.size < max_students)
  claim if succeeds {
    @places == old @places + [Place { ticket: result, name, exercise }]
  }

  if @places.size >= max_students { fail Refusal.full }
  @last_ticket += 1
  @places.push(Place { ticket: @last_ticket, name, exercise })
  @last_ticket
}

pub fn Line.place_of(self, ticket: Ticket) -> Place? {
  @places.first_where(place => place.ticket == ticket)
}

// Counts from 1, for the student who has waited longest.
pub fn Line.number_in_line(self, ticket: Ticket) -> Int {
  @places.count(place => place.ticket < ticket) + 1
}

// This is the only way out of the line.
pub fn Line.remove(edit self, ticket: Ticket) {
  claim @places == (old @places).filter(place => place.ticket != ticket)

  @places.retain(place => place.ticket != ticket)
}
