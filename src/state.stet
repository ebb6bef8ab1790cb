// The stored data. Its parts, in src/state, have the students' questions, the errors that rarity
// goes by, and the rules that every change has to follow.
part state/questions, state/rarity, state/rules

import sha256
import unicode
import server/saved_state
import server/store
import ./fairness
import ./farewells { Farewells }
import ./line { Exercise, Line, Place, RoomNumber, Ticket }
import ./notes { Notebook, Problem }
import ./notices { Notices }
import ./refusal { Refusal }
import ./similarity { Rarity }
import ./transcripts { Transcripts }
import ./wording
import ./words { Words }

// A student may leave as soon as they're helped, so a room remembers the last one's problem for its
// note. `last_notes` has the number of the newest note there was when each student sat down.
pub data Room {
  number: RoomNumber,
  last_to_leave: Problem? = none,
  last_notes: Map<Ticket, Int> = Map(),
  first_student: Ticket? = none,  // Old data doesn't say, so such a room takes no guests.
  invited: Set<Ticket> = Set(),   // Whatever they answered.
  is_locked: Bool = false,
}

// Any number of students may pass through an open room, so it forgets those who have gone.
pub fn Room.add_invited(edit self, ticket: Ticket, line: Line) {
  in_line = Set.of(line.places.map(place => place.ticket))
  @invited.retain(other => in_line.has(other))
  @last_notes.retain((other, _) => in_line.has(other))
  @invited.add(ticket)
}

// Old data doesn't say when a student sat down, and a note is better repeated than missed.
pub fn Room.was_seated_before(self, ticket: Ticket, note: Int) -> Bool {
  (@last_notes.get(ticket) else 0) < note
}

pub type State {
  pub line: Line = Line(),
  pub rooms: store.Table<Text, Room> = store.Table(),  // By their instructors' names.
  pub last_room: RoomNumber = 0,
  pub notebook: Notebook = Notebook(),
  pub notices: Notices = Notices(),
  pub farewells: Farewells = Farewells(),
  pub transcripts: Transcripts = Transcripts(),
  questions: Questions = store.Table(),
  recent_errors: store.Table<Int, RecentError> = store.Table(),  // Oldest first.

  // The rules aren't told which command ran, and only see the State before and after it. So an
  // AMEND leaves its mark here: if the count has gone up, `last_to_amend` is who has just amended.
  amendments: Int = 0,
  last_to_amend: Ticket? = none,
}

pub State is store.Tables

pub const database = saved_state.Database<State>.new()

pub spec fn State.differs_only_in_notices(self, before: State) -> Bool {
  identical(self, State { ..before, notices: @notices })
}

pub spec fn State.differs_only_in_talk(self, before: State) -> Bool {
  identical(self, State { ..before, notices: @notices, transcripts: @transcripts })
}

// The rooms are as they were, apart from what they keep about their guests.
pub spec fn State.has_rooms_of(self, before: State) -> Bool {
  every instructor: Text {
    match before.rooms.row(instructor) {
      some(was) => @rooms.row(instructor) is some(room)
        and identical(room, Room { ..was, invited: room.invited, last_notes: room.last_notes })
      none => @rooms.row(instructor) is none
    }
  }
}

// Whoever wasn't in line before has been told nothing since.
pub spec fn State.tells_no_former_student(self, before: State) -> Bool {
  every ticket: Ticket {
    (any was in before.line.places { was.ticket == ticket })
      or @notices.tells_nothing_new(before.notices, :student(ticket))
  }
}
