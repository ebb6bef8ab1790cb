// What's kept of the last students who were solved or dropped, so that their codes still say how
// their wait ended.
import server/store
import ./line { Place, Ticket }
import ./notices { Role }
import ./state { CodeHash, State }

const max_kept = 1_000

// `notice` is a copy of their last one, since other people's can push that out of the Notices.
// Farewells are numbered from 1.
pub data Farewell { number: Int, code_hash: CodeHash, notice: Text }
data FarewellIndexes { number: store.Index<Int>, code_hash: store.Index<CodeHash> }

FarewellIndexes is store.Indexes<Ticket, Farewell> {
  fn add_keys(edit self, _ticket: Ticket, farewell: Farewell) {
    @number.add_unique(farewell.number)
    @code_hash.add_unique(farewell.code_hash)
  }
}

pub type Farewells {
  kept: store.Table<Ticket, Farewell, store.InMemory, FarewellIndexes> = store.Table(),
  pub readonly latest: Int = 0,
}

pub Farewells is store.Tables

pub fn Farewells.new() -> Farewells { Farewells {} }

pub spec fn Farewells.saved(self, ticket: Ticket) -> Farewell? { @kept.row(ticket) }

fn Farewells.add(edit self, ticket: Ticket, code_hash: CodeHash, notice: Str) {
  claim @latest == old @latest + 1
  claim @saved(ticket) == Farewell { number: @latest, code_hash, notice }

  // Another is only lost once there have been 1,000 since.
  claim every other: Ticket {
    other == ticket
      or @saved(other) == (old self).saved(other)
      or (@saved(other) is none and (old self).saved(other)?.number == @latest - 1_000)
  }

  @latest += 1
  if @kept.find(it => it.number, @latest - max_kept) is some((oldest, _)) { @kept.remove(oldest) }
  @kept.insert(ticket, Farewell { number: @latest, code_hash, notice })
}

pub fn Farewells.ticket_with(self, code_hash: CodeHash) -> Ticket? {
  claim match result {
    some(ticket) => @saved(ticket)?.code_hash == code_hash
    none => every ticket: Ticket { @saved(ticket)?.code_hash != code_hash }
  }

  (ticket, _) = try @kept.find(it => it.code_hash, code_hash)
  ticket
}

pub fn Farewells.notice_to(self, ticket: Ticket) -> Text? {
  claim result == @saved(ticket)?.notice

  @kept.get(ticket)?.notice
}

// The student's code, as it was in `before`, leads to this notice.
pub spec fn is_kept(state: State, before: State, ticket: Ticket, notice: Str) -> Bool {
  before.saved_question(ticket) is some(asked)
    and state.farewells.saved(ticket) is some(kept)
    and kept.code_hash == asked.code_hash
    and kept.notice == notice
}

// Gives their last notice to students who are about to be taken out of the line.
pub fn say(edit state: State, places: [Place], notice: Str) {
  claim if places.size <= 1_000 {
    every place in places { is_kept(state, old state, place.ticket, notice) }
  }

  claim every reader: Role {
    if any place in places { reader == :student(place.ticket) } {
      state.notices.text_for(reader, state.notices.latest) == notice
    } else {
      state.notices.tells_nothing_new(old state.notices, reader)
    }
  }

  for at, place in places {
    invariant if places.size <= 1_000 {
      every done in places[..at] {
        is_kept(state, old state, done.ticket, notice)
          and state.farewells.saved(done.ticket) is some(kept)
          and kept.number > state.farewells.latest - at
      }
    }

    state.farewells.add(place.ticket, state.question(place.ticket).code_hash, notice)
  }

  state.notices.tell(places.map(place => Role.student(place.ticket)), notice)
}
