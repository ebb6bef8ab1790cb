// What's kept of the last students who were solved or dropped, so that their codes still say how
// their wait ended.
import server/store
import ./line { Ticket }
import ./state { CodeHash }

const max_kept = 1_000

// `notice` is a copy of their last one, since other people's can push that out of the Notices.
// Farewells are numbered from 1.
pub data Farewell { number: Int, code_hash: CodeHash, notice: Text }
data FarewellIndexes { number: store.Index<Int>, code_hash: store.Index<CodeHash> }

FarewellIndexes is store.Indexes<Ticket, Farewell> {
  fn add_keys(edit self, _ticket: Ticket, farewell: Farewell) {
    @number.add_unique(farewell.number)
    @code_hash.add_unique(farewell.code_hash)
  }
}

pub type Farewells {
  kept: store.Table<Ticket, Farewell, store.InMemory, FarewellIndexes> = store.Table(),
  pub readonly latest: Int = 0,
}

pub Farewells is store.Tables

pub fn Farewells.new() -> Farewells { Farewells {} }

pub spec fn Farewells.saved(self, ticket: Ticket) -> Farewell? { @kept.row(ticket) }

pub fn Farewells.add(edit self, ticket: Ticket, code_hash: CodeHash, notice: Str) {
  claim @latest == old @latest + 1
  claim @saved(ticket) == Farewell { number: @latest, code_hash, notice }

  // Another is only lost once there have been 1,000 since.
  claim every other: Ticket {
    other == ticket
      or @saved(other) == (old self).saved(other)
      or (@saved(other) is none and (old self).saved(other)?.number == @latest - 1_000)
  }

  @latest += 1
  if @kept.find(it => it.number, @latest - max_kept) is some((oldest, _)) { @kept.remove(oldest) }
  @kept.insert(ticket, Farewell { number: @latest, code_hash, notice })
}

pub fn Farewells.ticket_with(self, code_hash: CodeHash) -> Ticket? {
  claim match result {
    some(ticket) => @saved(ticket)?.code_hash == code_hash
    none => every ticket: Ticket { @saved(ticket)?.code_hash != code_hash }
  }

  (ticket, _) = try @kept.find(it => it.code_hash, code_hash)
  ticket
}

pub fn Farewells.notice_to(self, ticket: Ticket) -> Text? {
  claim result == @saved(ticket)?.notice

  @kept.get(ticket)?.notice
}
