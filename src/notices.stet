// What people are told without asking. A notice is saved in the same change as the event that it
// reports, and each connection sends on those that are addressed to it.
import server/store
import ./line { Ticket }

const max_kept = 10_000

// All that's kept may be more than a connection can hold, so it's handed just this many at once.
const max_at_once = 20

pub type Role = student(Ticket) | instructor(Text)

type Audience = instructors | people(List<Role>)
data Notice { audience: Audience, text: Text }

// Notices are numbered from 1, and `latest` is the last one's number.
pub type Notices { kept: store.Table<Int, Notice> = store.Table(), pub readonly latest: Int = 0 }

pub Notices is store.Tables

pub fn Notices.new() -> Notices { Notices {} }

// The text of the notice with this number, if it's kept and is addressed to the reader.
pub spec fn Notices.text_for(self, reader: Role, number: Int) -> Text? {
  notice = @kept.row(number) else return none
  is_addressed = match notice.audience {
    :instructors => reader is :instructor(_)
    :people(people) => people.has(reader)
  }

  if is_addressed { some(notice.text) } else { none }
}

// The reader has been told nothing since `before`, though an old notice may have been dropped.
pub spec fn Notices.tells_nothing_new(self, before: Notices, reader: Role) -> Bool {
  every number: Int {
    @text_for(reader, number) is none
      or @text_for(reader, number) == before.text_for(reader, number)
  }
}

pub fn Notices.tell(edit self, people: [Role], text: Str) {
  claim every reader: Role {
    if people.has(reader) {
      @latest == old @latest + 1 and @text_for(reader, @latest) == text
    } else {
      @tells_nothing_new(old self, reader)
    }
  }

  if not people.is_empty() { @add(Notice { audience: :people(people), text }) }
}

pub fn Notices.tell_instructors(edit self, text: Str) {
  @add(Notice { audience: :instructors, text })
}

fn Notices.add(edit self, take notice: Notice) {
  @latest += 1
  @kept.insert(@latest, notice)
  @kept.remove(@latest - max_kept)
}

fn Notice.is_for(self, reader: Role) -> Bool {
  match @audience {
    :instructors => reader is :instructor(_)
    :people(people) => people.has(reader)
  }
}

// The reader's notices, oldest first, from among those up to the number `through`.
pub data Batch { texts: List<Text>, through: Int }

// The reader's first few notices after the one with this number.
pub fn Notices.next_after(self, number: Int, reader: Role) -> Batch {
  // They're given all that's addressed to them, as far as the batch goes, and nothing else.
  claim every text in result.texts {
    any later: Int { later > number and @text_for(reader, later) == text }
  }

  claim every later: Int {
    if number < later <= result.through and @text_for(reader, later) is some(text) {
      result.texts.has(text)
    }
  }

  claim result.texts.size == 20 or result.through >= @latest
  claim result.texts.size <= 20

  var texts = List<Text>(), through = number
  while through < @latest and texts.size < max_at_once {
    through += 1
    if @kept.get(through) is some(notice) and notice.is_for(reader) { texts.push(notice.text) }
  }

  Batch { texts, through }
}

// The reader's last few notices after the one with this number, oldest first.
pub fn Notices.last_after(self, number: Int, reader: Role) -> List<Text> {
  claim every text in result {
    any later: Int { later > number and @text_for(reader, later) == text }
  }

  claim result.size <= 20

  var texts = List<Text>()
  for row in @kept.all().after(number).reversed() {
    if texts.size == max_at_once { break }
    notice = row.value()
    if notice.is_for(reader) { texts.push(notice.text) }
  }

  prove every text in texts {
    any later: Int { later > number and @text_for(reader, later) == text }
  }

  texts.reversed()
}

test "a notice reaches just its audience, and only the latest are kept" {
  var notices = Notices()
  notices.tell([:student(1), :instructor("grace")], "some")
  notices.tell_instructors("staff")
  expect notices.next_after(0, :student(1)).texts == ["some"]
  expect notices.next_after(0, :student(2)).texts == []
  expect notices.next_after(0, :instructor("eric")).texts == ["staff"]
  expect notices.next_after(0, :instructor("grace")).texts == ["some", "staff"]

  for _ in 0..max_kept - 1 { notices.tell([:student(2)], "more") }
  expect notices.next_after(0, :instructor("grace")).texts == ["staff"]
}

test "notices are read 20 at a time, from either end" {
  var notices = Notices()
  for i in 0..50 { notices.tell([:student(i % 2)], "{i}") }
  even = List.filled_by(25, i => "{2 * i}")
  first = notices.next_after(0, :student(0))
  expect first.texts == even[..20]
  expect notices.next_after(first.through, :student(0)).texts == even[20..]
  expect notices.last_after(0, :student(0)) == even[5..]
  expect notices.last_after(first.through, :student(0)) == even[20..]
}
