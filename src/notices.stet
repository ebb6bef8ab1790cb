// What people are told without asking. A notice is saved in the same change as the event that it
// reports, and each connection sends on those that are addressed to it.
import server/store
import ./line { Ticket }

const max_kept = 10_000

pub type Role = student(Ticket) | instructor(Text)

type Audience = instructors | people(List<Role>)
data Notice { audience: Audience, text: Text }

// Notices are numbered from 1, and `latest` is the last one's number.
pub type Notices { kept: store.Table<Int, Notice> = store.Table(), pub readonly latest: Int = 0 }

pub Notices is store.Tables

pub fn Notices.new() -> Notices { Notices {} }

// The text of the notice with this number, if it's kept and is addressed to the reader.
pub spec fn Notices.text_for(self, reader: Role, number: Int) -> Text? {
  notice = @kept.row(number) else return none
  is_addressed = match notice.audience {
    :instructors => reader is :instructor(_)
    :people(people) => people.has(reader)
  }

  if is_addressed { some(notice.text) } else { none }
}

// The reader has been told nothing since `before`, though an old notice may have been dropped.
pub spec fn Notices.tells_nothing_new(self, before: Notices, reader: Role) -> Bool {
  every number: Int {
    @text_for(reader, number) is none
      or @text_for(reader, number) == before.text_for(reader, number)
  }
}

pub fn Notices.tell(edit self, people: [Role], text: Str) {
  claim every reader: Role {
    if people.has(reader) {
      @latest == old @latest + 1 and @text_for(reader, @latest) == text
    } else {
      @tells_nothing_new(old self, reader)
    }
  }

  if not people.is_empty() { @add(Notice { audience: :people(people), text }) }
}

pub fn Notices.tell_instructors(edit self, text: Str) {
  @add(Notice { audience: :instructors, text })
}

fn Notices.add(edit self, take notice: Notice) {
  @latest += 1
  @kept.insert(@latest, notice)
  @kept.remove(@latest - max_kept)
}

fn Notice.is_for(self, reader: Role) -> Bool {
  match @audience {
    :instructors => reader is :instructor(_)
    :people(people) => people.has(reader)
  }
}

// The reader's notices after the one with this number, oldest first.
pub fn Notices.since(self, number: Int, reader: Role) -> List<Text> {
  // They're given all that's addressed to them, and nothing else.
  claim every text in result {
    any later: Int { later > number and @text_for(reader, later) == text }
  }

  claim every later: Int {
    if later > number and @text_for(reader, later) is some(text) { result.has(text) }
  }

  // A connection can't hold all that may be kept, so it's never handed many at once.
  claim result.size <= 20

  var texts = List<Text>()
  for row in @kept.all().after(number) {
    invariant every later: Int {
      if later > number and @text_for(reader, later) is some(text) {
        _rest.rows_left().has(later) or texts.has(text)
      }
    }

    notice = row.value()
    if notice.is_for(reader) { texts.push(notice.text) }
  }

  texts
}

test "a notice reaches just its audience, and only the latest are kept" {
  var notices = Notices()
  notices.tell([:student(1), :instructor("grace")], "some")
  notices.tell_instructors("staff")
  expect notices.since(0, :student(1)) == ["some"]
  expect notices.since(0, :student(2)) == []
  expect notices.since(0, :instructor("eric")) == ["staff"]
  expect notices.since(0, :instructor("grace")) == ["some", "staff"]

  for _ in 0..max_kept - 1 { notices.tell([:student(2)], "more") }
  expect notices.since(0, :instructor("grace")) == ["staff"]
}
