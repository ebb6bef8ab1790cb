// The last things that the instructor has said in each open room, for the guests who join it later.
// They're copies of notices, since other people's can push those out of the Notices.
import server/store
import ./line { RoomNumber }

const max_lines = 20

data Transcript { lines: List<Text> }

pub type Transcripts { kept: store.Table<RoomNumber, Transcript> = store.Table() }

pub Transcripts is store.Tables

pub fn Transcripts.new() -> Transcripts { Transcripts {} }

// Oldest first.
pub fn Transcripts.said_in(self, room: RoomNumber) -> List<Text> { @kept.get(room)?.lines else [] }

pub fn Transcripts.add(edit self, room: RoomNumber, notice: Str) {
  claim @said_in(room) == ((old self).said_in(room) + [copy notice]).last_items(20)
  claim every other: RoomNumber {
    other == room or @said_in(other) == (old self).said_in(other)
  }

  var lines = @said_in(room)
  lines.push(notice)
  @kept.put(room, Transcript { lines: lines.last_items(max_lines) })
}

pub fn Transcripts.forget(edit self, room: RoomNumber) { @kept.remove(room) }
