// What someone who has dialed in by hand needs to be told.
import ./notices { Role }

pub const welcome = "WELCOME to office hours. Send ASK, your name and the exercise number, or HELP"

const for_students = """
  - ASK name exercise        join the line, and then paste your error
  - ASK name exercise error  the same, for an error of one line
  - AMEND exercise [error]   correct what you asked, and keep your place
  - RESUME code              get back to your place after being cut off
  - ACCEPT                   join the room that you're invited to
  - DECLINE                  turn the invitation down, or leave a room as a guest, and keep your place
  -                          (a room's first student, whose turn it is, can't decline)
  - LEAVE                    give up your place
  - TEACH token              sign in as an instructor
  """

const for_instructors = """
  - LINE                     list everyone, longest-waiting first
  - SHOW name                read a student's whole error
  - NEXT                     open a room for the longest-waiting student
  - LOCK                     stop inviting students to your room
  - UNLOCK                   invite them again, starting with those who are waiting
  - SPLIT name               send a mismatch back to their place
  - SOLVE note               finish with those in your room, and leave a note
  - CLOSE [instructor]       close your room or a colleague's, and send everyone back to their place
  - DROP name                take someone who has gone home out of the line
  - NOTES exercise           list an exercise's notes
  - FORGET number            delete a note
  """

const for_everyone = """
  - SAY text                 talk to your room
  - STATUS                   see where you stand
  - QUIT                     hang up, and keep your place or your room
  """

const warning =
  "- a student who joins your room later is shown the last 20 things that you said there"

pub fn text(role: Role?) -> Text {
  if role is some(:instructor(_)) { return "{for_instructors}\n{for_everyone}\n{warning}\nOK" }
  "{for_students}\n{for_everyone}\nOK"
}
