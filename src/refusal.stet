// Why a command was refused. The client gets "ERR", the case's name and its explanation.
pub table Refusal | explanation: Str {
  unknown         | "there's no such command: try HELP"
  usage           | "that isn't how the command is written: try HELP"
  name            | "a name is one word of up to 32 letters, digits, - or _"
  exercise        | "an exercise is a whole number"
  taken           | "someone of that name is in line already: if it's you, RESUME with your code"
  asked           | "you're in line already"
  no_ticket       | "you aren't in line: ASK to join it, or RESUME with your code"
  code            | "nobody in line has that code"
  token           | "that isn't an instructor's token"
  teaching        | "you're signed in as an instructor"
  forbidden       | "only an instructor can do that: TEACH with your token"
  no_student      | "nobody of that name is in line"
  nobody          | "nobody is waiting"
  deciding        | "the longest-waiting student has just been invited to another room, so try again in half a minute"
  uninvited       | "you have no invitation to answer"
  seated          | "you're in a room, so SAY what has changed, or ask to be split off"
  too_long        | "that error is too long, so send just the part that matters"
  busy            | "you have a room open already"
  no_room         | "that needs a room, and there isn't one"
  elsewhere       | "that student isn't in your room"
  empty           | "nobody is left in your room to have been helped, so CLOSE it"
  no_note         | "there's no note with that number"
  notes_full      | "this exercise has all the notes that it can hold, so FORGET one"
  slow_down       | "that's too many in a short time, so wait a little"
  full            | "the line is full, so try again later"
}
