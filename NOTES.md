# Notes

## Rules that must always hold
1. If I've waited longest, I'm in the next room that opens.
2. However late I'm invited, it's on my own exercise, and my error is like that of the room's first
   student, who is seated there. Being like another guest's isn't enough.
3. While I'm in line, I'm never invited to the same room twice.
4. I keep my place until my problem is solved, I leave, or an instructor drops me. Declining, being split
   off, amending, a lost connection and a power cut neither cost me that place nor put me ahead of anyone.
   As a guest, I can always get out of a room and go back to it.
5. A solved room's note outlasts a power cut. It's offered to me if I come later with a like error on that
   exercise, unless three other notes are closer.
6. Being cut off doesn't cost me my solution.
7. Only instructors run rooms, and only I can act on my ticket. Once I'm out of the line, my old code can't
   act on anyone, or hear anything new.
8. What's said in a room stays among those who are in it, except that joining shows me its instructor's
   last 20 lines there. It never shows what a student said before I sat down, or anything from another room.
9. Only my own AMEND changes my exercise or my error. While I'm seated, not even that changes my exercise
   or the words that I'm compared by.
10. If my error has an error's line, nothing else that I pasted changes who I'm matched with. Nor does
    putting the same indent or prefix before every line of my traceback change what it's taken to have
    raised. The exceptions are under "Old data" below, and in README.md's known limits.

## Other rules that a user would notice
**Pasting**
- A traceback may begin on the ASK or AMEND line, if all that's there is its heading. Any other error on
  that line is one line, and the lines after it are taken for commands. So are those after a lone `.` in a
  paste, such as unittest prints.
- An error's line is also what's shown, or with none, the first line that isn't blank. It alone counts for
  invitations, notes and rarity. All of it is compared, but LINE, notices and a note's title cut it to 120
  columns. `error:` and `exception:` may be in any case.
- A traceback's heading may be anywhere in a line, as it is in a notebook, in indented or prefixed output,
  or after Ctrl-C at a prompt. Of several tracebacks, the last counts.
- Later lines that begin with what's before the heading are read and shown without it, unless it's the whole
  name that was raised, as under `KeyErrorTraceback`. A prefix is also left out if a prompt or a notebook's
  label comes between it and the heading. So is an indent that the heading has lost, as on an ASK line, if
  a `File "…"` line comes next.
- What was raised is the first line below the heading that's just a name, or a name and a colon, perhaps
  followed by any kind of space and a message. A name begins with a letter or `_`. It may have letters of any
  alphabet, combining marks, digits, `_`, `.` and `<locals>`.

**Comparing errors**
- A file name is anything with a slash in it, or with a well-known extension, so `res.json` is taken
  for one. A number is a word that begins with a digit, or seven or more hex digits that aren't all
  letters. `TS2304` is kept.
- All that's before a line's first colon is a file's name, if it ends in a well-known extension and is
  followed by a position such as `:3: ` or `:3:5: `.
- Any other path may have spaces in it if it has a root, such as `/`, `./` or a drive, and begins a line or
  follows a quote or a bracket. So may one that runs from a home folder or a drive to a file. The file's own
  name may too, if a quote, a bracket or a line number ends such a path. A bare `'sales data.csv'` leaves
  the word "sales", except after a traceback's `File`.
- Case, word order and repeats don't count. An error with no words left, such as `404`, is like no other.
- Rarity goes by the last 1,000 different errors, on any exercise. An error counts once, however many
  students have it. A few words, such as "traceback" and "line", count as common from the start. In a
  paste with no error's line, a framework's own stack frames have to be learned.

**Rooms**
- A student who hasn't answered an invitation is still waiting. If they have waited longest, no room opens
  until they answer or the invitation is 30 seconds old. Then the next room is their own.
- A room's first student gets `ERR uninvited` for DECLINE. They can leave, or be split off.
- A seated guest's DECLINE goes as a SPLIT would, except that they get their status in place of the SPLIT
  notice, and the instructor hears LEFT too.
- A student who has gone home keeps their turn until an instructor drops them.
- A room *suits* a student who is on its first student's exercise, has a similar error by rarity as it now
  stands, and hasn't been invited to it on this ticket.
- A student who is left waiting by their ASK, AMEND or DECLINE, or is sent back by SPLIT, CLOSE or SOLVE,
  is invited to the closest room that takes guests and suits them, and of equals the newest. That follows
  their other notices, and the room's instructor gets GUEST.
- Unlocking a locked room invites everyone whom it suits and who has no room or invitation, if it then takes
  guests. Nothing else brings a late invitation, not even a change in rarity.
- A student has one invitation at a time. It lasts until they answer, they're split off, the room
  closes, their own turn comes or their AMEND withdraws it, even if the room is locked or its first student
  goes.
- A student's number in line doesn't count those who are in rooms.
- An instructor has one room at a time, and it stays open when they disconnect or everyone leaves.

**Asking and amending**
- Every instructor gets ASKED or AMENDED, with just the name, the exercise and a line of the error. No other
  student is told.
- An AMEND that changes the exercise or the compared words withdraws the guest's invitation, unless the first
  student is seated there, on the new exercise and with a similar error. The guest gets WITHDRAWN, and the
  room gets LEFT. An invitation that stands doesn't start its 30 seconds again.
- Such an AMEND gets `ERR seated` if the student is seated when it or its paste ends, and nothing else is
  wrong with it. A refused AMEND leaves the question as it was.

**Notes**
- A note is filed under the error of the longest-waiting student in the room, or if it's empty, of
  the last one who sent LEAVE there. With neither, the room can only be closed.
- Of equally close notes the newer counts as the closer, so a fourth on the very same error hides the first.
- When SPLIT, CLOSE or DECLINE sends a seated student back, their three closest notes are picked as for an
  ASK. Each that was left since they took this seat follows any SPLIT or CLOSED as a NOTE, closest first.

**Names and connections**
- Anyone who can connect may ask, under any name, so one caller can fill the line.
- A name is one word of up to 32 visible letters, digits, `-` or `_`. A combining mark is refused, unless
  it makes one character with its letter. Only one student in line may have a name, whatever its case and
  however its accents are written. An exercise is any whole number from 0.
- A student who never got their code, or lost it, has to ask under another name, or be dropped first.
- The code of a student who was solved or dropped gets their last notices, which always end with the SOLVED
  or DROPPED, and `OK you're no longer in line`. That works any number of times, and they may ASK again, at
  the back. After 1,000 more have gone that way it gets `ERR code`, as it does at once after LEAVE. Of
  students who are solved together, the longest-waiting counts as the first to go.
- Coming back repeats the last 20 notices to a student, or to an instructor who has a room open. The
  relay keeps its last 10,000 notices on disk, including what was said in rooms. Everyone shares those,
  so one room's talk can shorten what's repeated to someone in another.
- What an instructor said before a student joined is only in the reply to ACCEPT. RESUME doesn't
  repeat it.
- Notices wait for a paste to end. If it gets a student a new ticket, its reply has the last 20 that
  were waiting for their old one.
- A wrong code or token ends the connection, and so does an unknown command from someone who hasn't
  yet asked or signed in. So do ten minutes' silence, except from an instructor or a student in line.
- Colors, links and other terminal codes are removed from all that clients send, and any other control
  character becomes a space.

**Limits**
- The line holds 500 students, and an exercise 500 notes.
- What's compared of an error may have 300 different words. A line or a paste over 8 KB ends the
  connection.
- A person may say 60 lines in a burst, and then one a second.
- An address may ASK or AMEND 1,000 times in a burst, and then five times a second. A refused one counts
  too, unless it's badly written, its paste is empty or its sender may not send it.
- A badly written command or an empty paste is refused as that, whoever sends it.

**Old data**
- An error or a note keeps the words that it was saved with, even if its line or its file's name would now
  be read differently. Rarity keeps the errors that were saved when whole pastes were compared, with all of
  their words, until 1,000 newer ones push them out.
- A note that was saved when whole pastes were compared goes by its title, if that's surely the error's
  line. Otherwise it keeps the paste's words. If the paste may have had such a line, as when the title
  is "my error:" or was cut short, the note also suits an error whose words were all in the paste.
- A room that was saved before there were late invitations takes no guests, and only repeats what its
  instructor has said since the upgrade.
- A student who sat down before the relay recorded seats counts as having missed all three of their
  closest notes.
