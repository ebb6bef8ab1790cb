# Notes

## Open questions
1. May a first student DECLINE in a room that was saved before there were late invitations? Such a room
   doesn't record who that is. For now anyone who is seated there may, to keep rule 14.
2. Where does a prefix end, if it runs straight into the name before a notebook's heading, as `x` does in
   `xKeyError   Traceback`? Nothing tells the two apart, so for now its last letters count as part of the
   name. The same goes for a prompt, if no `File "…"` line comes next. That's an exception to rule 15.

## Rules that must always hold
1. If I've waited longest, I'm in the next room that opens.
2. However late I'm invited, it's on my own exercise, and my error is like that of the room's first
   student, who is seated there. Being like another guest's isn't enough.
3. Declining an invitation or being split off never costs me my place.
4. I stay in line until my problem is solved, I leave, or an instructor drops me. A lost connection
   or a power cut doesn't take my place, or a note that was saved.
5. The note from a solved room is offered to me if I come later with a like error on that exercise,
   unless three other notes are closer.
6. Only instructors run rooms, only I can act on my ticket, and what's said in a room stays among
   those who are in it, except that a student who joins is shown its instructor's last 20 lines.
7. If my error has an error's line, nothing else that I pasted changes who I'm matched with.
8. Being cut off doesn't cost me my solution, and my old code can't act on anyone in line, or hear
   anything new.
9. While I'm in line, I'm never invited to the same room twice.
10. Joining a room shows me what its instructor said there, and never what a student said before I sat
    down, or anything from another room.
11. Amending never costs me my place in line, and never puts me ahead of anyone who asked before me.
12. Only my own AMEND changes my exercise or my error.
13. While I'm seated, my exercise and the words that I'm compared by don't change.
14. As a guest, I can always get out of a room without losing my place.
15. Putting the same indent or prefix before every line of my traceback doesn't change what it's taken
    to have raised.

## Other rules that a user would notice
**Comparing errors**
- Two errors are similar enough if the words that they share weigh at least half as much as all of
  their words together.
- A file name is anything with a slash in it, or with a well-known extension, so `res.json` is taken
  for one. A number is a word that begins with a digit, or seven or more hex digits. `TS2304` is kept.
- Besides the file that begins a compiler's line, a path may have spaces in it if it has a root, such as
  `/`, `./` or a drive, and begins a line or follows a quote or a bracket. So may one that runs from a home
  folder or a drive to a file. The file's own name may too, if a quote, a bracket or a line number
  ends such a path. A bare `'sales data.csv'` leaves the word "sales", except after a traceback's `File`.
- A prefix is also left out if a prompt or a notebook's label comes between it and the heading. So is an
  indent that the heading has lost, as on an ASK line, if a `File "…"` line comes next.
- What's before a heading isn't left out of a line where it's the whole name that was raised, as under
  `KeyErrorTraceback`.
- A raised name's letters may have combining marks, and any kind of space may follow its colon.
- Case, word order and repeats don't count. An error with no words left, such as `404`, is like no other.
- Rarity goes by the last 1,000 different errors, on any exercise. An error counts once, however many
  students have it. A few words, such as "traceback" and "line", count as common from the start. In a
  paste with no error's line, a framework's own stack frames have to be learned.
- Rarity keeps the errors that were saved when whole pastes were compared, with all of their words,
  until 1,000 newer ones push them out. And an error or a note keeps the words that it was saved with, even
  if its line or its file's name would now be read differently. Those are the exceptions to rule 7.
- All of an error's line is compared, but LINE, notices and a note's title cut it to 120 columns.

**Rooms**
- A student who hasn't answered an invitation is still waiting. If they are the longest-waiting
  student, no room opens until they answer or the invitation is 30 seconds old. Then the next room is
  their own.
- The longest-waiting student is seated and not invited, so they can't decline. They can leave, and the
  instructor can split them off.
- A student who has gone home keeps their turn until an instructor drops them.
- A room's *first student* is the one whose turn opened it. It *takes guests* while they're seated in
  it and it isn't locked. It *suits* a student who is on their exercise, has a similar error by rarity
  as it now stands, and hasn't been invited to it on this ticket.
- A student who is left waiting by their ASK, AMEND or DECLINE, or is sent back by SPLIT, CLOSE, SOLVE or
  a withdrawn invitation, is invited to a room that takes guests and suits them: the closest, and then
  the newest. That follows their other notices.
- Unlocking a locked room invites everyone whom it suits and who has no room or invitation, if it then
  takes guests. Nothing else brings a late invitation, not even a change in rarity.
- A student has one invitation at a time. It lasts until they answer, they're split off, the room
  closes, their own turn comes or an AMEND withdraws it, even if the room is locked or its first student
  goes.
- A room that was saved before there were late invitations takes no guests, and only repeats what its
  instructor has said since the upgrade.
- A student's number in line doesn't count those who are in rooms.
- An instructor has one room at a time, and it stays open when they disconnect or everyone leaves.

**Amending**
- An AMEND that changes the exercise or the compared words puts the student's invitation in doubt. It
  stands, with its half minute still running, if the first student is seated there, on the guest's
  exercise and with a similar error. Otherwise the guest gets WITHDRAWN, and the room gets LEFT, as for a
  SPLIT. By rule 9, amending back doesn't restore it.
- An AMEND that gets `ERR seated` still counts toward the address's limit.

**Notes**
- A note is filed under the error of the longest-waiting student in the room, or if it's empty, of
  the last one who sent LEAVE there. With neither, the room can only be closed.
- A student who asks is offered the three closest notes. Of equally close ones the newer counts as the
  closer, so a fourth note on the very same error hides the first.
- A new note is also offered to those who are waiting, and not to those in another room. An offer
  doesn't cost a place.
- When SPLIT, CLOSE or DECLINE sends a seated student back, their three closest notes are picked as for an
  ASK. Each that was left since they took this seat follows any SPLIT or CLOSED as a NOTE, closest first. If
  they sat down before the relay recorded seats, all three count as new.
- A note that was saved when whole pastes were compared goes by its title, if that's surely the error's
  line. Otherwise it keeps the paste's words. If the paste may have had such a line, as when the title
  is "my error:" or was cut short, the note also suits an error whose words were all in the paste.

**Names and connections**
- Anyone who can connect may ask, under any name, so one caller can fill the line.
- A name is one word of up to 32 visible letters, digits, `-` or `_`, with no apostrophes or combining
  marks. Only one student in line may have it, in any case. An exercise is any whole number from 0.
- A student who never got their code, or lost it, has to ask under another name, or be dropped first.
- Of students who are solved together, the longest-waiting counts as the first to go, so their code is
  the first to run out.
- Coming back repeats the last 20 notices to a student, or to an instructor who has a room open. The
  relay keeps its last 10,000 notices on disk, including what was said in rooms. Everyone shares those,
  so one room's talk can shorten what's repeated to someone in another.
- What an instructor said before a student joined is only in the reply to ACCEPT. RESUME doesn't
  repeat it.
- Notices wait for a paste to end. If it gets a student a new ticket, its reply has the last 20 that
  were waiting for their old one.
- A wrong code or token ends the connection, and so does an unknown command from someone who hasn't
  yet asked or signed in. So do ten minutes' silence, except from an instructor or a student in line.
- Colors, links and other terminal codes are removed from all that clients send, and any other control
  character becomes a space.

**Limits**
- The line holds 500 students, and an exercise 500 notes.
- What's compared of an error may have 300 different words. A line or a paste over 8 KB ends the
  connection.
- An address may ask 1,000 times in a burst, and then five times a second. A person may say 60 lines
  in a burst, and then one a second.
- A badly written AMEND or an empty paste is refused as that, whoever sends it. As with ASK, those don't
  count toward the address's limit, and nor does one from someone who may not send it.
