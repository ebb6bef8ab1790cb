# Notes

## Open questions
SPEC.md is a short brief. These are the places where it could be read two ways, and what was chosen.

- **Is a student who hasn't answered an invitation still waiting?** Yes. Otherwise a later student
  could get the next room while they decide, and declining would have cost them a turn. If they are
  the longest-waiting student, no room opens until they answer or the invitation is 30 seconds old.
  Then the next room is their own.
- **Can the longest-waiting student decline?** No. It's their turn, so they're seated and not
  invited. They can leave, and the instructor can split them off.
- **What if the longest-waiting student has gone home?** They're in the next room all the same, as
  SPEC.md says "always". A lost connection doesn't cost a place, so an instructor has to drop them.
- **How similar is "similar enough"?** The words that two errors share have to weigh at least half
  as much as all of their words together.

## Rules that must always hold
1. If I've waited longest, I'm in the next room that opens.
2. I'm only invited to a room on my own exercise, and only if my error is like that of the student
   whose turn it is. Being like another guest's isn't enough.
3. Declining an invitation or being split off never costs me my place.
4. I stay in line until my problem is solved, I leave, or an instructor drops me. A lost connection
   or a power cut doesn't take my place, or a note that was saved.
5. The note from a solved room is offered to me if I come later with a like error on that exercise.
6. Only instructors run rooms, only I can act on my ticket, and what's said in a room stays among
   those who are in it.
