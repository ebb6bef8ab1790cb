#!/usr/bin/env python3
# The commands that take the most memory, when all that they read is at its limit: 500 of the longest
# notes on one error, and 1,000 other errors that share no word. It takes a minute or two. Run it in
# an empty folder, with the built program's path in PROGRAM and a free port in PORT.
import os
import sys

sys.path.append(os.path.join(os.path.dirname(__file__), "../test"))
from relay import LONGEST, Client, ask, growing_words, report_timings, restart, start_server, teach


# No two of these share a word.
def error(number):
    return growing_words(number * 300, 300)


server = start_server()
grace, student = teach("grace"), Client()
for _ in range(500):
    student.send(f"ASK early 7 {error(0)}")
    grace.send("NEXT")
    grace.send(f"SOLVE {LONGEST}")

server = restart(server)
grace, student = teach("grace"), Client()
for i in range(1, 501):
    student.send(f"ASK passer 8 {error(i)}")
    student.send("LEAVE")
for i in range(501, 1000):
    ask(f"s{i}", 8, error(i))

reply = student.send(f"ASK late 7 {error(0)}")
assert [line.split()[2] for line in reply if line.startswith("- note ")] == ["500", "499", "498"]
assert len(grace.send("NOTES 7")) == 501
grace.send("NEXT")

# Late invitations go by rarity too.
student.send("LEAVE")
assert "invited" in student.send(f"ASK late 8 {error(501)}")[-1]
student.send("DECLINE")

# This AMEND ends an invitation, and then reads all of the notes.
student.send("LEAVE")
assert "invited" in student.send(f"ASK late 8 {error(501)}")[-1]
reply = student.send(f"AMEND 7 {error(0)}")
assert [line.split()[2] for line in reply if line.startswith("- note ")] == ["500", "499", "498"]
assert reply[-1] == "OK you're number 499 in line\n"
grace.send("LOCK")
grace.send("UNLOCK")
grace.send("SOLVE so")
report_timings()
