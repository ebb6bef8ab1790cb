#!/usr/bin/env python3
# Runs the built relay with a full line: 500 students, each with an error of 300 words and 8 KB, who
# all end up in one room. It's killed and restarted on the way. NOTES is how many rooms are solved
# first.
import os

from relay import Client, code_in, report_timings, restart, resume, start_server, teach, words

NOTES = int(os.environ.get("NOTES", 20))

server = start_server()
grace = teach("grace")

# No two of these errors share a word, which is the most that rarity can have to count.
early = Client()
for i in range(NOTES):
    early.send(f"ASK early 7 {words(f'early{i}', 300)}")
    grace.send("NEXT")
    grace.send("SOLVE " + "advice ".ljust(8000, "x"))
assert len(grace.send("NOTES 7")) == NOTES + 1

# These all differ, but are similar.
students, codes = [Client() for _ in range(500)], []
for i, student in enumerate(students):
    reply = student.send(f"ASK s{i} 7 {words('same', 299)} s{i}")
    assert reply[-1] == f"OK you're number {i + 1} in line\n"
    codes.append(code_in(reply))
assert len(grace.send("LINE")) == 501
grace.send("SHOW s499")
assert len(grace.send("NEXT")) == 501
grace.send("FORGET 1")

server = restart(server)
del grace, early, students
grace = teach("grace")
students = [resume(code) for code in codes]
for student in students[1:]:
    student.send("ACCEPT")

grace.send("SAY " + "x" * 8000)
assert grace.send("SPLIT s250") == ["OK s250 is number 1 in line\n"]
assert students[251].send("DECLINE") == ["OK you're number 2 in line\n"]
assert grace.send("SOLVE " + "x" * 8000) == [f"OK that's note {NOTES + 1}\n"]
for i, student in enumerate(students):
    student.read_through(f"* NOTE {NOTES + 1}" if i in (250, 251) else "* SOLVED")
assert len(grace.send("LINE")) == 3
assert Client().send(f"ASK late 7 {words('same', 299)}")[1].startswith(f"- note {NOTES + 1} ")

server.terminate()
assert server.wait(20) == 0, "the relay didn't stop cleanly"
report_timings()
