#!/usr/bin/env python3
# The most that one CLOSE can have to do: 499 seated students have each missed 500 of the longest
# notes on errors like their own, and rarity goes by 1,000 other errors that share no word. Then
# they're all invited to another room, and one amends their way out. It takes a few minutes. Run it
# in an empty folder, with the built program's path in PROGRAM and a free port in PORT.
import os
import sys

sys.path.append(os.path.join(os.path.dirname(__file__), "../test"))
from relay import (
    LONGEST, Client, ask, growing_words, report_timings, restart, resume, resume_and_accept,
    slowest, start_server, teach,
)


# These all differ, but are similar.
def error(number):
    return f"{growing_words(0, 299)} n{number}"


server = start_server()
codes = [ask(f"s{i}", 7, error(i)) for i in range(1, 500)]
for command in ["NEXT", "LOCK"]:
    teach("grace").send(command)
for code in codes[1:]:
    resume_and_accept(code)

eric, passer = teach("eric"), Client()
for i in range(1, 501):
    passer.send(f"ASK passer 7 {error(i)}")
    eric.send("NEXT")
    eric.send(f"SOLVE {LONGEST}")

server = restart(server)
passer = Client()
for i in range(1, 1001):
    passer.send(f"ASK passer 8 {growing_words(i * 300, 300)}")
    passer.send("LEAVE")

passer.send(f"ASK passer 7 {error(500)}")
teach("eric").send("NEXT")

students = [resume(code) for code in codes]
grace = teach("grace")
grace.send("SPLIT s1")
students[1].send("DECLINE")
grace.send("CLOSE")
for i, student in enumerate(students, 1):
    if i != 2:
        student.read_through("* SPLIT" if i == 1 else "* CLOSED")
    offered = [int(student.read_through("* NOTE")[-1].split()[2]) for _ in range(3)]
    assert offered == [i, 500, 498 if i == 499 else 499], offered
    student.read_through("* INVITED")
students[0].send(f"AMEND 7 {growing_words(300, 300)}")
students[0].read_through("* WITHDRAWN")
grace.send("STATUS")
report_timings()
assert slowest["CLOSE"] < 5, "everyone else had to wait for that CLOSE"
