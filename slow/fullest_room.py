#!/usr/bin/env python3
# The most that one CLOSE can have to do: 499 seated students have each missed 500 of the longest
# notes on errors like their own, and rarity goes by 1,000 other errors that share no word. Then
# they're all invited to another room, and one amends their way out. It takes a few minutes. Run it
# in an empty folder, with the built program's path in PROGRAM and a free port in PORT.
import os
import sys

sys.path.append(os.path.join(os.path.dirname(__file__), "../test"))
from relay import TOKEN, Client, slowest, start_server

LONGEST = "\udcff" * 8000  # These bytes aren't UTF-8, so each is saved as three.


# Each of these words takes 26 bytes, and grows by half in lower case.
def words(first, count):
    return " ".join(f"w{first + i:06}" + "Ⱥ" * 9 + "x" for i in range(count))


# These all differ, but are similar.
def error(number):
    return f"{words(0, 299)} n{number}"


def sign_in(command):
    client = Client()
    client.send(command)
    return client


# A restart lets this address ask 1,000 times more.
def restart(server):
    server.kill()
    server.wait()
    return start_server()


server = start_server()
codes = [Client().send(f"ASK s{i} 7 {error(i)}")[0].split()[-1] for i in range(1, 500)]
for command in ["NEXT", "LOCK"]:
    sign_in(f"TEACH {TOKEN}").send(command)
for code in codes[1:]:
    sign_in(f"RESUME {code}").send("ACCEPT")

eric, passer = sign_in(f"TEACH {TOKEN}-too"), Client()
for i in range(1, 501):
    passer.send(f"ASK passer 7 {error(i)}")
    eric.send("NEXT")
    eric.send(f"SOLVE {LONGEST}")

server = restart(server)
passer = Client()
for i in range(1, 1001):
    passer.send(f"ASK passer 8 {words(i * 300, 300)}")
    passer.send("LEAVE")

passer.send(f"ASK passer 7 {error(500)}")
sign_in(f"TEACH {TOKEN}-too").send("NEXT")

students = [sign_in(f"RESUME {code}") for code in codes]
grace = sign_in(f"TEACH {TOKEN}")
grace.send("SPLIT s1")
students[1].send("DECLINE")
grace.send("CLOSE")
for i, student in enumerate(students, 1):
    if i != 2:
        student.read_through("* SPLIT" if i == 1 else "* CLOSED")
    offered = [int(student.read_through("* NOTE")[-1].split()[2]) for _ in range(3)]
    assert offered == [i, 500, 498 if i == 499 else 499], offered
    student.read_through("* INVITED")
students[0].send(f"AMEND 7 {words(300, 300)}")
students[0].read_through("* WITHDRAWN")
grace.send("STATUS")
print("slowest, in ms:", {verb: round(seconds * 1000) for verb, seconds in slowest.items()})
assert slowest["CLOSE"] < 5, "everyone else had to wait for that CLOSE"
