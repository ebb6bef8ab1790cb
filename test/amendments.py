#!/usr/bin/env python3
# Runs the built relay with a full line, each with an error of 300 words. One AMEND by a room's first
# student sends all of its 498 guests on to another room. They sit down there and each amend to an
# exercise of their own, and are still in their places when it closes after a restart.
from relay import TOKEN, Client, slowest, start_server

WORDS = " ".join(f"same_{i}_".ljust(26, "x") for i in range(299))


def sign_in(command):
    client = Client()
    client.send(command)
    return client


def ask(name):
    return Client().send(f"ASK {name} 7 {WORDS} {name}")[0].split()[-1]


server = start_server()
grace, eric = sign_in(f"TEACH {TOKEN}"), sign_in(f"TEACH {TOKEN}-too")
ask("amina")
grace.send("NEXT")
bosco = sign_in(f"RESUME {ask('bosco')}")
bosco.send("DECLINE")
eric.send("NEXT")

names = [f"s{i}" for i in range(498)]
codes = [ask(name) for name in names]
assert bosco.send(f"AMEND 8 {WORDS} bosco") == ["OK you're in room 2 with eric\n"]
for name in names:
    assert eric.read_through("* LEFT")[-1] == f"* LEFT {name}\n"
    assert grace.read_through("* GUEST s")[-1] == f"* GUEST {name} is invited\n"
del grace, eric, bosco

for i, code in enumerate(codes):
    student = sign_in(f"RESUME {code}")
    student.send("ACCEPT")
    student.send(f"AMEND {i}\n{WORDS} amended{i}\n.")

server.kill()
server.wait()
server = start_server()
grace = sign_in(f"TEACH {TOKEN}")
grace.send("CLOSE")
listed = [line.split(":")[0] for line in grace.send("LINE")[:-1]]
assert listed[:2] == ["- amina, exercise 7", "- bosco, exercise 8, in room 2 with eric"]
assert listed[2:] == [f"- {name}, exercise {i}" for i, name in enumerate(names)]
print("slowest, in ms:", {verb: round(seconds * 1000) for verb, seconds in slowest.items()})
