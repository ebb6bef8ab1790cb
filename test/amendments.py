#!/usr/bin/env python3
# Runs the built relay with a full line, each with an error of 300 words. A room's 498 guests each
# amend their way to another room. They sit down there, where they can only reword their errors, and
# are still in their places when it closes after a restart.
from relay import TOKEN, Client, slowest, start_server

WORDS = " ".join(f"same_{i}_".ljust(26, "x") for i in range(299))


def sign_in(command):
    client = Client()
    client.send(command)
    return client


def ask(name, exercise):
    return Client().send(f"ASK {name} {exercise} {WORDS} {name}")[0].split()[-1]


# A restart lets this address ask 1,000 times more.
def restart(server):
    server.kill()
    server.wait()
    return start_server()


server = start_server()
grace, eric = sign_in(f"TEACH {TOKEN}"), sign_in(f"TEACH {TOKEN}-too")
ask("amina", 8)
grace.send("NEXT")
ask("bosco", 7)
eric.send("NEXT")

names = [f"s{i}" for i in range(498)]
codes = [ask(name, 7) for name in names]
for name, code in zip(names, codes):
    sign_in(f"RESUME {code}").send(f"AMEND 8 {WORDS} amended_{name}")
    assert eric.read_through("* LEFT")[-1] == f"* LEFT {name}\n"
    assert grace.read_through("* GUEST")[-1] == f"* GUEST {name} is invited\n"
del grace, eric

server = restart(server)
for name, code in zip(names, codes):
    student = sign_in(f"RESUME {code}")
    student.send("ACCEPT")
    student.send(f"AMEND 8\namended_{name} {WORDS}\n.")
    student.write(f"AMEND 8 {WORDS} {name}")
    assert student.read_through("OK", "ERR")[-1].startswith("ERR seated")

server = restart(server)
grace = sign_in(f"TEACH {TOKEN}")
grace.send("CLOSE")
listed = [line.split(" same_")[0] for line in grace.send("LINE")[:-1]]
assert listed[:2] == ["- amina, exercise 8:", "- bosco, exercise 7, in room 2 with eric:"]
assert listed[2:] == [f"- {name}, exercise 8: amended_{name}" for name in names]
print("slowest, in ms:", {verb: round(seconds * 1000) for verb, seconds in slowest.items()})
