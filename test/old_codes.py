#!/usr/bin/env python3
# Runs the built relay until 1,001 students have been solved or dropped, and more has been said in
# another room than the relay keeps. The last 1,000 codes still have to say how each wait ended.
from relay import TOKEN, Client, start_server


def connect():
    grace = Client()
    grace.send(f"TEACH {TOKEN}")
    return grace


def restart(server):
    server.kill()
    server.wait()
    return start_server(), connect()


def ask(name):
    return Client().send(f"ASK {name} 7 oops")[0].split()[-1]


def join(code):
    student = Client()
    student.send(f"RESUME {code}")
    student.send("ACCEPT")
    return student


server = start_server()
grace = connect()

# The first to ask is the last to go, so it's the second whose code runs out.
first, endings = ask("first"), []
for i in range(1000):
    if i == 500:
        server, grace = restart(server)  # This lets the address ask 1,000 times more.
    endings.append((ask("passer"), "DROPPED grace took you out of the line"))
    grace.send("DROP passer")
grace.send("NEXT")
grace.send("SOLVE use cost")
endings.append((first, "SOLVED by grace: use cost"))

codes = [ask(f"s{i}") for i in range(171)]
grace.send("NEXT")
for code in codes[1:]:
    speaker = join(code)
    for _ in range(60):
        speaker.send("SAY something")
    speaker.send("LEAVE")
server, grace = restart(server)

for code, notice in endings[1:]:
    reply = Client().send(f"RESUME {code}")
    assert reply == [f"- earlier: {notice}\n", "OK you're no longer in line\n"], reply

oldest = Client()
oldest.write(f"RESUME {endings[0][0]}")
assert oldest.read_through("OK", "ERR")[-1].startswith("ERR code")
