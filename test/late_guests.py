#!/usr/bin/env python3
# Runs the built relay with a full line of late guests, each with an error of 300 words. They're all
# invited by one UNLOCK, and then to another room by one CLOSE. The last to accept still catches up on
# the instructor's longest lines, after a restart and more talk than the relay keeps.
from relay import TOKEN, Client, slowest, start_server

LONGEST = "\udcff" * 8000  # These bytes aren't UTF-8, so each is saved as three.
WORDS = " ".join(f"same_{i}_".ljust(26, "x") for i in range(299))


def sign_in(command):
    client = Client()
    client.send(command)
    return client


def ask(name):
    return Client().send(f"ASK {name} 7 {WORDS} {name}")[0].split()[-1]


def expect_guests(instructor, names):
    for name in names:
        assert instructor.read_through("* GUEST")[-1] == f"* GUEST {name} is invited\n"


server = start_server()
grace, eric = sign_in(f"TEACH {TOKEN}"), sign_in(f"TEACH {TOKEN}-too")
for instructor, first in [(grace, "amina"), (eric, "bosco")]:
    ask(first)
    instructor.send("NEXT")
    instructor.send("LOCK")
for step in range(21):
    grace.send(f"SAY {step} {LONGEST}")

names = [f"s{i}" for i in range(498)]
codes = [ask(name) for name in names]
eric.send("UNLOCK")
expect_guests(eric, names)
grace.send("UNLOCK")
eric.send("CLOSE")
expect_guests(grace, ["bosco"] + names)
del grace, eric, instructor

for code in codes[:170]:
    speaker = sign_in(f"RESUME {code}")
    speaker.send("ACCEPT")
    for _ in range(60):
        speaker.send("SAY something")
    speaker.send("LEAVE")

server.kill()
server.wait()
server = start_server()
saved = "\ufffd" * 8000
earlier = [f"- earlier: SAID instructor grace: {step} {saved}\n" for step in range(1, 21)]
reply = sign_in(f"RESUME {codes[-1]}").send("ACCEPT")
assert reply == earlier + ["OK you're in room 1 with grace, amina\n"]
print("slowest, in ms:", {verb: round(seconds * 1000) for verb, seconds in slowest.items()})
