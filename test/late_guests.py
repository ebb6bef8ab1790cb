#!/usr/bin/env python3
# Runs the built relay with a full line of late guests, each with an error of 300 words. They're all
# invited by one UNLOCK, and then to another room by one CLOSE. The last to accept still catches up on
# the instructor's longest lines, after a restart and more talk than the relay keeps.
from relay import (
    LONGEST, ask, report_timings, restart, resume, resume_and_accept, start_server, teach, words,
)

WORDS = words("same", 299)


def expect_guests(instructor, names):
    for name in names:
        assert instructor.read_through("* GUEST")[-1] == f"* GUEST {name} is invited\n"


server = start_server()
grace, eric = teach("grace"), teach("eric")
for instructor, first in [(grace, "amina"), (eric, "bosco")]:
    ask(first, 7, f"{WORDS} {first}")
    instructor.send("NEXT")
    instructor.send("LOCK")
for step in range(21):
    grace.send(f"SAY {step} {LONGEST}")

names = [f"s{i}" for i in range(498)]
codes = [ask(name, 7, f"{WORDS} {name}") for name in names]
eric.send("UNLOCK")
expect_guests(eric, names)
grace.send("UNLOCK")
eric.send("CLOSE")
expect_guests(grace, ["bosco"] + names)
del grace, eric, instructor

for code in codes[:170]:
    speaker = resume_and_accept(code)
    for _ in range(60):
        speaker.send("SAY something")
    speaker.send("LEAVE")

server = restart(server)
saved = "\ufffd" * 8000
earlier = [f"- earlier: SAID instructor grace: {step} {saved}\n" for step in range(1, 21)]
reply = resume(codes[-1]).send("ACCEPT")
assert reply == earlier + ["OK you're in room 1 with grace, amina\n"]
report_timings()
