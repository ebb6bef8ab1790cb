#!/usr/bin/env python3
# Runs the built relay until 1,001 students have been solved or dropped, and more has been said in
# another room than the relay keeps. The last 1,000 codes still have to say how each wait ended.
from relay import Client, ask, restart, resume_and_accept, start_server, teach

server = start_server()
grace = teach("grace")

# The first to ask is the last to go, so it's the second whose code runs out.
first, endings = ask("first", 7, "oops"), []
for i in range(1000):
    if i == 500:
        server = restart(server)
        grace = teach("grace")
    endings.append((ask("passer", 7, "oops"), "DROPPED grace took you out of the line"))
    grace.send("DROP passer")
grace.send("NEXT")
grace.send("SOLVE use cost")
endings.append((first, "SOLVED by grace: use cost"))

codes = [ask(f"s{i}", 7, "oops") for i in range(171)]
grace.send("NEXT")
for code in codes[1:]:
    speaker = resume_and_accept(code)
    for _ in range(60):
        speaker.send("SAY something")
    speaker.send("LEAVE")
server = restart(server)
teach("grace")  # Her room is still open, and she can still get back to it.

for code, notice in endings[1:]:
    reply = Client().send(f"RESUME {code}")
    assert reply == [f"- earlier: {notice}\n", "OK you're no longer in line\n"], reply

oldest = Client()
oldest.write(f"RESUME {endings[0][0]}")
assert oldest.read_through("OK", "ERR")[-1].startswith("ERR code")
