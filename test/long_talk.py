#!/usr/bin/env python3
# Runs the built relay with a room in which 144 MB is said, which is more than one connection may
# hold. Those who missed it all still have to be able to go on.
from relay import LONGEST, TOKENS, Client, ask, resume_and_accept, start_server, teach

SPEAKERS, LINES = 100, 60

server = start_server()
codes = [ask(f"s{i}", 7, "oops") for i in range(SPEAKERS + 2)]
teach("grace").send("NEXT")

# Grace and the first student are cut off, and the second hears nothing until her paste has ended.
pasting = resume_and_accept(codes[1])
pasting.write("ASK other 8")
pasting.read_through("- paste")

for i, code in enumerate(codes[2:]):
    speaker = resume_and_accept(code)
    for line in range(LINES):
        speaker.send(f"SAY {i * LINES + line} {LONGEST}")
    speaker.send("LEAVE")

for command in [f"TEACH {TOKENS['grace']}", f"RESUME {codes[0]}"]:
    earlier = [line for line in Client().send(command) if line.startswith("- earlier: ")]
    assert len(earlier) == 20 and earlier[-1] == f"- earlier: LEFT s{SPEAKERS + 1}\n"

pasting.write("oops\n.")
heard = pasting.read_through(f"* LEFT s{SPEAKERS + 1}")
said = [int(line.split()[3]) for line in heard if line.startswith("* SAID")]
assert said == list(range(SPEAKERS * LINES))
