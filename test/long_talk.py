#!/usr/bin/env python3
# Runs the built relay with a room in which 144 MB is said, which is more than one connection may
# hold. Those who missed it all still have to be able to go on.
from relay import TOKEN, Client, start_server

SPEAKERS, LINES = 100, 60
LONGEST = "\udcff" * 8000  # These bytes aren't UTF-8, so each is saved as three.

server = start_server()
codes = [Client().send(f"ASK s{i} 7 oops")[0].split()[-1] for i in range(SPEAKERS + 2)]
grace = Client()
grace.send(f"TEACH {TOKEN}")
grace.send("NEXT")
del grace


def join(code):
    student = Client()
    student.send(f"RESUME {code}")
    student.send("ACCEPT")
    return student


# Grace and the first student are cut off, and the second hears nothing until her paste has ended.
pasting = join(codes[1])
pasting.write("ASK other 8")
pasting.read_through("- paste")

for i, code in enumerate(codes[2:]):
    speaker = join(code)
    for line in range(LINES):
        speaker.send(f"SAY {i * LINES + line} {LONGEST}")
    speaker.send("LEAVE")

for command in [f"TEACH {TOKEN}", f"RESUME {codes[0]}"]:
    earlier = [line for line in Client().send(command) if line.startswith("- earlier: ")]
    assert len(earlier) == 20 and earlier[-1] == f"- earlier: LEFT s{SPEAKERS + 1}\n"

pasting.write("oops\n.")
heard = pasting.read_through(f"* LEFT s{SPEAKERS + 1}")
said = [int(line.split()[3]) for line in heard if line.startswith("* SAID")]
assert said == list(range(SPEAKERS * LINES))
