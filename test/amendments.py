#!/usr/bin/env python3
# Runs the built relay with a full line, each with an error of 300 words. A room's 498 guests each
# amend their way to another room. They sit down there, where they can only reword their errors, and
# are still in their places when it closes after a restart.
from relay import (
    ask, report_timings, restart, resume, resume_and_accept, start_server, teach, words,
)

WORDS = words("same", 299)

server = start_server()
grace, eric = teach("grace"), teach("eric")
ask("amina", 8, f"{WORDS} amina")
grace.send("NEXT")
ask("bosco", 7, f"{WORDS} bosco")
eric.send("NEXT")

names = [f"s{i}" for i in range(498)]
codes = [ask(name, 7, f"{WORDS} {name}") for name in names]
for name, code in zip(names, codes):
    resume(code).send(f"AMEND 8 {WORDS} amended_{name}")
    assert eric.read_through("* LEFT")[-1] == f"* LEFT {name}\n"
    assert grace.read_through("* GUEST")[-1] == f"* GUEST {name} is invited\n"
del grace, eric

server = restart(server)
for name, code in zip(names, codes):
    student = resume_and_accept(code)
    student.send(f"AMEND 8\namended_{name} {WORDS}\n.")
    student.write(f"AMEND 8 {WORDS} {name}")
    assert student.read_through("OK", "ERR")[-1].startswith("ERR seated")

server = restart(server)
grace = teach("grace")
grace.send("CLOSE")
listed = [line.split(" same_")[0] for line in grace.send("LINE")[:-1]]
assert listed[:2] == ["- amina, exercise 8:", "- bosco, exercise 7, in room 2 with eric:"]
assert listed[2:] == [f"- {name}, exercise 8: amended_{name}" for name in names]
report_timings()
