# What the scripts share: starting the built relay, talking to it, and the largest things to say.
# The test runner sets PROGRAM and PORT.
import atexit
import os
import socket
import subprocess
import time

PORT = int(os.environ["PORT"])
TOKENS = {"grace": "a-token-for-this-test-only", "eric": "a-token-for-this-test-only-too"}
LONGEST = "\udcff" * 8000  # These bytes aren't UTF-8, so each is saved as three.

slowest = {}  # The longest that each command has taken, in seconds.


# Each takes 26 bytes, so 300 of them are nearly 8 KB. No two owners share one.
def words(owner, count):
    return " ".join(f"{owner}_{i}_".ljust(26, "x") for i in range(count))


# The same, but these take the most memory, since each grows by a third in lower case. They're
# numbered from `first`.
def growing_words(first, count):
    return " ".join(f"w{first + i:06}" + "Ⱥ" * 9 + "x" for i in range(count))


def start_server():
    instructors = ",".join(f"{name}:{token}" for name, token in TOKENS.items())
    server = subprocess.Popen(
        [os.environ["PROGRAM"], "--listen", f"127.0.0.1:{PORT}"],
        env={**os.environ, "INSTRUCTORS": instructors},
        stdout=subprocess.PIPE,
    )
    atexit.register(server.kill)
    assert server.stdout.readline().startswith(b"listening"), "the relay didn't start"
    return server


# Kills the relay and starts it again. That also lets this address ask 1,000 times more.
def restart(server):
    server.kill()
    server.wait()
    return start_server()


class Client:
    def __init__(self):
        with socket.create_connection(("127.0.0.1", PORT), timeout=60) as connection:
            self.file = connection.makefile("rw", encoding="utf-8", errors="surrogateescape")

    def read_through(self, *starts):
        lines = []
        while not lines or not lines[-1].startswith(starts):
            lines.append(self.file.readline())
            assert lines[-1], "the relay hung up"
        return lines

    def write(self, line):
        self.file.write(line + "\n")
        self.file.flush()

    # Returns the lines of the reply, which has to be OK.
    def send(self, command):
        began = time.monotonic()
        self.write(command)
        lines = self.read_through("OK", "ERR", "BYE")
        assert lines[-1].startswith("OK"), f"{command[:40]} gave {lines[-1]}"
        verb = command.split()[0]
        slowest[verb] = max(slowest.get(verb, 0), time.monotonic() - began)
        return [line for line in lines if not line.startswith("* ")]


# Asks on a connection that's then closed, and returns the student's code.
def ask(name, exercise, error):
    return code_in(Client().send(f"ASK {name} {exercise} {error}"))


def code_in(reply):
    return reply[0].split()[-1]


# Each of these three returns a new connection.
def teach(instructor):
    client = Client()
    client.send(f"TEACH {TOKENS[instructor]}")
    return client


def resume(code):
    student = Client()
    student.send(f"RESUME {code}")
    return student


def resume_and_accept(code):
    student = resume(code)
    student.send("ACCEPT")
    return student


def report_timings():
    print("slowest, in ms:", {verb: round(seconds * 1000) for verb, seconds in slowest.items()})
