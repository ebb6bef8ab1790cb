# What the scripts share: starting the built relay, and talking to it. The test runner sets PROGRAM
# and PORT.
import atexit
import os
import socket
import subprocess
import time

PORT = int(os.environ["PORT"])
TOKEN = "a-token-for-this-test-only"
slowest = {}


def start_server():
    server = subprocess.Popen(
        [os.environ["PROGRAM"], "--listen", f"127.0.0.1:{PORT}"],
        env={**os.environ, "INSTRUCTORS": f"grace:{TOKEN},eric:{TOKEN}-too"},
        stdout=subprocess.PIPE,
    )
    atexit.register(server.kill)
    assert server.stdout.readline().startswith(b"listening"), "the relay didn't start"
    return server


class Client:
    def __init__(self):
        with socket.create_connection(("127.0.0.1", PORT), timeout=60) as connection:
            self.file = connection.makefile("rw", encoding="utf-8", errors="surrogateescape")

    def read_through(self, *starts):
        lines = []
        while not lines or not lines[-1].startswith(starts):
            lines.append(self.file.readline())
            assert lines[-1], "the relay hung up"
        return lines

    def write(self, line):
        self.file.write(line + "\n")
        self.file.flush()

    # Returns the lines of the reply, which has to be OK.
    def send(self, command):
        began = time.monotonic()
        self.write(command)
        lines = self.read_through("OK", "ERR", "BYE")
        assert lines[-1].startswith("OK"), f"{command[:40]} gave {lines[-1]}"
        verb = command.split()[0]
        slowest[verb] = max(slowest.get(verb, 0), time.monotonic() - began)
        return [line for line in lines if not line.startswith("* ")]
