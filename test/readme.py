#!/usr/bin/env python3
# Types README.md's examples into the built server, and checks that it answers as they show. The
# test runner sets PROGRAM and PORT.
import os
import re
import socket
import subprocess
from pathlib import Path

PORT = int(os.environ["PORT"])
README = (Path(__file__).parent.parent / "README.md").read_text(encoding="utf-8")
TOKENS = re.search(r"export TOKENS=(\S+)", README)[1]

# Each is a person, the line that they type, and the indented lines under it.
STEPS = re.findall(r"^    (\w+)> (.+)\n((?:    (?!\w+> ).+\n)+)", README, re.MULTILINE)


class Terminal:
    def __init__(self):
        self.socket = socket.create_connection(("127.0.0.1", PORT), timeout=60)
        self.input = self.socket.makefile(encoding="utf-8")

    def type(self, line):
        self.socket.sendall(f"{line}\n".encode())

    def read(self):
        line = self.input.readline()
        assert line, "the server hung up"
        return line.rstrip("\n")

    # Returns whatever arrives ahead of the reply to a PING.
    def read_lists(self):
        self.type("PING")
        return list(iter(self.read, "OK"))

    def hang_up(self):
        self.input.close()
        self.socket.close()


def check_examples():
    terminals = {}
    for person, line, answer in STEPS:
        if line.startswith("HELLO "):
            if person in terminals:
                terminals[person].hang_up()
            terminals[person] = Terminal()
        else:
            # The examples leave out the lists that other people's changes bring. One of those may
            # come just after the first PING's reply.
            terminals[person].read_lists()
            terminals[person].read_lists()

        terminal = terminals[person]
        terminal.type(line)
        received = [terminal.read()] + terminal.read_lists()
        assert received == [shown.strip() for shown in answer.splitlines()], (line, received)


assert len(STEPS) == len(re.findall(r"^    \w+> ", README, re.MULTILINE)) > 0
command = [os.environ["PROGRAM"], "--listen", f"127.0.0.1:{PORT}"]
server = subprocess.Popen(command, env={**os.environ, "TOKENS": TOKENS}, stdout=subprocess.PIPE)
try:
    assert server.stdout.readline().startswith(b"listening on"), "the server didn't start"
    check_examples()
finally:
    server.kill()
