#!/usr/bin/env python3
"""Runs README.md's example through the built server, and checks that it goes as shown."""
import re
import socket
from pathlib import Path

from harness import PORT, server

readme = (Path(__file__).parent.parent / "README.md").read_text()
turns = re.findall(r"^    (\w+)([$>]) (.*)\n((?:    [a-z].*\n)+)", readme, re.MULTILINE)
assert turns[-1][:3] == ("Bob", ">", "undo")

with server():
    terminals = {}
    for name, prompt, typed, shown in turns:
        lines = [line.strip() for line in shown.splitlines()]
        if prompt == "$":
            terminals[name] = socket.create_connection(("127.0.0.1", PORT), 60).makefile("rw")
        else:
            print(typed, file=terminals[name], flush=True)

        # The others are sent the same change, without the reply.
        for reader, terminal in terminals.items():
            expected = lines if reader == name else lines[:-1] if prompt == ">" else []
            received = [terminal.readline().strip() for _ in expected]
            assert received == expected, (reader, typed, received)
