"""Starts the built server, and talks to it, for the scripts in this folder.

The program's path is in PROGRAM, and a free port is in PORT.
"""
import contextlib
import hashlib
import os
import resource
import socket
import subprocess
import time

PORT = int(os.environ["PORT"])


@contextlib.contextmanager
def server(max_files=None):
    def limit_files():
        if max_files:
            resource.setrlimit(resource.RLIMIT_NOFILE, (max_files, max_files))

    command = [os.environ["PROGRAM"], "--listen", f"127.0.0.1:{PORT}"]
    process = subprocess.Popen(command, stdout=subprocess.PIPE, preexec_fn=limit_files)
    try:
        assert process.stdout.readline().startswith(b"listening")
        yield
        process.terminate()
        assert process.wait(10) == 0
    finally:
        process.kill()


def run_each(*scenarios):
    """Gives each scenario a fresh server."""
    for scenario in scenarios:
        with server():
            began = time.monotonic()
            scenario()
            print(f"{time.monotonic() - began:6.3f} s  all of {scenario.__name__}")


def zigzag(size, y=lambda i: i):
    """The points of a stroke that goes back and forth between x = 0 and x = 1000."""
    return [(1000 * (i % 2), y(i)) for i in range(size)]


class Client:
    """Keeps a copy of the board, and a digest of the lines since the last `board` line."""

    def __init__(self, stalls=False):
        """One that stalls has a small receive buffer, and stops at the first line of the board."""
        self.socket = socket.socket()
        self.socket.settimeout(60)
        if stalls:
            self.socket.setsockopt(socket.SOL_SOCKET, socket.SO_RCVBUF, 128 << 10)
        self.socket.connect(("127.0.0.1", PORT))
        self.lines = self.socket.makefile("rb")
        self.revision = -1
        self.boards = 0
        if refusal := self.read():
            self.close()
            raise ConnectionRefusedError(refusal)
        if not stalls:
            self.read_until(0)

    def close(self):
        self.lines.close()
        self.socket.close()

    def read(self):
        line = self.lines.readline()
        assert line, "the server closed the connection"
        if line.startswith((b"ok", b"error")):
            return line.decode().strip()
        if line == b"board\n":
            self.boards += 1
            self.objects = {}
            self.digest = hashlib.sha256()
        else:
            self.apply(line.rstrip().split(b" ", 11))
        self.digest.update(line)

    def apply(self, words):
        """Leaves out `ink` and `done`, so it's exact only for strokes that arrived finished."""
        kind, number = words[0], int(words[1])
        if kind == b"revision":
            self.revision = number
        elif kind in (b"box", b"arrow", b"stroke"):
            self.objects[number] = words
        elif kind == b"remove":
            del self.objects[number]
        elif kind == b"layer":
            self.objects[number][2] = words[2]
        elif kind == b"group":
            self.objects[number][3] = words[2]
        elif kind == b"frame":
            target = self.objects[number]
            start = 7 if target[0] == b"stroke" else 6
            target[start : start + 4] = words[2:]

    def read_until(self, revision):
        while self.revision < revision:
            self.read()

    def ask(self, command):
        self.socket.sendall(command.encode() + b"\n")
        while (reply := self.read()) is None:
            pass
        return reply

    def run(self, command, expected="ok"):
        reply = self.ask(command)
        assert reply.startswith(expected), (command[:60], reply[:60])
        return reply

    def timed(self, command, expected="ok"):
        start = time.monotonic()
        reply = self.run(command, expected)
        print(f"{time.monotonic() - start:6.3f} s  {command[:50]}")
        return reply

    def undo_and_redo(self, *commands, steps=1):
        """Checks that undoing and redoing these steps gives a latecomer exactly the old boards."""
        before = latecomers_board()
        for command in commands:
            self.timed(command)
        after = latecomers_board()
        assert after != before
        for _ in range(steps):
            self.timed("undo")
        assert latecomers_board() == before
        for _ in range(steps):
            self.timed("redo")
        assert latecomers_board() == after

    def draw(self, points):
        words = [f"{x} {y}" for x, y in points]
        self.run(f"down 000000 0.01 {words[0]}")
        for start in range(1, len(words), 600):
            self.run("draw " + " ".join(words[start : start + 600]))
        self.run("up")


def latecomers_board():
    with contextlib.closing(Client()) as latecomer:
        return latecomer.objects
