#!/usr/bin/env python3
"""Runs the built server with many clients, a slow one and too many, on real sockets."""
from concurrent.futures import ThreadPoolExecutor

from harness import Client, run_each, server

FEW_FILES = 100  # A server that may open only this many is soon full.


def many_pens():
    count, points = 100, 100
    clients = [Client() for _ in range(count)]

    def draw(client):
        client.run("down 000000 1 0 0")
        for i in range(points):
            client.run(f"draw {i} {i}")
        client.run("up")
        client.read_until(count * (points + 2))

    with ThreadPoolExecutor(count) as pool:
        list(pool.map(draw, clients))
    assert len({client.digest.digest() for client in clients}) == 1


def slow_reader():
    """A client that never catches up with a busy board still has its commands carried out."""
    ann, bob = Client(), Client()
    for i in range(2_000):
        ann.run(f"box 000000 1 {i} 0 {i + 10} 10")
    ann.run(f"select {ann.revision} 0 0 5000 10")

    def move_while_bob_reads_half():
        ann.run("move 1 0")
        for _ in range(1_000):
            bob.read()

    for _ in range(300):
        move_while_bob_reads_half()
    bob.socket.sendall(b"box 000000 1 0 0 10 10\n")
    for _ in range(1_000):
        move_while_bob_reads_half()
        if len(ann.objects) == 2_001:
            return
    raise AssertionError("the slow client's box never appeared")


def full_server():
    """The newcomer is turned away, and those who only watch keep their places."""
    watchers = []
    try:
        for _ in range(FEW_FILES):
            watchers.append(Client())
        raise AssertionError("nobody was turned away")
    except ConnectionRefusedError as refusal:
        assert str(refusal) == "error server_full"

    ann = watchers.pop()
    ann.run("box 000000 1 0 0 10 10")
    for watcher in watchers:
        assert watcher.read() is None and len(watcher.objects) == 1

    # Once Ann's stroke has been finished for her, her place is free.
    ann.run("down 000000 1 0 0")
    ann.close()
    watchers[0].read_until(3)
    assert len(Client().objects) == 2


run_each(many_pens, slow_reader)
with server(max_files=FEW_FILES):
    full_server()
