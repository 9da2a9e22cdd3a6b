#!/usr/bin/env python3
"""Runs the built server with a full board, and with the largest erases and steps."""
import time
from concurrent.futures import ThreadPoolExecutor

from harness import Client, run_each, zigzag


def full_board():
    ann = Client()
    for _ in range(100):
        ann.draw((-499999.999 if i % 2 else 499999.999, i - 500000.125) for i in range(10_000))
    ann.run("down 000000 1 0 0", "error board_full")
    for i in range(9_950):
        ann.run(f"box 000000 1 {i * 20} 0 {i * 20 + 10} 10")
    for i in range(9_950):
        ann.run(f"arrow {ann.revision} 000000 1 5 5 {i * 20 + 25} 5")
    ann.run("box 000000 1 0 0 10 10", "error board_full")

    with ThreadPoolExecutor(8) as pool:
        latecomers = list(pool.map(lambda _: Client(), range(8)))
    assert all(len(client.objects) == 20_000 for client in latecomers)
    assert len({client.digest.digest() for client in latecomers}) == 1
    stalled = Client(stalls=True)

    ann.timed(f"pick {ann.revision} 0 -495000")
    ann.timed(f"pick {ann.revision} 5 5")
    ann.timed("move 0 50")
    everything = "-1000000 -1000000 1000000 1000000"
    assert len(ann.timed(f"select {ann.revision} {everything}").split()) == 20_001
    for command in ["resize -7 -7 7 7", "resize 7 7 -7 -7", "group", "ungroup", "front", "back"]:
        ann.timed(command)

    # The latecomers have stopped reading. That holds up nobody.
    for _ in range(15):
        ann.run("move 1 0")
        ann.run("move -1 0")
    fresh = Client()
    assert len(fresh.objects) == 20_000

    # Whether and when this one falls behind the history depends on how much the kernel buffers.
    latecomers[0].read_until(ann.revision)
    assert latecomers[0].objects == fresh.objects

    # The server is still sending this one its first board, which is far larger than its buffers.
    # So it has missed every change, and gets the board exactly once more.
    stalled.read_until(ann.revision)
    assert stalled.boards == 2
    assert stalled.digest.digest() == fresh.digest.digest()

    # Each leg of the first path crosses every segment, and the second just misses them all.
    comb = " ".join(f"{i * 15000 - 480000} {1000000 if i % 2 else -1000000}" for i in range(64))
    ann.timed(f"erase {ann.revision} 1 {comb}", "error board_full")
    # That had cut a stroke by the time it was refused.
    assert Client().digest.digest() == fresh.digest.digest()
    corner = ["-600000 -600000", "600000 -600000", "600000 0", "600000 -600000"]
    revision = ann.revision
    ann.timed(f"erase {ann.revision} 1 {' '.join(corner * 16)}")
    assert ann.revision == revision
    rows = " ".join(f"{-600000 if i % 2 else 600000} {i * 200 - 501000}" for i in range(64))
    ann.undo_and_redo("move 1 0", "move 0 1", "resize 0 0 -7 -7", "group", "front", steps=4)
    ann.undo_and_redo("delete")
    fresh.run("box 000000 1 0 0 10 10")
    ann.timed("undo", "error board_full")
    fresh.run("undo")
    ann.run("undo")

    ann.undo_and_redo(f"erase {ann.revision} 1000 {rows}")
    ann.timed("delete")
    assert Client().objects == {}


def full_outer_box():
    """A full board of small boxes, each with an arrow to the right side of the box around them."""
    ann, count = Client(), 9_999
    ann.run("box 000000 1 -1000000 -1000000 1000000 1000000")
    for i in range(count):
        ann.run(f"box 000000 1 -900000 {i * 20} -899990 {i * 20 + 10}")
    for i in range(count):
        ann.run(f"arrow {ann.revision} 000000 1 -899990 {i * 20 + 2} 1000000 {i * 20 + 2}")

    def check_arrows(right, outer):
        arrows = [words[6:] for words in ann.objects.values() if words[0] == b"arrow"]
        assert [b" ".join(ends).decode() for ends in arrows] == [
            f"-899990 {i * 20 + 2} {i + 2} {right} {i * 20 + 2} {outer}" for i in range(count)
        ]

    check_arrows(1000000, 1)
    ann.timed(f"select {ann.revision} -1000000 -1000000 1000000 1000000")
    ann.timed("resize 0 0 -1999999 0", "error too_small")
    ann.timed(f"pick {ann.revision} 0 -500000")
    ann.undo_and_redo("resize 0 0 -5 0")
    check_arrows(999995, 1)
    ann.undo_and_redo("delete")
    check_arrows(999995, "-")
    ann.run("undo")

    # Ann deletes and returns the outer box, and Bob all the arrows, each in the same order.
    bob = Client()
    bob.run(f"select {bob.revision} -899990 -1 1000000 1000000")
    for order in [ann, bob], [bob, ann]:
        for command in ["delete", "undo"]:
            for client in order:
                client.timed(command)
        ann.read_until(bob.revision)
        check_arrows(999995, 1)


def shredded_stroke():
    ann = Client()
    ann.draw(zigzag(10_000))
    whole = ann.revision
    ann.undo_and_redo(f"erase {whole} 1 500 -10 500 10010")
    assert len(Client().objects) == 10_000
    ann.undo_and_redo(f"erase {ann.revision} 1 250 -10 250 10010")
    ann.timed(f"erase {whole} 300 500 -10 500 10010")
    ann.timed(f"pick {whole} 0 0")
    ann.timed("move 5 5")


def shreds_selected():
    """Ann cuts two strokes into 20,000 pieces, and Bob selects them before or after she undoes."""
    ann, bob = Client(), Client()
    for _ in range(2):
        ann.draw(zigzag(10_000))
    ann.run(f"erase {ann.revision} 1 500 -10 501 10010")
    shredded = ann.revision
    ann.timed(f"erase {shredded} 1 500 -10 501 10010")
    assert ann.revision == shredded

    bob.read_until(shredded)
    select = (bob, f"select {shredded} 0 0 1000 10000")
    for order in [select, (ann, "undo")], [(ann, "undo"), select]:
        for client, command in order:
            client.timed(command)
        assert len(ann.objects) == 2
        bob.timed("delete")
        assert bob.objects == {}
        bob.run("undo")
        ann.run("redo")


def shreds_undone():
    """Ann cuts a stroke into 10,000 pieces, and takes that back around Bob's work."""
    ann, bob = Client(), Client()
    bob.draw(zigzag(10_000))
    ann.read_until(bob.revision)
    ann.run(f"erase {ann.revision} 1 500 -10 500 10010")
    shredded = ann.revision
    ann.timed("undo")

    # Bob erases what he saw as pieces, and then makes Ann's redo cut the stroke afresh.
    bob.read_until(ann.revision)
    bob.timed(f"erase {shredded} 1 250 -10 250 10010")
    assert len(bob.objects) == 10_000
    for command in ["undo", f"pick {ann.revision} 0 0", "move 0 -5"]:
        bob.run(command)
    ann.timed("redo")
    assert len(ann.objects) == 10_000

    # Once one piece has changed, each gap returns as a piece of its own.
    bob.read_until(ann.revision)
    bob.run(f"pick {bob.revision} 0 -5")
    bob.run("front")
    for client in [ann, bob, bob]:
        client.timed("undo")
        assert len(client.objects) == 19_999
    ann.timed("redo")
    assert len(ann.objects) == 10_000
    bob.timed("undo")
    assert bob.objects == {}


def steps_take_bounded_memory():
    """Each delete holds 24 MB of ink, so only two of them fit."""
    ann, bob = Client(), Client()
    for _ in range(3):
        for _ in range(100):
            bob.draw((i % 2, int(i == 0)) for i in range(10_000))
        ann.read_until(bob.revision)
        ann.run(f"select {ann.revision} 0 0 1 1")
        ann.run("delete")

    for cuts_it in [False, True]:
        ann.timed("undo")
        bob.read_until(ann.revision)
        if cuts_it:
            # The largest step, since it holds all the ink both whole and cut.
            bob.undo_and_redo(*(f"erase {bob.revision} {radius} 0 1" for radius in [0.1, 0.2]))
            bob.run("undo")
        assert len(bob.run(f"select {bob.revision} 0 0 1 1").split()) == 101
        bob.run("delete")
    ann.run("undo", "error nothing_to_undo")


def late_eraser():
    """Bob scrubs where Ann has just cut a stroke into 10,000 pieces, which he hasn't seen yet."""
    ann, bob = Client(), Client()
    ann.draw(zigzag(10_000))
    whole = ann.revision
    bob.read_until(whole)
    ann.run(f"erase {whole} 400 500 -10 500 10010")
    scrub = " ".join(f"{200 + i * 9} {-10 if i % 2 else 10010}" for i in range(64))
    bob.timed(f"erase {whole} 0.01 {scrub}")
    assert bob.revision == ann.revision and bob.objects == ann.objects


def grazing_eraser():
    """The path touches each of 300,000 segments in 32 places, and takes no length from any."""
    ann = Client()
    for _ in range(30):
        ann.draw(zigzag(10_000, y=lambda _: 0))
    revision = ann.revision
    comb = " ".join(f"{10 + i * 15} {1.005 if i % 2 else 50}" for i in range(64))
    ann.timed(f"erase {revision} 1 {comb}")
    assert ann.revision == revision


def no_eraser_is_slow_for_being_late():
    """Whatever has become of the ink that it covers, it costs little more than one that's on time.

    The measure is an eraser whose every leg has to be tried against all of a full board.
    """
    ann = Client()

    def zigzags(count, size):
        for _ in range(count):
            ann.draw(zigzag(size - 1, y=lambda i: i * 9_000 // size) + [(5000, 9000)])
        return ann.revision

    def seconds_for(command):
        start = time.monotonic()
        ann.timed(command)
        return time.monotonic() - start

    def clear():
        ann.run(f"select {ann.revision} 0 0 5000 9000")
        ann.ask("delete")

    def cut(radius=400):
        ann.run(f"erase {ann.revision} {radius} 500 -10 500 9010")

    # Each leg's bounds hold all the ink, and it passes below.
    misses = " -10 9500 900000 -10" * 32
    measure = seconds_for(f"erase {zigzags(100, 10_000)} 0.01{misses}")
    clear()

    for count, size, meanwhile in [
        (1, 10_000, cut),
        (10, 1_000, cut),
        (3_000, 4, cut),
        (100, 10_000, lambda: cut(radius=1000)),
        (100, 10_000, clear),
    ]:
        seen = zigzags(count, size)
        meanwhile()
        revision = ann.revision
        for spacing in [0, 9, -9]:
            path = " ".join(f"{500 + (i - 32) * spacing} {9010 * (i % 2)}" for i in range(64))
            assert seconds_for(f"erase {seen} 0.01 {path}") < 2 * measure, (count, size, spacing)
            assert ann.revision == revision  # All that it covered had already gone.
        clear()


run_each(
    full_board,
    full_outer_box,
    shredded_stroke,
    shreds_selected,
    shreds_undone,
    steps_take_bounded_memory,
    late_eraser,
    grazing_eraser,
    no_eraser_is_slow_for_being_late,
)
