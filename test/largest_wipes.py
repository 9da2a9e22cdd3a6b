#!/usr/bin/env python3
"""Runs the largest wipes through the built server."""
from harness import Client, run_each, zigzag


def all_the_points():
    ann = Client()
    for _ in range(100):
        ann.draw([*zigzag(9_999), (5000, 9000)])
    full = ann.revision

    # Each leg's bounds hold all the ink, and it passes below. The second path ends on the ink.
    misses = " -10 10500 900000 -10" * 31
    ann.timed(f"wipe {full} 0.01{misses} -10 10500 5000 10400")
    assert ann.revision == full
    ann.undo_and_redo(f"wipe {full} 0.01{misses} 5000 10400 5000 9000")
    assert ann.objects == {}


def all_the_objects():
    """Ann cuts two strokes into 20,000 pieces, and Bob wipes them, however late he is."""
    ann, bob = Client(), Client()
    for _ in range(2):
        ann.draw(zigzag(10_000))
    whole = ann.revision
    ann.run(f"erase {whole} 1 500 -10 500 10010")
    shredded = ann.revision
    bob.read_until(shredded)
    assert len(bob.objects) == 20_000

    left_side, right_side = "0 -10 0 10010", "0 10010 1000 10010 1000 -10"
    for run in [
        [f"wipe {shredded} 1 {left_side}", f"wipe {shredded} 1 {right_side}"],
        [f"wipe {whole} 1 0 0"],
    ]:
        bob.undo_and_redo(*run)
        assert bob.objects == {}
        bob.run("undo")

    # The strokes are whole again, and Bob takes every other piece that he saw of them.
    ann.run("undo")
    assert len(ann.objects) == 2
    bob.undo_and_redo(f"wipe {shredded} 1 {left_side}")
    assert len(bob.objects) == 10_000


run_each(all_the_points, all_the_objects)
