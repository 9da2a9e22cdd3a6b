#!/usr/bin/env python3
"""Checks how the built server ends when it can't start."""
import os
import subprocess

from harness import PORT, server


def check_failure(options, code, reason):
    ended = subprocess.run([os.environ["PROGRAM"], *options], capture_output=True, timeout=30)
    assert (ended.returncode, ended.stdout) == (code, b""), ended
    assert reason in ended.stderr, ended


check_failure([], 2, b"--listen")
check_failure(["--listen", "nonsense"], 2, b"--listen")
with server():
    check_failure(["--listen", f"127.0.0.1:{PORT}"], 1, b"in use")
