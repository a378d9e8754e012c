#!/usr/bin/env python3
"""Folds and decides 10,000 snapshots in 20,000 groups with the built program, each within a second."""
import fcntl
import os
import pty
import select
import struct
import subprocess
import termios
import time
from pathlib import Path

for folder in ["expected", "actual"]:
    Path(folder).mkdir()
for i in range(10_000):
    Path(f"expected/{i}.snap").write_text(f"line {i} chunk a{i:07x} total 5\n")
    Path(f"actual/{i}.snap").write_text(f"line {i + 3} chunk b{i:07x} total {6 if i == 77 else 5}\n")

keyboard, terminal = pty.openpty()
fcntl.ioctl(terminal, termios.TIOCSWINSZ, struct.pack("4H", 24, 100, 0, 0))
with open("list.txt", "w") as listing:
    program = subprocess.Popen(
        [os.environ["PROGRAM"], "expected", "actual"],
        stdin=terminal,
        stdout=listing,
        stderr=terminal,
        start_new_session=True,
        preexec_fn=lambda: fcntl.ioctl(0, termios.TIOCSCTTY, 0),
    )


def press(keys, expected_text):
    """Returns how many seconds it took for the text to be drawn."""
    start = time.monotonic()
    os.write(keyboard, keys.encode())
    shown = b""
    while expected_text.encode() not in shown:
        assert select.select([keyboard], [], [], 120)[0], (expected_text, shown)
        shown += os.read(keyboard, 65536)
    return time.monotonic() - start


try:
    press("", "Group 1 of 20,001")
    for key, text in [
        ("f", "10,000 groups"),
        ("r", "✗ rejected"),
        ("f", "Group 2 of 20,001"),
        ("u", "Row 1 of 3"),
        ("\r", "Group 1 of 10,000"),
        ("\x1b", "Row 1 of 3"),
        ("a", "✓ accepted"),
        ("r", "✗ rejected"),
    ]:
        seconds = press(key, text)
        assert seconds < 1, (key, seconds)
    press("qd", "to investigate")
    assert program.wait(60) == 1
finally:
    program.kill()

lines = Path("list.txt").read_text(encoding="utf-8").splitlines()
assert sum(": accepted but not written: " in line for line in lines) == 10_000
assert sum(": rejected: “a" in line for line in lines) == 10_000
assert [line for line in lines if "undecided" in line] == ["expected/77.snap:1: undecided: “5” → “6”"]
