#!/usr/bin/env python3
"""Reviews 1,000 failures among 2,000 snapshots with the built program, which clears their output."""
import fcntl
import os
import pty
import select
import struct
import subprocess
import termios
from pathlib import Path

names = [f"{i}.snap" for i in range(2000)]
snapshots = {name: "color" for name in names}
outputs = {name: "colour" for name in names[::2]}
for folder, files in [("e", snapshots), ("a", outputs)]:
    Path(folder).mkdir()
    for name, text in files.items():
        Path(folder, name).write_text(text)

keyboard, terminal = pty.openpty()
fcntl.ioctl(terminal, termios.TIOCSWINSZ, struct.pack("4H", 24, 100, 0, 0))
with open("list.txt", "w") as listing:
    program = subprocess.Popen(
        [os.environ["PROGRAM"], "--failures-only", "e", "a"],
        stdin=terminal,
        stdout=listing,
        stderr=terminal,
        start_new_session=True,
        preexec_fn=lambda: fcntl.ioctl(0, termios.TIOCSCTTY, 0),
    )


def press(keys, expected_text):
    os.write(keyboard, keys.encode())
    shown = b""
    while expected_text.encode() not in shown:
        assert select.select([keyboard], [], [], 120)[0], (expected_text, shown)
        shown += os.read(keyboard, 65536)


def files_in(folder):
    return {path.name: path.read_text() for path in Path(folder).iterdir()}


newer = {"10.snap": "newer", "8.snap": "newer"}
try:
    press("", "Group 1 of 1")
    press("aw", "Wrote")
    for name, text in newer.items():
        Path("a", name).write_text(text)
    press("q", "1,000 files unchanged, 1,000 updated, 2 differences to investigate")
    assert program.wait(60) == 1
finally:
    program.kill()

assert files_in("e") == {**snapshots, **outputs}
assert files_in("a") == newer
assert Path("list.txt").read_text().splitlines() == [
    f"a/{name}: not removed: altered since it was shown" for name in newer
]
