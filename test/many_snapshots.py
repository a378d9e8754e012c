#!/usr/bin/env python3
"""Reviews 1,000 snapshots and one of 200,000 lines with the built program, on a pseudo-terminal."""
import fcntl
import os
import pty
import select
import struct
import subprocess
import termios
from pathlib import Path

snapshots = {f"{i % 10}/{i}.snap": f'id: {i}\n<p color="c{i}">total 5</p>\n' * 20 for i in range(1000)}
snapshots["large.snap"] = "".join(f"row {i} has a color\n" for i in range(200_000))
renamed = {name: text.replace("color", "colour") for name, text in snapshots.items()}
actual = {**renamed, "7/7.snap": renamed["7/7.snap"].replace("total 5", "total 6", 1)}
for folder, files in [("expected", snapshots), ("actual", actual)]:
    for name, text in files.items():
        Path(folder, name).parent.mkdir(parents=True, exist_ok=True)
        Path(folder, name).write_text(text)

keyboard, terminal = pty.openpty()
fcntl.ioctl(terminal, termios.TIOCSWINSZ, struct.pack("4H", 24, 100, 0, 0))
with open("list.txt", "w") as listing:
    program = subprocess.Popen(
        [os.environ["PROGRAM"], "expected", "actual"],
        stdin=terminal,
        stdout=listing,
        stderr=terminal,
        start_new_session=True,
        preexec_fn=lambda: fcntl.ioctl(0, termios.TIOCSCTTY, 0),
    )


def press(keys, expected_text):
    os.write(keyboard, keys.encode())
    shown = b""
    while expected_text.encode() not in shown:
        assert select.select([keyboard], [], [], 120)[0], (expected_text, shown)
        shown += os.read(keyboard, 65536)


try:
    press("", "Group 1 of 2")
    Path("expected/3/3.snap").write_text("edited meanwhile\n")
    press("arw", "altered since it was shown")
    press("qd", "to investigate")
    assert program.wait(60) == 1
finally:
    program.kill()

written = {
    str(path.relative_to("expected")): path.read_text()
    for path in Path("expected").rglob("*")
    if path.is_file()
}
assert written == {**renamed, "3/3.snap": "edited meanwhile\n"}
assert Path("list.txt").read_text(encoding="utf-8").splitlines() == [
    f"expected/3/3.snap:{line}: accepted but not written (altered since it was shown): “color” → “colour”"
    for line in range(2, 41, 2)
] + ["expected/7/7.snap:2: rejected: “5” → “6”"]
