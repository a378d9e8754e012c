#!/usr/bin/env python3
"""Sends the built program's list to places that can't take it, which the simulated machine lacks."""
import fcntl
import os
import pty
import select
import struct
import subprocess
import termios
from pathlib import Path

command = [os.environ["PROGRAM"], "e", "a"]
complaint = b"snapreview: can't print the list"
full_disk = os.open("/dev/full", os.O_WRONLY)


def review(output, keys):
    """Reviews one passage. Returns the exit code, and whether it said that the list was lost."""
    for folder, text in [("e", "color"), ("a", "colour")]:
        Path(folder).mkdir(exist_ok=True)
        Path(folder, "x.snap").write_text(text)

    keyboard, terminal = pty.openpty()
    fcntl.ioctl(terminal, termios.TIOCSWINSZ, struct.pack("4H", 24, 100, 0, 0))
    program = subprocess.Popen(
        command,
        stdin=terminal,
        stdout=output,
        stderr=terminal,
        start_new_session=True,
        preexec_fn=lambda: fcntl.ioctl(0, termios.TIOCSCTTY, 0),
    )

    def wait_for(text):
        shown = b""
        while text not in shown:
            assert select.select([keyboard], [], [], 60)[0], (text, shown)
            shown += os.read(keyboard, 65536)
        return shown

    try:
        wait_for(b"undecided")
        os.write(keyboard, keys.encode())
        has_complained = complaint in wait_for(b"to investigate")
        return program.wait(60), has_complained
    finally:
        program.kill()


def expect(found, wanted):
    assert found == wanted, found


expect(review(full_disk, "q"), (3, True))
expect(review(full_disk, "awq"), (0, False))
