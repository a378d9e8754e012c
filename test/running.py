"""Runs the built program on a pseudo-terminal, for the scripts beside this one."""
import fcntl
import os
import pty
import select
import struct
import subprocess
import termios
import time
from pathlib import Path


def fill(folder, names, text):
    Path(folder).mkdir(parents=True, exist_ok=True)
    for name in names:
        Path(folder, name).write_text(text)


class Review:
    """A shell command on a terminal of its own. It's open once it shows the text `opening`.

    Its standard output goes to that terminal too, unless `output` is another file descriptor.
    """

    def __init__(self, command='exec "$PROGRAM" e a > list.txt', opening="Group 1 of", output=None):
        self.opening = opening
        self.keyboard, self.terminal = pty.openpty()
        fcntl.ioctl(self.terminal, termios.TIOCSWINSZ, struct.pack("4H", 24, 100, 0, 0))
        self.first_mode = termios.tcgetattr(self.terminal)
        self.shown = b""
        self.process = subprocess.Popen(
            ["bash", "-o", "pipefail", "-c", command],
            stdin=self.terminal,
            stdout=self.terminal if output is None else output,
            stderr=self.terminal,
            start_new_session=True,
            preexec_fn=lambda: fcntl.ioctl(0, termios.TIOCSCTTY, 0),
        )

    def __enter__(self):
        self.press("", self.opening)
        return self

    def __exit__(self, *_):
        self.process.kill()

    def press(self, keys, expected_text=""):
        """Returns how many seconds it took for the text to be drawn."""
        start, wanted = time.monotonic(), expected_text.encode()
        unseen = len(self.shown)
        os.write(self.keyboard, keys.encode())
        while self.shown.find(wanted, unseen) < 0:
            assert select.select([self.keyboard], [], [], 30)[0], (expected_text, self.shown[-500:])
            self.shown += os.read(self.keyboard, 65536)
        return time.monotonic() - start

    def exit_code(self):
        return self.process.wait(60)


def listed():
    return Path("list.txt").read_text(encoding="utf-8").splitlines()
