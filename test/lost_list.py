#!/usr/bin/env python3
"""Sends the built program's list to places that can't take it, which the simulated machine lacks."""
import fcntl
import os
import pty
import resource
import select
import signal
import struct
import subprocess
import termios
from pathlib import Path

command = [os.environ["PROGRAM"], "e", "a"]
complaint = b"snapreview: can't print the list"
full_disk = os.open("/dev/full", os.O_WRONLY)


def review(output, keys="", stop=None):
    """Reviews one passage. Returns the exit code, and whether it said that the list was lost."""
    for folder, text in [("e", "color"), ("a", "colour")]:
        Path(folder).mkdir(exist_ok=True)
        Path(folder, "x.snap").write_text(text)

    keyboard, terminal = pty.openpty()
    fcntl.ioctl(terminal, termios.TIOCSWINSZ, struct.pack("4H", 24, 100, 0, 0))
    program = subprocess.Popen(
        command,
        stdin=terminal,
        stdout=output,
        stderr=terminal,
        start_new_session=True,
        preexec_fn=lambda: fcntl.ioctl(0, termios.TIOCSCTTY, 0),
    )

    def wait_for(text):
        shown = b""
        while text not in shown:
            assert select.select([keyboard], [], [], 60)[0], (text, shown)
            shown += os.read(keyboard, 65536)
        return shown

    try:
        wait_for(b"undecided")
        os.write(keyboard, keys.encode())
        if stop:
            program.send_signal(stop)
        has_complained = complaint in wait_for(b"to investigate")
        return program.wait(60), has_complained
    finally:
        program.kill()


def list_only(output, **options):
    """The same, for a run that has no screen."""
    result = subprocess.run(command, stdout=output, stderr=subprocess.PIPE, timeout=60, **options)
    return result.returncode, complaint in result.stderr


def limit_files(size):
    return lambda: resource.setrlimit(resource.RLIMIT_FSIZE, (size, size))


def expect(found, wanted):
    assert found == wanted, found


expect(review(full_disk, "q"), (3, True))
expect(review(full_disk, "awq"), (0, False))
expect(review(full_disk, "\x03"), (130, True))
expect(review(full_disk, stop=signal.SIGTERM), (-signal.SIGTERM, True))

# Wherever a short or a long list is cut off, exit code 1 means that all of it arrived.
Path("e/x.snap").write_text("colour")
listing = Path("list.txt")
for count in [1, 3000]:
    for i in range(count):
        Path(f"e/.snapreview-{i}").touch()
    whole = subprocess.run(command, capture_output=True, timeout=60).stdout
    expect(whole.count(b"\n"), count)

    for room in [0, 1, len(whole) // 2, len(whole) - 1, len(whole)]:
        with listing.open("wb") as output:
            outcome = list_only(output, preexec_fn=limit_files(room))
        expect(listing.read_bytes(), whole[:room])
        expect(outcome, (1, False) if room == len(whole) else (3, True))

    with listing.open("rb") as read_only:
        expect(list_only(read_only), (3, True))

    # A reader that has closed its pipe ends the program quietly, even if SIGPIPE is ignored.
    reader, writer = os.pipe()
    os.close(reader)
    expect(list_only(writer), (-signal.SIGPIPE, False))
    expect(list_only(writer, restore_signals=False), (141, False))

expect(review(writer, stop=signal.SIGTERM), (-signal.SIGTERM, False))
