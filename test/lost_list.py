#!/usr/bin/env python3
"""Sends the built program's list to places that can't take it, which the simulated machine lacks."""
import os
import resource
import signal
import subprocess
from pathlib import Path

from running import Review, fill

command = [os.environ["PROGRAM"], "e", "a"]
complaint = b"snapreview: can't print the list"
full_disk = os.open("/dev/full", os.O_WRONLY)


def review_into(output, keys="", stop=None):
    """Reviews one passage. Returns the exit code, and whether it said that the list was lost."""
    fill("e", ["x.snap"], "color")
    fill("a", ["x.snap"], "colour")
    with Review('exec "$PROGRAM" e a', "undecided", output) as review:
        if stop:
            review.process.send_signal(stop)
        review.press(keys, "to investigate")
        return review.exit_code(), complaint in review.shown


def list_only(output, **options):
    """The same, for a run that has no screen."""
    result = subprocess.run(command, stdout=output, stderr=subprocess.PIPE, timeout=60, **options)
    return result.returncode, complaint in result.stderr


def limit_files(size):
    return lambda: resource.setrlimit(resource.RLIMIT_FSIZE, (size, size))


def expect(found, wanted):
    assert found == wanted, found


expect(review_into(full_disk, "q"), (3, True))
expect(review_into(full_disk, "awq"), (0, False))
expect(review_into(full_disk, "\x03"), (130, True))
expect(review_into(full_disk, stop=signal.SIGTERM), (-signal.SIGTERM, True))

# Wherever a short or a long list is cut off, exit code 1 means that all of it arrived.
Path("e/x.snap").write_text("colour")
listing = Path("list.txt")
for count in [1, 3000]:
    for i in range(count):
        Path(f"e/.snapreview-{i}").touch()
    whole = subprocess.run(command, capture_output=True, timeout=60).stdout
    expect(whole.count(b"\n"), count)

    for room in [0, 1, len(whole) // 2, len(whole) - 1, len(whole)]:
        with listing.open("wb") as output:
            outcome = list_only(output, preexec_fn=limit_files(room))
        expect(listing.read_bytes(), whole[:room])
        expect(outcome, (1, False) if room == len(whole) else (3, True))

    with listing.open("rb") as read_only:
        expect(list_only(read_only), (3, True))

    # A reader that has closed its pipe ends the program quietly, even if SIGPIPE is ignored.
    reader, writer = os.pipe()
    os.close(reader)
    expect(list_only(writer), (-signal.SIGPIPE, False))
    expect(list_only(writer, restore_signals=False), (141, False))

expect(review_into(writer, stop=signal.SIGTERM), (-signal.SIGTERM, False))
