#!/usr/bin/env python3
"""Presses Ctrl-C after q on a real terminal, where it could also reach the list's reader."""
import os
import signal
import termios
import time
from pathlib import Path

from running import Review, fill, listed

names = sorted(f"test_{i}.snap" for i in range(20_000))
whole = [f"e/{name}:1: undecided: new file “hello↵”" for name in names]
count = "20,000 differences to investigate"
screen_closed = "\x1b[?1049l"
fill("e", [], "")
fill("a", names, "hello\n")


def check_ending(review):
    assert review.exit_code() == 130
    assert termios.tcgetattr(review.terminal) == review.first_mode


# This reader takes nothing until it's told to, so each Ctrl-C comes before the list has ended. It
# outlives one that comes once the list has begun, as a pager does.
pager = "(trap '' INT; until [ -e go ]; do sleep 0.05; done; cat > list.txt)"
for delays in [[], [0], [0.001], [0.02], [0.5, 0.5, 0.5]]:
    Path("go").unlink(missing_ok=True)
    with Review(f'trap : INT; "$PROGRAM" e a | {pager}') as review:
        review.press("q" if delays else "q\x03")
        for delay in delays:
            time.sleep(delay)
            review.press("\x03")
        time.sleep(0.1)
        Path("go").touch()
        review.press("", count)
        check_ending(review)
    assert listed() == whole, delays

# Until then, Ctrl-C doesn't reach the reader. The pipeline is paused to be sure of the moment.
for attempt in range(5):
    with Review('"$PROGRAM" e a | cat > list.txt') as review:
        review.press("q", screen_closed)
        os.killpg(review.process.pid, signal.SIGSTOP)
        is_in_time = not listed()
        review.press("\x03" if is_in_time else "")
        os.killpg(review.process.pid, signal.SIGCONT)
        review.press("", count)
        if is_in_time:
            check_ending(review)
            break
assert is_in_time and listed() == whole

# A terminal would drop what it hasn't yet shown.
with Review('exec "$PROGRAM" e a') as review:
    review.press("q", whole[100])
    time.sleep(0.2)
    review.press("\x03", count)
    check_ending(review)
assert review.shown.decode().split(screen_closed)[-1].split("\r\n")[:-2] == whole
