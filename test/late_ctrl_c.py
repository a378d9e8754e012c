#!/usr/bin/env python3
"""Presses Ctrl-C after q on a real terminal, where it could also reach the list's reader."""
import termios
import time
from pathlib import Path

from running import Review, fill, listed

names = sorted(f"test_{i}.snap" for i in range(20_000))
whole = [f"e/{name}:1: undecided: new file “hello↵”" for name in names]
count = "20,000 differences to investigate"
screen_closed = "\x1b[?1049l"
fill("e", [], "")
fill("a", names, "hello\n")


def check_ending(review):
    assert review.exit_code() == 130
    assert termios.tcgetattr(review.terminal) == review.first_mode


# This reader takes nothing until it's told to, so each Ctrl-C comes before the list has ended.
slow_reader = '"$PROGRAM" e a | (until [ -e go ]; do sleep 0.05; done; cat > list.txt)'
for delays in [[], [0], [0.001], [0.02], [0.5, 0.5, 0.5]]:
    Path("go").unlink(missing_ok=True)
    with Review(slow_reader) as review:
        review.press("q" if delays else "q\x03")
        for delay in delays:
            time.sleep(delay)
            review.press("\x03")
        Path("go").touch()
        review.press("", count)
        check_ending(review)
    assert listed() == whole, delays

# A terminal would drop what it hasn't yet shown.
with Review('exec "$PROGRAM" e a') as review:
    review.press("q", whole[100])
    time.sleep(0.2)
    review.press("\x03", count)
    check_ending(review)
assert review.shown.decode().split(screen_closed)[-1].split("\r\n")[:-2] == whole
