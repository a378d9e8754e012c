#!/usr/bin/env python3
"""Times the built program when 20,000 files change behind its back."""
import sys

sys.dont_write_bytecode = True
from running import Review, fill, listed

names = sorted(f"test_{i}.snap" for i in range(20_000))
changed = [f"e/{name}: not compared: changed during the review" for name in names]

# New snapshots are copied into place.
fill("e", [], "")
fill("a", names, "hello\n")
with Review() as review:
    fill("e", names, "hello\n")
    assert review.press("q", "40,000 differences to investigate") < 5
    assert review.exit_code() == 1
assert listed() == [f"e/{name}:1: undecided: new file “hello↵”" for name in names] + changed
