#!/usr/bin/env python3
"""Folds and decides 10,000 snapshots in 20,000 groups with the built program, each within a second."""
from pathlib import Path

from running import Review, listed

for folder in ["e", "a"]:
    Path(folder).mkdir()
for i in range(10_000):
    Path(f"e/{i}.snap").write_text(f"line {i} chunk a{i:07x} total 5\n")
    Path(f"a/{i}.snap").write_text(f"line {i + 3} chunk b{i:07x} total {6 if i == 77 else 5}\n")

with Review(opening="Group 1 of 20,001") as review:
    for key, text in [
        ("f", "10,000 groups"),
        ("r", "✗ rejected"),
        ("f", "Group 2 of 20,001"),
        ("u", "Row 1 of 3"),
        ("\r", "Group 1 of 10,000"),
        ("\x1b", "Row 1 of 3"),
        ("a", "✓ accepted"),
        ("r", "✗ rejected"),
    ]:
        seconds = review.press(key, text)
        assert seconds < 1, (key, seconds)
    review.press("qd", "to investigate")
    assert review.exit_code() == 1

lines = listed()
assert sum(": accepted but not written: " in line for line in lines) == 10_000
assert sum(": rejected: “a" in line for line in lines) == 10_000
assert [line for line in lines if "undecided" in line] == ["e/77.snap:1: undecided: “5” → “6”"]
