#!/usr/bin/env python3
"""Reviews 1,000 failures among 2,000 snapshots with the built program, which clears their output."""
from pathlib import Path

from running import Review, fill, listed

names = [f"{i}.snap" for i in range(2000)]
snapshots = {name: "color" for name in names}
outputs = {name: "colour" for name in names[::2]}
fill("e", snapshots, "color")
fill("a", outputs, "colour")


def files_in(folder):
    return {path.name: path.read_text() for path in Path(folder).iterdir()}


newer = {"10.snap": "newer", "8.snap": "newer"}
with Review('exec "$PROGRAM" --failures-only e a > list.txt', "Group 1 of 1") as review:
    review.press("aw", "Wrote")
    for name, text in newer.items():
        Path("a", name).write_text(text)
    review.press("q", "1,000 files unchanged, 1,000 updated, 2 differences to investigate")
    assert review.exit_code() == 1

assert files_in("e") == {**snapshots, **outputs}
assert files_in("a") == newer
assert listed() == [f"a/{name}: not removed: altered since it was shown" for name in newer]
