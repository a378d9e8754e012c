#!/usr/bin/env python3
"""Reviews 1,000 snapshots and one of 200,000 lines with the built program, on a pseudo-terminal."""
from pathlib import Path

from running import Review, listed

snapshots = {f"{i % 10}/{i}.snap": f'id: {i}\n<p color="c{i}">total 5</p>\n' * 20 for i in range(1000)}
snapshots["large.snap"] = "".join(f"row {i} has a color\n" for i in range(200_000))
renamed = {name: text.replace("color", "colour") for name, text in snapshots.items()}
actual = {**renamed, "7/7.snap": renamed["7/7.snap"].replace("total 5", "total 6", 1)}
for folder, files in [("e", snapshots), ("a", actual)]:
    for name, text in files.items():
        Path(folder, name).parent.mkdir(parents=True, exist_ok=True)
        Path(folder, name).write_text(text)

with Review(opening="Group 1 of 2") as review:
    Path("e/3/3.snap").write_text("edited meanwhile\n")
    review.press("arw", "altered since it was shown")
    review.press("qd", "to investigate")
    assert review.exit_code() == 1

written = {
    str(path.relative_to("e")): path.read_text()
    for path in Path("e").rglob("*")
    if path.is_file()
}
assert written == {**renamed, "3/3.snap": "edited meanwhile\n"}
assert listed() == [
    f"e/3/3.snap:{line}: accepted but not written (altered since it was shown): “color” → “colour”"
    for line in range(2, 41, 2)
] + ["e/7/7.snap:2: rejected: “5” → “6”"]
