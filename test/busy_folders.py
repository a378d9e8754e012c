#!/usr/bin/env python3
"""Times the built program when 20,000 files change behind its back."""
import shutil

from running import Review, fill, listed

names = sorted(f"test_{i}.snap" for i in range(20_000))
changed = [f"e/{name}: not compared: changed during the review" for name in names]

# New snapshots are copied into place.
fill("e", [], "")
fill("a", names, "hello\n")
with Review() as review:
    fill("e", names, "hello\n")
    assert review.press("q", "40,000 differences to investigate") < 5
    assert review.exit_code() == 1
assert listed() == [f"e/{name}:1: undecided: new file “hello↵”" for name in names] + changed

# Every kind of file is there in numbers, and each is altered before a write and before quitting.
# Work that looks at one file for each of the others takes minutes here.
for folder in ["e", "a"]:
    shutil.rmtree(folder)
names = [f"проверка_формы_{i}.snap" for i in range(20_000)]
fill("e/missing", names, "old")
fill("a/new", names[1:], "new")
fill("e/edited", names[:5000], "color")
fill("a/edited", names[:5000], "colour")
with Review() as review:
    fill("a/missing", names, "late")
    fill("e/new", names[1:], "mine")
    fill("e/edited", names[:5000], "mine")
    assert review.press("aw", "Not written") < 15
    assert review.press("qd", "to investigate") < 15
    assert review.exit_code() == 1
assert sum("(actual output has appeared)" in line for line in listed()) == 20_000
assert sum(line.endswith("changed during the review") for line in listed()) == 24_999
