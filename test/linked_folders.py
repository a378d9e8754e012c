#!/usr/bin/env python3
"""Names a folder through a link. Only the built program has the limits that forbid following one."""
import os
import subprocess
from pathlib import Path

from running import Review, fill

refusal = b"snapreview: one folder's path goes through a link inside the other\n"
fill("e", ["x.snap"], "color")
fill("a", ["x.snap"], "colour")


def check_refused(*arguments):
    result = subprocess.run([os.environ["PROGRAM"], *arguments], capture_output=True, timeout=60)
    assert (result.returncode, result.stdout, result.stderr) == (2, b"", refusal), (arguments, result)
    assert (Path("e/x.snap").read_text(), Path("a/x.snap").read_text()) == ("color", "colour")


os.symlink("../e", "a/link")
check_refused("a/link", "a")
os.symlink("../a", "e/link")
check_refused("e", "e/link")

os.symlink("e", "link")
with Review('exec "$PROGRAM" link a > list.txt') as review:
    review.press("q", "to investigate")
