#!/usr/bin/env python3
"""Names a folder through a link. Only the built program has the limits that forbid following one."""
import os
import subprocess
from pathlib import Path

from running import Review, fill

refusal = b"snapreview: one folder's path goes through a link inside the other\n"
fill("e", ["x.snap"], "color")
fill("a", ["x.snap"], "colour")


def check_refused(*arguments):
    result = subprocess.run([os.environ["PROGRAM"], *arguments], capture_output=True, timeout=60)
    assert (result.returncode, result.stdout, result.stderr) == (2, b"", refusal), (arguments, result)
    assert (Path("e/x.snap").read_text(), Path("a/x.snap").read_text()) == ("color", "colour")


os.symlink("../e", "a/link")
check_refused("a/link", "a")
os.symlink("../a", "e/link")
check_refused("e", "e/link")

os.symlink("e", "link")
with Review('exec "$PROGRAM" link a > list.txt') as review:
    review.press("q", "to investigate")

# The link may be at any depth, lead anywhere, and be anywhere in a path that begins with the folder.
fill("a/sub", [], "")
fill("e/inner", [], "")
os.symlink("../../e", "a/sub/deep")
os.symlink("..", "a/up")
os.symlink("../nowhere", "a/broken")
os.symlink("a", "alias")
here = os.getcwd()
spellings = ["a", "a/", "./a", f"{here}/a", f"../{Path(here).name}/a", "alias"]
links = ["link", "link/", "./link", "sub//deep", "broken"]
beyond = ["link/.", "link/inner", "link/../e", "sub/deep/inner/", "up/e"]
pairs = [(f"{folder}/{rest}", folder) for folder in spellings for rest in links + beyond]

# A path that ends at the link may spell the folder in another way.
pairs += [(f"{one}/{rest}", other) for one in spellings for other in spellings[:-1] for rest in links]

# So may a full path, and a link beside the folders may lead to the one inside.
os.symlink("a/link/inner", "relay")
os.symlink(f"{here}/a/link", "full_relay")
pairs += [(path, "a") for path in ["relay", "full_relay"] + [f"{here}/a/{rest}" for rest in beyond]]
for path, folder in pairs:
    check_refused(path, folder)
    check_refused("--failures-only", folder, path)

# These only look like it.
os.symlink("e", "ab")
for arguments in ["a/../e a", "a/../link a", "ab a", "link alias", "a/sub/../../e a", "a/link/ a/sub"]:
    with Review(f'exec "$PROGRAM" {arguments} > list.txt') as review:
        review.press("q", "to investigate")
