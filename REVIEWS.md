# Reviews

## 2027-01-06, at 5365a8b
I found two bugs. Neither loses a file.

### Bugs, worst first
**1. A word with a vowel sign or a tone mark is cut into pieces, so a stray change is accepted with an unrelated group.**
- **Input:** 300 snapshots change from `लिखीए` to `लिखिए`, which corrects the spelling of a Hindi word. One more, odd.snap, changes from `चीता` (cheetah) to `चिता` (pyre). Each file is that word and a line break. Run `snapreview e a`, and press `a`, `w` and `q`.
- **Right answer:** NOTES.md says "A passage is made of whole words". So there are two groups, the second is marked odd, odd.snap is unchanged and listed, and the exit code is 1. That's what happens with the same words in Latin letters.
- **What it did:** It showed one group, `301× “ी” → “ि”`, with odd.snap as its second example and nothing marked odd. It wrote all 301 files, listed nothing and exited with 0.
- Thai does the same: `ข้าว` → `ข่าว` (rice to news) was written along with 300 of `ไม้` → `ไม่`.
- One word can also make two groups. With `मिटाना` → `दिखाना` in 300 files, they are `“म” → “द”` and `“ट” → “ख”`. Accepting the first writes `दिटाना`, a word that's in neither version.

**2. Quitting takes minutes if many new snapshots were put in place during the review.**
- **Input:** e is empty, and a has test_0.snap to test_19999.snap, each holding `hello` and a line break. Run `snapreview e a`. While it's open, run `cp a/* e/`, as a test runner's update or a checkout might. Press `q`.
- **Right answer:** The list within a second or so. Without the copy, quitting takes 0.1 s. With 10,000 existing snapshots overwritten in the same way, it takes 0.15 s.
- **What it did:** It took 171 s to finish. For 2,500 files it took 2.7 s, for 5,000 it took 10 s, and for 10,000 it took 38 s.
- Ctrl-C during that wait ended the program with no list and no closing count. NOTES.md says that after Ctrl-C "the list is still printed".

### Known gaps, for the owner to decide
Each follows from README.md or NOTES.md. I saw each one, and it could hurt a user.
- **Exit code 0 while the folders differ.** After the review opened, I changed an output, added another and edited a snapshot that had matched. `a`, `w` and `q` exited with 0. With `--failures-only`, a failure whose output arrives during the review is counted as unchanged, also with 0. Should the actual folder be read again at the end?
- **A stray change hides in a family.** Among 300 lines of `id HASH`, one hash became `00000000`. It joined `hashes of 8 characters`, wasn't an example, and was accepted with the rest. `-50` → `-53` joined `numbers +3`, though it fell by 3.
- **A comma cuts a number.** `1,200` → `2,200` shares a group with a plain `1` → `2`, and `1,299` → `2,499` makes two groups. Should such a number be one word?
- **Approved output can stay for good.** After a write with `--failures-only` was killed, the next run cleared only what it wrote itself. The 97 outputs approved earlier stayed, unlisted, since they now matched from the start. They can come back as stale changes.
- **`snapreview a/link a` is refused,** as NOTES.md says. The message also tells the user to edit package.stet.

### What I tried
All of it was with the built program, on a pseudo-terminal.
- About 7,300 random reviews, with and without `--failures-only`, with odd bytes, random keys and screens down to one cell. The list, the exit code and both folders always agreed, and nothing panicked.
- 26 odd file names, several ways to name the two folders, and sending the list into either of them.
- Files and folders that were emptied, or replaced by links, pipes or copies, before `w` and before `q`. Two reviews at once. Signals, a closed terminal, a paste, and a kill during a write.
- Sixteen edits across Python's standard library, and twenty short phrases in several scripts.
- Single files of up to 1.8 MB that were minified, re-indented, shuffled or cut short. Each opened within 1.4 s.

I didn't try NFS, a disk that ignores case, or disk faults. I ran as root, so I couldn't try unreadable files. As root, a snapshot with mode 444 was written and an output with mode 444 was removed.

### What's called proved
In a scratch copy I swapped the two folders that clearing is given, gave a write the expected folder as its actual one, and made `u` undo twice. All 168 claims were still proved. The committed code is right in each place, and README.md now says that these aren't proved.
