# Reviews

## 2027-01-07, at 7ee7e1c
I looked where the review below didn't, and found four more bugs. None loses a file. The code hasn't changed since that review, so its two bugs and its gaps still stand.

### Bugs, worst first
**1. Accepting an added line can glue it to the end of the line above.** It happens when several lines are added at the end of a JSON object, or of a file with no final line break.
- **Input:** 300 snapshots hold the text on the left, and their outputs the text on the right, with a different token in each. Run `snapreview e a`, and press `a`, `w` and `q`.

      {              {
        "id": 1        "id": 1,
      }                "token": "t0",
                       "theme": "dark"
                     }

- **Right answer:** The theme gets a line of its own, and the token stays on the list. Or else the two lines are one passage. The output only adds lines and a comma, so no decision should join two lines.
- **What it did:** The first group was `300× add “  "theme": "dark"”`. All 300 files were written with `"id": 1  "theme": "dark"` on one line, which is in neither version and isn't JSON. The line break and the comma went with each file's token, so rejecting the tokens leaves it that way.
- It can also hit one member of a sound group. 300 files go from `owner: dave` to `theme: dark↵owner: dave`, and odd.snap from `owner: dave` to `owner: dave↵theme: dark↵error: boom`, all with no final line break. After `a`, `r`, `r`, `w` and `q`, odd.snap holds `owner: davetheme: dark↵`.
- Removing lines does the same. From `"owner": "heidi",↵  "theme": "dark",↵  "token": "t0"` to just the owner, accepting the theme's removal wrote `"owner": "heidi"  "token": "t0"`.
- In the first two cases an example on the screen showed the glued line, but there's no way to accept that line alone and get it right.

**2. A decimal number is cut in two, and one stray file can respell a whole group.**
- **Input:** 300 snapshots go from `[1.7]` to `[1.6, 1.7]`, and odd.snap from `[2.6]` to `[2.6, 1.6]`. Each ends with a line break. Run `snapreview e a`, and press `a`, `w` and `q`.
- **Right answer:** NOTES.md says "A passage is made of whole words. A number such as 1.2.3 is one word". So there are two groups, `300× add “1.6, ”` and an odd `add “, 1.6”`. odd.snap is unchanged and listed, and the exit code is 1. Without odd.snap, the group is `add “1.6, ”`.
- **What it did:** It made one group of 301, `add “.6, 1”`. It wrote all 301 files, listed nothing and exited with 0.

**3. A write can take minutes to refuse deletions, if the review also has many new files.**
- **Input:** e/old has проверка_формы_0.snap to проверка_формы_19999.snap, and a/new has 20,000 files with those names, each with different text. Run `snapreview e a`. While it's open, run `cp -r e/old a/old`, as tests that were still running might. Press `a` on the deleting group, and then `w`.
- **Right answer:** The same refusals in a second or two. Without a/new, they take 1.5 s.
- **What it did:** It took 111 s, and changed no file. With 10,000 of each it took 25 s. With 20,000 and names such as test_0.snap, it took 22 s.

**4. Ctrl-C can exit with 1.**
- **Input:** 10,000 snapshots go from `color` to `colour`. Run `snapreview e a` and press `a`. Send `wqd` in one piece, as typing ahead or a script does, and press Ctrl-C half a second later.
- **Right answer:** README.md says "130 after Ctrl-C". That's what it gives if the three keys arrive one at a time.
- **What it did:** The write stopped after 722 files and the list was right, but the exit code was 1, as for a review that ran to its end.

### A known gap, for the owner to decide
- **A signal only waits five seconds for a slow disk.** NOTES.md says that after a signal the file under way is finished and the list is still printed, and also that a killed write can leave a .snapreview- file. I held one disk call for 7 s and sent SIGTERM. The program stopped with no list, and often left such a file. With swapping refused as on NFS, the snapshot's own name could be gone, with both versions whole under .snapreview- names. Ctrl-C always printed the list, but could leave that file unwritten, once with a leftover. Should it wait longer, or should NOTES.md give the limit?

### What I tried
All of it was with the built program, on a pseudo-terminal or in tmux.
- 3,000 reviews with a known answer: one edit and a stray change, in nine formats. I accepted the large groups and checked what was written. Also 756 tables of up to 3,000 rows, with one edit to every row and rows that come and go. Only bug 1 wrote a wrong file.
- 1,140 runs with one disk call made to fail by strace, with and without `--failures-only`, some with swapping refused as on NFS. No file was lost or half written, and no difference went unlisted.
- Unreadable and read-only files and folders on each side, with the program's right to override modes dropped. A limit on file size, 64 open files, 300 nested folders, names of 255 bytes and names like those of unfinished saves. A write kept a file's owner and extended attributes.
- 23 shapes of large file, of up to 10 MB. Times grew in step with size, and the worst was 15 s, for 3 MB of random symbols.
- Ctrl-Z with an edit before `fg`, mouse and terminal replies, keys behind the quit dialog, scrolling, invisible changes, and the option in each position.

I didn't try real NFS or a disk that ignores case. I didn't check what README.md calls proved, since the issue left that out.

## 2027-01-06, at 5365a8b
I found two bugs. Neither loses a file.

### Bugs, worst first
**1. A word with a vowel sign or a tone mark is cut into pieces, so a stray change is accepted with an unrelated group.**
- **Input:** 300 snapshots change from `लिखीए` to `लिखिए`, which corrects the spelling of a Hindi word. One more, odd.snap, changes from `चीता` (cheetah) to `चिता` (pyre). Each file is that word and a line break. Run `snapreview e a`, and press `a`, `w` and `q`.
- **Right answer:** NOTES.md says "A passage is made of whole words". So there are two groups, the second is marked odd, odd.snap is unchanged and listed, and the exit code is 1. That's what happens with the same words in Latin letters.
- **What it did:** It showed one group, `301× “ी” → “ि”`, with odd.snap as its second example and nothing marked odd. It wrote all 301 files, listed nothing and exited with 0.
- Thai does the same: `ข้าว` → `ข่าว` (rice to news) was written along with 300 of `ไม้` → `ไม่`.
- One word can also make two groups. With `मिटाना` → `दिखाना` in 300 files, they are `“म” → “द”` and `“ट” → “ख”`. Accepting the first writes `दिटाना`, a word that's in neither version.

**2. Quitting takes minutes if many new snapshots were put in place during the review.**
- **Input:** e is empty, and a has test_0.snap to test_19999.snap, each holding `hello` and a line break. Run `snapreview e a`. While it's open, run `cp a/* e/`, as a test runner's update or a checkout might. Press `q`.
- **Right answer:** The list within a second or so. Without the copy, quitting takes 0.1 s. With 10,000 existing snapshots overwritten in the same way, it takes 0.15 s.
- **What it did:** It took 171 s to finish. For 2,500 files it took 2.7 s, for 5,000 it took 10 s, and for 10,000 it took 38 s.
- Ctrl-C during that wait ended the program with no list and no closing count. NOTES.md says that after Ctrl-C "the list is still printed".

### Known gaps, for the owner to decide
Each follows from README.md or NOTES.md. I saw each one, and it could hurt a user.
- **Exit code 0 while the folders differ.** After the review opened, I changed an output, added another and edited a snapshot that had matched. `a`, `w` and `q` exited with 0. With `--failures-only`, a failure whose output arrives during the review is counted as unchanged, also with 0. Should the actual folder be read again at the end?
- **A stray change hides in a family.** Among 300 lines of `id HASH`, one hash became `00000000`. It joined `hashes of 8 characters`, wasn't an example, and was accepted with the rest. `-50` → `-53` joined `numbers +3`, though it fell by 3.
- **A comma cuts a number.** `1,200` → `2,200` shares a group with a plain `1` → `2`, and `1,299` → `2,499` makes two groups. Should such a number be one word?
- **Approved output can stay for good.** After a write with `--failures-only` was killed, the next run cleared only what it wrote itself. The 97 outputs approved earlier stayed, unlisted, since they now matched from the start. They can come back as stale changes.
- **`snapreview a/link a` is refused,** as NOTES.md says. The message also tells the user to edit package.stet.

### What I tried
All of it was with the built program, on a pseudo-terminal.
- About 7,300 random reviews, with and without `--failures-only`, with odd bytes, random keys and screens down to one cell. The list, the exit code and both folders always agreed, and nothing panicked.
- 26 odd file names, several ways to name the two folders, and sending the list into either of them.
- Files and folders that were emptied, or replaced by links, pipes or copies, before `w` and before `q`. Two reviews at once. Signals, a closed terminal, a paste, and a kill during a write.
- Sixteen edits across Python's standard library, and twenty short phrases in several scripts.
- Single files of up to 1.8 MB that were minified, re-indented, shuffled or cut short. Each opened within 1.4 s.

I didn't try NFS, a disk that ignores case, or disk faults. I ran as root, so I couldn't try unreadable files. As root, a snapshot with mode 444 was written and an output with mode 444 was removed.

### What's called proved
In a scratch copy I swapped the two folders that clearing is given, gave a write the expected folder as its actual one, and made `u` undo twice. All 168 claims were still proved. The committed code is right in each place, and README.md now says that these aren't proved.
