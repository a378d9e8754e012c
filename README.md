# snapreview

A snapshot test saves a program's output in a file, and fails when the output changes. One small edit can change three hundred snapshots, and a real bug is easy to miss among them. snapreview is a terminal program for reviewing those changes in a few keystrokes.

It compares a folder of *expected* snapshots with a folder of *actual* output. Each changed stretch of a file, such as a word or a few new lines, is a *passage*. Passages that make the same change form a *group*, so one key accepts or rejects them all, and the odd changes stand out. What you accept is written into the snapshots, and the rest is printed as a list to investigate.

## Running it
Run these commands in the project's folder. They build the program, make three snapshots whose output has changed, and open the review.

    stet build
    mkdir -p tmp/expected tmp/actual
    for i in 1 2 3; do
      echo "color of item $i" > tmp/expected/$i.snap
      echo "colour of item $i" > tmp/actual/$i.snap
    done
    echo "colour of item NaN" > tmp/actual/3.snap
    tmp/main tmp/expected tmp/actual > tmp/investigate.txt

The screen lists two groups, with examples of the selected one below them:

    ·          3× “color” → “colour”                 3 files
    ·          1× “3” → “NaN”                     odd 1 file

Press `a` to accept the first, `r` to reject the second, `w` to write and `q` to quit. All three snapshots now say "colour", and tmp/investigate.txt has one line:

    tmp/expected/3.snap:1: rejected: “3” → “NaN”

| Key | What it does |
|-|-|
| Up, Down, `j`, `k`, Page Up, Page Down, Home, End | Move the selection. |
| `a`, `r`, `c` | Accept or reject the selected row, or clear your decision about it. |
| Enter, Esc | Inspect a family's groups, a group's passages or a passage's whole file, and go back. |
| `f` | Fold each family into one row, or unfold them. |
| `u` | Undo the latest decision. |
| `w` | Write the accepted passages. No file changes until then. |
| `q` | Quit, after asking about any decisions that aren't written. |

One edit often gives different text in each file, as when line numbers move. Four or more groups with the same pattern, such as `numbers +3` or `hashes of 8 characters`, form a *family*. Once you press `f`, one key settles a whole family too. A decision about one passage outranks its group's, and a group's outranks its family's, until you clear it.

The program exits with 0 if nothing is left to investigate, 1 if something is, 2 if it can't start, 3 if any of the list can't be written, and 130 after Ctrl-C. It ignores anything called .git. NOTES.md has the patterns and the finer rules.

### If your tests only write output when they fail
Snapshots that have no output normally form one group, and accepting it deletes them. With `snapreview --failures-only EXPECTED ACTUAL`, they count as passed and unchanged instead.

That option also removes approved output. When you quit with `q`, each file whose passages are all accepted and written is removed from the actual folder. Folders stay, and so does output that matched from the start. No removal is begun after Ctrl-C or a signal. If a file can't be removed, the others still are, and it gets a line at the end of the list:

    tmp/actual/1.snap: not removed: altered since it was shown

## Limits
- A stray change can fit a pattern. A total that's wrongly 3 too high joins `numbers +3`, and is accepted with it, so look through a family with Enter.
- One edit can make several groups, as when it adds a line at two depths. NOTES.md gives the cases.
- Output that arrives or changes during a review needs a new run. Exit code 0 doesn't cover it, or a later edit to a snapshot that matched at the start.
- A comma ends a number, and a minus sign isn't part of one. So `1,200` → `2,200` is grouped with `1` → `2`, and `-50` → `-53` counts as `numbers +3`.
- If a list's last line is edited and also shares a word with a line that's added after it, as in `id: a b` → `id: 1↵a: 2`, it's read as one line broken in two. Accepting part of that can put text from both lines on one.
- Thai has no spaces, so a whole run of it is one word, and the same edit in two different runs makes two groups.
- Output that was approved in an interrupted run stays in the actual folder, since the next run finds that it matches.
- The files that differ are held in memory. On a small Linux machine, 300 snapshots of 200 lines open in 0.05 s and are written in 0.25 s. For 10,000, that's 1 s and 9 s.
- A path to one folder that goes through a link inside the other is refused. For a few spellings, the message is "access is denied", with advice about package.stet that you can ignore. That can happen with a chain of links, two paths that both end in links, a `..` between the other folder and the link, or a path that goes on past the link and spells the other folder differently, as in `a/link/sub /home/me/a`.

The remaining limits concern unusual disks, and other programs that write at the same instant.

- A file that's open for writing is refused, but only Linux can tell, and only for your own files on a local disk. Elsewhere, a program that keeps a snapshot open goes on writing to the discarded file.
- A signal such as SIGTERM waits only five seconds for a slow disk. The program then stops with no list, and may leave a file whose name begins with .snapreview-.
- If an edit comes in the instant of a write, and a second edit or a disk fault comes as it's being put back, no edit is lost, but one may be left under such a name.
- On a disk that can't swap two files, such as NFS, a snapshot's name is empty for an instant. A file that another program saves or appends to just then keeps the name. A crash or a disk fault may leave the snapshot whole under a .snapreview- name alone, which the next run lists.
- If the disk also has no hard links, and no rename that refuses to replace a file, an edit that's saved just as the name is taken is lost.

## What is proved, and what is only tested
The compiler proves these rules for every input, provided that the program doesn't crash or hang. Those about files are proved of what the program asks the disk to do.

- Accepting a passage changes no other bytes. A file with every passage accepted is given the actual output that was read, and one with none keeps the text that was read.
- Each passage is in exactly one group. Two changes to text share a group exactly when they take out the same bytes and put in the same bytes.
- A family holds just the groups that have its pattern, and new, missing and binary files have none. Folding changes no decision, and the folded list has each passage once.
- A decision reaches only its own passages, apart from those where another outranks it. If it changed anything, one undo straight afterwards takes it back.
- A write gives each snapshot the text that was shown, with just the accepted passages applied, or records it as refused, unless Ctrl-C or a signal stops it.
- A file is only replaced or deleted if it's found to hold what was shown, or what this review last wrote there. A snapshot is only deleted for having no output if that write looks again and finds none, or finds a file that it takes for a rename.
- Without `--failures-only`, only the expected folder is opened for editing. With it, a write deletes no snapshot that was there at the start, and output is only removed if it's all accepted and written, and its snapshot is found to hold the same.
- The list has a line for each passage that isn't both accepted and written, each name that wasn't compared, and each output that's recorded as not removed. After a review, exit code 1 means that the system took the whole list.
- After a review, exit code 0 means that every name was compared, and that each snapshot which differed was read again at the end and matched the output that was shown.

That last rule rests on a check that's made on every run. Another check stops the program, before it shows anything, unless each file's passages account for all of its differences.

`stet prove --list-claims` gives these rules and some finer ones. The rest is only tested.

- Tests check that the folders are read and paired correctly, and that writing and removing are given the right folders, the right way round.
- They check where passages begin and end, so that no word is cut and no lines are joined, and which pattern each change has.
- They check what the screen shows, that a key decides the highlighted row, that nothing is written until `w`, and how the list is worded.
- They check what the disk really holds after a power cut, a disk fault, a second review or an edit at any step of a write. They also check that read-only and open files are refused, that a new file never replaces another, and that a deleted file comes back with its permissions.
- They check what Ctrl-C and signals do, that removing output deletes no snapshot, that the last reading can tell when a file has gone, that a finished review does exit with 0, and that a lost list exits with 3.

Run `stet prove` for the proofs, and `stet test --scripts` for the tests.
