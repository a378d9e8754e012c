# snapreview

Reviews changed test snapshots on the terminal. It gathers the passages that make the same substitution, whatever surrounds them, so that one key settles three hundred files and the odd changes stand out. What you accept is written into the expected files, and the rest is printed as a list to investigate.

    303 files:  448 accepted  0 rejected  606 undecided  448 to write
    ✓ accepted 299× “color” → “colour”                  299 files
    ✓ accepted 149× “Sign in” → “Log on”                149 files
    ·          149× add “ btn-primary”                  149 files
    ·            1× “"red"” → “null”              odd      1 file

One edit often gives different text in each file, such as moved line numbers or new hashes. `f` folds four or more groups with one pattern into a family, which one key settles too. NOTES.md lists the patterns.

    ·          300× numbers +3                  300 groups 300 files
    ·          300× hashes of 8 characters      300 groups 300 files
    ·          251× like add “.00”              251 groups 251 files
    ·            1× “244” → “245.00”                   odd    1 file

## Running it
`stet build` writes the program to tmp/main. Give it the expected folder and then the actual one:

    mkdir -p tmp/expected tmp/actual
    for i in 1 2 3; do
      echo "color of item $i" > tmp/expected/$i.snap
      echo "colour of item $i" > tmp/actual/$i.snap
    done
    echo "colour of item NaN" > tmp/actual/3.snap
    tmp/main tmp/expected tmp/actual > tmp/investigate.txt

Press `a`, `r`, `w` and `q`. All three files now say "colour", and tmp/investigate.txt has:

    tmp/expected/3.snap:1: rejected: “3” → “NaN”

| Key | What it does |
|-|-|
| Up, Down, `j`, `k`, Page Up, Page Down, Home, End | Move |
| `a`, `r`, `c` | Accept, reject or clear the selected family, group or member |
| `f` | Fold each family into one row, or unfold them |
| Enter, Esc | Inspect a family's groups, a group's members and then a member's whole file, and go back |
| `u` | Undo the latest decision |
| `w` | Write the accepted passages. No file changes until then |
| `q` | Quit, after asking about decisions that aren't written |

It exits with 0 if nothing is left to investigate, 1 if something is, 2 if it can't start, 3 if any of the list can't be written, and 130 after Ctrl-C. NOTES.md has the finer rules.

### If your tests only write output when they fail
`snapreview --failures-only EXPECTED ACTUAL` does two things.

- **A snapshot with no output has passed.** It isn't shown or listed, and counts as unchanged. Without the option, it's in a group whose files are deleted if you accept it.
- **Approved output is cleared away.** When you quit with `q`, each file whose passages are all accepted and written is removed from the actual folder. Output that matched from the start stays, and so do folders. Nothing is removed after Ctrl-C or a signal.

If such a file isn't removed, as when the tests have changed it since it was shown, the others still are. It gets a line at the end of the list, and the exit code is 1:

    tmp/actual/1.snap: not removed: altered since it was shown

## How sure it is
Each item says what's **proved**, for calls that return, and then where that proof stops.

- **Files.** Each file that was found to differ is reviewed under its own name, with the two texts that were read. Reading the folders and pairing their names is only tested.
- **Passages.** Accepting a passage replaces its bytes and changes no others, whatever was decided about the rest of the file. With all of a file's passages accepted, its new contents are the actual output, and with none they're what was read. Where passages begin and end is only tested.
- **Groups.** Every passage of every file is in exactly one group, and two share a group exactly when they take out the same bytes and put in the same bytes. All missing files count as one change. That one edit is cut into the same passages everywhere, and so makes one group, is only tested, and NOTES.md names the cases in which it isn't. The change and the count that are worked out for a group's row are those of its members, and its examples are among them. The count of files, the mark "odd", the order and how a change is drawn are only tested.
- **Families.** Each pattern that four or more groups have makes one family, which holds just those groups and their passages, and there are no other families. The folded list has every passage on exactly one row, and a family counts as many passages as its groups do. Folding and unfolding change no verdict. New, missing and binary files have no pattern, but which one any other change has is only tested. So are the order, the examples, the count of files, the mark "odd", where the selection goes, and that the screen draws the right list.
- **Decisions.** A decision on a family reaches just its passages, apart from those with their own verdict or their group's. One on a group reaches just the passages that make its row's change, apart from those with a verdict of their own, and clearing it gives them their family's verdict, if there is one. One on a member reaches that member alone, and clearing it makes it follow its group again. An undo straight after a decision that changed something restores the review exactly. That a key decides the row which is highlighted, and that nothing is written until `w`, is only tested, against a model that sees just the screen and the keys.
- **What's written.** Files are changed through one function. For a snapshot, it's told to expect what was shown or last written, and to write the shown text with just the accepted passages applied. A write that succeeds is recorded as what to expect next time, for that file alone. A failed write, a decision and an undo leave that record as it was. Unless Ctrl-C or a signal stops it, a write brings every file up to date or reports it as refused. That a fair write succeeds is only tested.
- **Late output.** A snapshot is only deleted for having no output after that same write has opened the actual folder, looked its name up, and found nothing, or a file that it took for a rename to another case. Telling such a rename, and the reasons that the list gives, are only tested.
- **Passing snapshots.** With `--failures-only`, no write is given a snapshot that had no output, and so a write only deletes files that were shown as new. That such a snapshot counts as unchanged is only tested.
- **Clearing output.** Without the option, only the expected folder is opened for editing. With it, a file's output is only removed if none of its passages is on the list, and its snapshot was read again and held that output. That goes through the same function as a write, which is told to expect the output that was shown. Once clearing begins, each file whose passages are all accepted and written is removed, is taken to have gone already, or is reported as not removed. The rest is only tested: that `q` begins it, that Ctrl-C and signals stop it, that it refuses folders which have come to overlap, and that its reports reach the list, in order of names.
- **Permissions.** Those that a deletion reports are kept for that file, and are asked for when it's created again. That they're the ones that it had, that it ends with exactly those, and that it's never more open on the way, is only tested.
- **Altered files.** That function writes no other bytes. It reads the file and finds it unchanged before it moves it aside, and again before it discards it, on every kind of disk. If that second check fails, it makes the call that puts the file back under its name. These proofs are about which calls are made, and in what order. What the disk then holds is only tested: that a new file never replaces another, that a file which is read-only or open for writing is refused, and that a write survives a power cut, a disk fault, a signal, a second review or an edit at any one of its file operations.
- **The list.** It's printed with one line for each passage that isn't both accepted and written, one for each name that wasn't compared, and last, one for each output that's recorded as not removed. Each line begins with the file's path. How that's spelled, the line number and the rest of the wording are only tested. Exit code 1 after a review means that the output was then flushed, with nothing reported lost. That a lost list exits with 3 is only tested.
- **Exit code 0** after a review means that no name was set aside as not compared, and that each file which differed was read again at the end and held the actual output that was read. That a deleted file is really gone is looked up too, by code that's only tested. Files that matched at the start aren't read again, and nor is the actual output. Anything called .git doesn't count. That a finished review does exit with 0 is only tested.

**Checked on every run:** that the passages found in a file account for all of its differences, or else the program stops before it shows anything. The rule about exit code 0 also rests on a check, which is that last reading.

**Limits.**
- A stray change can fit a pattern. A wrong total that's 3 too high joins the line numbers in `numbers +3`, and is accepted with them. A family's second example has its rarest surroundings, and Enter lists all of its groups.
- The path to one folder can't go through a link that's inside the other.
- On a disk that can't swap two files in one step, such as NFS, a crash or a disk fault may leave a snapshot only under a .snapreview- name, whole, which the next run lists. The name is empty for an instant there, so a program that appends to it just then starts a new file, which is kept in place of the old one.
- If the disk has no hard links either, and no rename that refuses to replace a file, as with some shared folders, a name is seen to be free and is then taken, so an edit that's saved between those two steps is lost.
- Only Linux can tell that a file is open for writing, and only for your own files on a local disk. Elsewhere, a program that keeps a snapshot open through a write goes on writing to the discarded file.
- If an edit comes in the instant of a write, and a second edit or a disk fault comes as it's being put back, no edit is lost, but one may be left in a file whose name begins with .snapreview-.

On a small Linux machine, 300 snapshots of 200 lines open in 0.05 s and are written in 0.25 s. For 10,000 it's 1 s and 9 s, and during the write only Ctrl-C takes effect. Clearing their output takes 4 s more. With 20,000 groups, folding or deciding takes under 0.01 s. The files that differ are held in memory.
