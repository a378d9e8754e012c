# snapreview

Reviews changed test snapshots on the terminal. It gathers the passages that make the same substitution, whatever surrounds them, so that one key settles three hundred files and the odd changes stand out. What you accept is written into the expected files, and the rest is printed as a list to investigate.

    303 files:  448 accepted  0 rejected  606 undecided  448 to write
    ✓ accepted 299× “color” → “colour”                  299 files
    ✓ accepted 149× “Sign in” → “Log on”                149 files
    ·          149× add “ btn-primary”                  149 files
    ·            1× “"red"” → “null”              odd      1 file

One edit often gives different text in each file, such as moved line numbers or new hashes. `f` folds four or more groups with one pattern into a family, which one key settles too. NOTES.md lists the patterns.

    ·          300× numbers +3                  300 groups 300 files
    ·          300× hashes of 8 characters      300 groups 300 files
    ·          251× like add “.00”              251 groups 251 files
    ·            1× “244” → “245.00”                   odd    1 file

## Running it
`stet build` writes the program to tmp/main. Give it the expected folder and then the actual one:

    mkdir -p tmp/expected tmp/actual
    for i in 1 2 3; do
      echo "color of item $i" > tmp/expected/$i.snap
      echo "colour of item $i" > tmp/actual/$i.snap
    done
    echo "colour of item NaN" > tmp/actual/3.snap
    tmp/main tmp/expected tmp/actual > tmp/investigate.txt

Press `a`, `r`, `w` and `q`. All three files now say "colour", and tmp/investigate.txt has:

    tmp/expected/3.snap:1: rejected: “3” → “NaN”

| Key | What it does |
|-|-|
| Up, Down, `j`, `k`, Page Up, Page Down, Home, End | Move |
| `a`, `r`, `c` | Accept, reject or clear the selected family, group or member |
| `f` | Fold each family into one row, or unfold them |
| Enter, Esc | Inspect a family's groups, a group's members and then a member's whole file, and go back |
| `u` | Undo the latest decision |
| `w` | Write the accepted passages. No file changes until then |
| `q` | Quit, after asking about decisions that aren't written |

It exits with 0 if nothing is left to investigate, 1 if something is, 2 if it can't start, 3 if any of the list can't be written, and 130 after Ctrl-C. NOTES.md has the finer rules.

### If your tests only write output when they fail
`snapreview --failures-only EXPECTED ACTUAL` does two things.

- **A snapshot with no output has passed.** It isn't shown or listed, and counts as unchanged. Without the option, it's in a group whose files are deleted if you accept it.
- **Approved output is cleared away.** When you quit with `q`, each file whose passages are all accepted and written is removed from the actual folder. Output that matched from the start stays, and so do folders. Nothing is removed after Ctrl-C or a signal.

If such a file isn't removed, as when the tests have changed it since it was shown, the others still are. It gets a line at the end of the list, and the exit code is 1:

    tmp/actual/1.snap: not removed: altered since it was shown

## How sure it is
Each item says what's **proved**, provided that the program doesn't crash or hang, and then what's only tested.

The rules about changing files share two gaps. They're proved of what the program asks the disk to do, and in what order, so what the disk then holds is only tested. It's also only tested that writing and clearing are given the right two folders, the right way round.

- **Files.** Each file that was found to differ is reviewed under its own name, with the two texts that were read.
  - Only tested: reading the folders and pairing their names.
- **Passages.** Accepting a passage replaces its bytes and changes no others, whatever was decided about the rest of the file. With all of a file's passages accepted, its new contents are the actual output, and with none they're what was read.
  - Only tested: where passages begin and end, so that none cuts a word or a number, and no choice of decisions joins a list's last lines.
- **Groups.** Every passage is in exactly one group. Two changes to text share a group exactly when they take out the same bytes and put in the same bytes. So do two new files, or two binary ones, and all missing files make one group. A group's change, count and examples come from its own members.
  - Only tested: the count of files, the mark "odd", the order, how a row is drawn, and that one edit makes one group. NOTES.md names cases in which it doesn't.
- **Families.** Each pattern that four or more groups have makes one family, which holds just those groups, and there are no other families. The folded list has every passage on exactly one row, and a family counts as many passages as its groups do. Folding and unfolding change no verdict. New, missing and binary files have no pattern.
  - Only tested: which pattern any other change has, the order, the examples, the count of files, the mark "odd", where the selection goes, and that the screen draws the right list.
- **Decisions.** Deciding a family, a group or a member reaches its own passages and no others. A member's own verdict outranks its group's, and a group's outranks its family's. Clearing one makes it follow its group or family again. One undo straight after a decision that changed something restores every verdict.
  - Only tested: that a key decides the highlighted row, that `u` undoes just one decision, and that nothing is written until `w`.
- **What's written.** A snapshot is given the text that was shown, with just the accepted passages applied. Unless Ctrl-C or a signal stops it, a write brings every file up to date or records it as refused.
  - Only tested: that a file isn't refused without cause, and that you're shown why.
- **Altered files.** A file is only replaced or deleted if it still holds what was shown, or what this review last wrote there. It's read and compared before it's moved aside, and again before it's discarded, on every kind of disk. If that second check fails, the program asks the disk to put it back.
  - Only tested: that a new file never replaces another, that a file which is read-only or open for writing is refused, and that a write survives a power cut, a disk fault, a signal, a second review or an edit at any one of its steps.
- **Late output.** Before a write deletes a snapshot for having no output, it looks for that output again. It goes ahead only if it finds nothing, or a file that it takes for a rename to another case.
  - Only tested: recognizing such a rename, and the reasons that the list gives.
- **Permissions.** When you take back a deletion, the file is created with the permissions that were recorded as it was deleted.
  - Only tested: that they're the ones that it had, that it ends with exactly those, and that it's never more open on the way.
- **Passing snapshots.** With `--failures-only`, a write never touches a snapshot that had no output, and only deletes files that were shown as new.
  - Only tested: that clearing deletes no snapshot either, and that a snapshot with no output counts as unchanged.
- **Clearing output.** Without `--failures-only`, only the expected folder is opened for editing. With it, output is only removed if all of its passages are accepted and written, it's still what was shown, and its snapshot was read again and held the same. Once clearing begins, each approved output is removed, is taken to have gone already, or is recorded as not removed.
  - Only tested: that `q` begins it, that Ctrl-C and signals stop it, that it refuses folders which have come to overlap, and that what it didn't remove reaches the list, in order of names.
- **The list.** It has one line for each passage that isn't both accepted and written, one for each name that wasn't compared, and last, one for each output that's recorded as not removed. Each line begins with the file's path. Exit code 1 after a review means that the system took the whole list without an error.
  - Only tested: how the path is spelled, the line number, the rest of the wording, that a lost list exits with 3, and that Ctrl-C after `q` leaves the list whole and exits with 130.
- **Exit code 0** after a review means that no name was set aside as not compared, and that each snapshot which differed was read again at the end and matched the output that was shown. The folders may still differ: files that matched at the start aren't read again, nor is the actual folder, and anything called .git is ignored.
  - Only tested: the check that a deleted file is really gone, and that a finished review does exit with 0.

**Checked on every run:** that the passages found in a file account for all of its differences, or else the program stops before it shows anything. The rule about exit code 0 also rests on a check, which is that last reading.

**Limits.**
- A stray change can fit a pattern. A wrong total that's 3 too high joins the line numbers in `numbers +3`, and is accepted with them. A family's second example has its rarest surroundings, and Enter lists all of its groups.
- Output that arrives or changes during a review needs a new run.
- Output that was approved in an interrupted run stays in the actual folder. The next run finds that it matches, and doesn't remove it.
- A comma ends a number, since `1,200` may be two fields, and a minus sign isn't part of one. So `1,200` → `2,200` is grouped with `1` → `2`, and `-50` → `-53` counts as `numbers +3`.
- If lines are added after a last line that's also edited, and it shares a word with one of them, as in `id: a b` → `id: 1↵a: 2`, that's read as one line broken in two. Accepting only part of it can put text from both lines on one.
- Thai has no spaces between words, so a whole run of it is one word. The same edit in two different runs makes two groups.
- The path to one folder can't go through a link that's inside the other, and is refused with a line that says so. That's always recognized if the path begins as the other's is written, and has no `..` between that and the link. Some spellings aren't, since it would take reading outside the two folders: a path that goes on past the link and spells the other folder differently, as in `a/link/sub /home/me/a`, two paths that both end in links, or a chain of links. They're still refused, with "access is denied" and a line about package.stet that you can ignore.
- A signal such as SIGTERM waits only five seconds for a slow disk. The program then stops with no list, and may leave a file whose name begins with .snapreview-.
- On a disk that can't swap two files in one step, such as NFS, a crash or a disk fault may leave a snapshot only under a .snapreview- name, whole, which the next run lists. The name is empty for an instant there, so a program that appends to it just then starts a new file, which is kept in place of the old one. So is an edit that's saved in that instant.
- If the disk has no hard links either, and no rename that refuses to replace a file, as with some shared folders, a name is seen to be free and is then taken, so an edit that's saved between those two steps is lost.
- Only Linux can tell that a file is open for writing, and only for your own files on a local disk. Elsewhere, a program that keeps a snapshot open through a write goes on writing to the discarded file.
- If an edit comes in the instant of a write, and a second edit or a disk fault comes as it's being put back, no edit is lost, but one may be left in a file whose name begins with .snapreview-.

On a small Linux machine, 300 snapshots of 200 lines open in 0.05 s and are written in 0.25 s. For 10,000 it's 1 s and 9 s, and during the write only Ctrl-C takes effect. Clearing their output takes 4 s more. Quitting takes under a second, even if 20,000 files have changed meanwhile. With 20,000 groups, folding or deciding takes under 0.01 s. The files that differ are held in memory.
