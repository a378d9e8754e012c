# snapreview

Reviews changed test snapshots on the terminal. It gathers the passages that make the same substitution, whatever surrounds them, so that one key settles three hundred files and the odd changes stand out. What you accept is written into the expected files, and the rest is printed as a list to investigate.

    303 files:  448 accepted  0 rejected  606 undecided  448 to write
    ✓ accepted 299× “color” → “colour”                  299 files
    ✓ accepted 149× “Sign in” → “Log on”                149 files
    ·          149× add “ btn-primary”                  149 files
    ·            1× “"red"” → “null”              odd      1 file

## Running it
`stet build` writes the program to tmp/main. Give it the expected folder and then the actual one:

    mkdir -p tmp/expected tmp/actual
    for i in 1 2 3; do
      echo "color of item $i" > tmp/expected/$i.snap
      echo "colour of item $i" > tmp/actual/$i.snap
    done
    echo "colour of item NaN" > tmp/actual/3.snap
    tmp/main tmp/expected tmp/actual > tmp/investigate.txt

Press `a`, `r`, `w` and `q`. All three files now say "colour", and tmp/investigate.txt has:

    tmp/expected/3.snap:1: rejected: “3” → “NaN”

| Key | What it does |
|-|-|
| Up, Down, `j`, `k`, Page Up, Page Down, Home, End | Move |
| `a`, `r`, `c` | Accept, reject or clear the selected group or member |
| Enter, Esc | Inspect a group's members and then a member's whole file, and go back |
| `u` | Undo the latest decision |
| `w` | Write the accepted passages. No file changes until then |
| `q` | Quit, after asking about decisions that aren't written |

It exits with 0 if nothing is left to investigate, 1 if something is, 2 if it can't start, and 130 after Ctrl-C. NOTES.md has the finer rules.

## How sure it is
**Proved,** for calls that return:
- Accepting a passage replaces its bytes and changes no others, whatever was decided about the rest of the file.
- With all of a file's passages accepted, its new contents are the actual output. With none, they're what was read.
- Two passages have the same group exactly when they make the same change.
- A decision about a group reaches no passage outside it, and only accepted passages are chosen for writing.
- Files are changed through one function. It's told to expect what was shown or last written, and to write the text with the chosen passages applied. It reads the file and finds it unchanged before it replaces or deletes it.
- Every passage that isn't both accepted and written is picked for the list.

**Checked on every run:** that the passages found in a file account for all of its differences. If they didn't, the program would stop before it showed anything.

**Only tested:** reading the folders, where passages begin and end, which passages belong to which file, the members and examples that a group lists, undo, the screen, the list's wording, that a new file never replaces another, and that a write survives a power cut, a signal, a second review or an edit at any one of its file operations. On a disk that can't swap two files in one step, such as NFS, an edit in the instant after the last check can still be lost.

On a small Linux machine, 300 snapshots of 200 lines open in 0.05 s and are written in 0.25 s. For 10,000 it's 1 s and 9 s, and the screen waits during the write. The files that differ are held in memory.
