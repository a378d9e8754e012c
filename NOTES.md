# Notes

## Open questions about the spec
None.

## Rules that must always hold
1. Accepting a group changes only its own passages, even in files that have other differences.
2. A file with every change accepted matches the actual output exactly.
3. A file that was altered since it was shown is never overwritten or deleted.
4. Every member of a group makes the substitution that the group shows, and no two groups make the same one.
5. Nothing is written that I didn't accept, and a crash never leaves half a file.
6. Every difference that wasn't written is on the list to investigate.
7. Exit code 0 means that every expected file which differed now matches the actual output that was read.
8. A snapshot is only deleted for having no output if that same write found that it still has none.
9. Taking back a written deletion restores the file's bytes and its permissions.
10. A family holds every group that has its pattern, and no other.
11. Deciding a family reaches just its own passages, apart from those with their own verdict or their group's.
12. Folding and unfolding change no verdict, and either list counts every passage exactly once.
13. With `--failures-only`, no snapshot that was there at the start is ever deleted.
14. A file that has a passage on the list keeps its actual output.
15. Without `--failures-only`, nothing in the actual folder changes.
16. When whole lines are added or removed at the end of an object, a list or a file, no choice of decisions joins two lines. This doesn't cover an old last line that's also edited and shares a word with a new line.
17. No passage begins or ends inside a word or a number, in either version, whatever other files are in the review.
18. Ctrl-C after `q` never costs me the list.

## Other rules

### Reading the folders
- Neither folder may be inside the other. If no files differ, there is no screen.
- Links, special files, unreadable files and a name that's a file on one side and a folder on the other are listed as not compared, and never written. With `--failures-only`, so is an unreadable snapshot that has no output.
- A write or a removal that's killed, meets a disk fault or races with two edits can leave one version of a snapshot under a name that begins with .snapreview-. Such a name, or one that Stet's library gives to an unfinished save, such as .partial-tree-of-site, gets one line, "not compared: left by an interrupted write". That's so on either side, even if the two match, and nothing at or below it is written or removed.

### Passages
- A file that is only in the actual folder is new, and accepting it creates the snapshot. A new file, a missing one and a binary one, which has a zero byte, are each one passage.
- A word is a run of letters and digits, in any script, each with the combining marks that follow it. A number such as 1.2.3 is one word. Any other character separates words, even an underscore or a zero-width joiner. In Chinese, Japanese and Yi, each character is a word, with its marks.
- Neighboring changes, such as the words of a phrase or the lines of a block, are one passage if they usually occur together and neither ever occurs alone.
- A line that's added or removed after a list's last item, or at the end of a file with no final line break, takes the comma and the line break that come before it. An item of several lines that follows such a comma isn't divided, and nor are lines that are added inside a line, as when `{}` is filled.

### Groups and families
- One edit can make several groups: where it adds a line at two depths, or both in the middle of a list and at its end, where it touches another change, where only punctuation parts two of its occurrences, where the lines that it adds or joins look like their neighbors, as closing tags do, and where it renames several words in a table whose rows repeat, and which also gains or loses rows.
- A group's pattern comes from its old and new text alone, by the first of these rules that fits. Digits are 0 to 9, letters and their cases are Unicode's, and a line break is a line feed. Patterns are compared in full, even if the screen cuts them short.
  1. Both are hexadecimal digits, in either case, with any hyphens at the same places. They're equally long, seven characters or more with the hyphens, and at least one has a letter. The pattern is that length: `hashes of 8 characters`.
  2. Both are 1 to 18 digits. The pattern is new minus old: `numbers +3`, `numbers -2`, `numbers +0`.
  3. Each is cut into parts: a run of digits, a run of letters, or any other character, or a byte that isn't UTF-8. A capital after a small letter begins a new part. The parts that both share are dropped at the start, and then at the end. So are the spaces and tabs that begin what's left, or follow a line break in it. The pattern is what remains: `like “User” → “Account”`, `like add “.00”`, or `spacing only` if nothing does. If each side is then just a run of digits, there is no pattern. An empty side isn't a run of digits, so v → v2 is `like add “2”`. A passage that only re-indents several lines keeps the words between its indents, so it's one such as `like “b↵” → “b↵”`.

### The screen
- The review opens unfolded, and `f` works in the top list alone. The selection goes from a group to its family, and from a family to its first group. With no families, `f` only says so.
- Rows are listed largest first, by passages. Folded rows that tie keep the unfolded order of their first groups, and a family's groups keep that order too. A group's members are listed with the rarest surroundings first.
- A row is marked odd if it's at most a tenth the size of the largest in the list on show, or has one passage while that has more. Inside a family, that's the family's largest group.
- A row's examples come from all of its passages, the commonest surroundings first and the rarest second. A long word is quoted from shortly before the place where its two versions differ.
- Accepting or rejecting a family or a group moves on to the next row of the list on show that has something undecided, if there is one.
- One verdict outranks another whichever came first, and in either list. A star marks a member's own verdict, and inside a family, a group's own. Clearing a group that already follows a family's verdict only gives a notice.
- Undoing a family's decision folds the list and selects the family. Undoing any other selects its group or member, inside its family if the list is folded.
- Decisions aren't kept between runs.

### Writing and removing
- A write deletes files before it changes or creates any. It replaces a file, so another hard link to it keeps the old text. It never removes a folder.
- A file that is altered, read-only or open for writing is refused, and the others are still written. An altered file needs a new run. So does one whose disk failed at the very end of its write, which may have its new text though it's reported as not written.
- A deletion is refused with "actual output has appeared" if the actual folder now has anything under that name, and with "actual output can't be checked" if that folder has gone or can't be searched, or a link is on the way. A later write looks again.
- On a disk that ignores case, output under another spelling has appeared too, unless the review shows it as a new file. That's a rename. With `--failures-only` the old spelling stays, so the new file is refused there.
- If a written passage is taken back, the next write restores its old text, or removes a file that this review created, though it has output. A deleted file comes back with the read, write and execute permissions that it had when it was deleted, whatever the umask, and is never more open than that on the way. Its owner, group and ACL are those of any new file, and it has no set-ID or sticky bit.
- Approved output is listed as not removed if it was "altered since it was shown", if "its snapshot has changed", if it's read-only or open for writing, or if its folder has come to overlap the expected one. Each such line counts as a difference in the closing count. Output that has already gone gets no line.

### The end of a run
- After Ctrl-C or a signal, the file that's being written or removed is finished, and no other is begun. Approved output that `q` had yet to remove is listed as "not removed: interrupted". The list and the closing count are still printed whole, however often Ctrl-C is pressed, and the exit code is that of Ctrl-C or the signal, even if the list can't be written. Once the list has begun to go to a pipe, Ctrl-C reaches its reader too, as in any pipeline.
- Other keys wait for a write to end, and are dropped if they're typed while the program finishes.
- Before the list is printed, each expected file that differed is read again, unless it's still to be written. One that doesn't hold what was shown or last written is listed as changed during the review.
- The screen gives line numbers as the file was read. The list gives them as the review left it.
- If any of the list can't be written, the program says so. A reader that closes a pipe early ends it quietly, by SIGPIPE (141).
