# Notes

## Open questions about the spec
- **What if an actual file changes during the review?** "A file altered since it was shown" is read as the expected file, since that is the one that gets overwritten. The actual output is read once, at the start, and what is written is what was shown.
- **What does a file on one side only mean?** A file that is only in the actual folder is a new snapshot, and accepting it creates it. One that is only in the expected folder has lost its output, and accepting that deletes it. If a test runner writes actual files only for the tests that fail, don't accept that group.
- **How alike must two substitutions be?** The same, byte for byte. A line that is added at two depths of indentation makes two groups, since indentation can matter.

## Rules that must always hold
1. Accepting a group changes only its own passages, even in files that have other differences.
2. A file with every change accepted matches the actual output exactly.
3. A file that was altered since it was shown is never overwritten.
4. Every member of a group makes the substitution that the group shows, and no two groups make the same one.
5. Nothing is written that I didn't accept, and a crash never leaves half a file.
6. Every difference that wasn't written is on the list to investigate.
