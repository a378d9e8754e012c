import file_details
import system { FakeDisk }
import ./samples { versions }

with Fs, Disk, FileInfo, FileControl = FakeDisk.new()

fn put(files: [(Str, Str)]) {
  for (name, text) in files { Fs.files[name] = copy text.bytes }
}

fn skipped(found: Scan) -> List<Text> { found.skipped.map(entry => "{entry.name}: {entry.reason}") }

test "files are paired by name, in all subfolders" {
  put([
    ("e/same", "1"),
    ("a/same", "1"),
    ("e/x/y", "1"),
    ("a/x/y", "2"),
    ("e/old", "o"),
    ("a/n/ew", ""),
  ])
  expect scan("e", "a") == Scan {
    differing: [versions("n/ew", none, ""), versions("old", "o", none), versions("x/y", "1", "2")],
    equal_count: 1,
  }
}

test "a repository's own files aren't snapshots" {
  put([("e/.git/HEAD", "x"), ("e/sub/.git", "x"), ("a/.hidden", "x")])
  expect scan("e", "a") == Scan { differing: [versions(".hidden", none, "x")] }
}

test "what can't be read isn't taken for missing" {
  put([("e/dir/f", "1"), ("a/dir/f", "1"), ("e/f", "1"), ("a/f", "2")])
  file_details.chmod("a/dir", 0)
  file_details.chmod("a/f", 0)
  found = scan("e", "a")
  expect found.differing == []
  expect skipped(found) == [
    "dir: can't be read in the actual folder: access is denied",
    "f: can't be read in the actual folder: access is denied",
  ]
}

test "links, and files that became folders, are set aside" {
  put([("e/x", "1"), ("a/x/y", "2"), ("e/dir/f", "1")])
  file_details.make_symlink("x", "a/dir")
  found = scan("e", "a")
  expect found.differing == []
  expect skipped(found)
    == ["dir: a link or a special file", "x: a file on one side and a folder on the other"]
}

test "what a killed write left behind is pointed out" {
  put([("e/d/.snapreview-00", "x"), ("a/d/f", "")])
  expect skipped(scan("e", "a")) == ["d/.snapreview-00: left by an interrupted write"]
}

test "a folder that isn't there is a failure" {
  put([("e/x", "1")])
  expect scan("e", "a") fails io.Error { reason: :missing, .. }
}
