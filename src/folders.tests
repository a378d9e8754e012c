import file_details
import system { FakeDisk }
import ./samples { versions }

with Fs, Disk, FileInfo, FileControl = FakeDisk.new()

fn put(files: [(Str, Str)]) {
  for (name, text) in files { Fs.files[name] = copy text.bytes }
}

fn skipped(found: Scan) -> List<Text> { found.skipped.map(entry => "{entry.name}: {entry.reason}") }

test "files are paired by name, in all subfolders" {
  put([
    ("e/same", "1"),
    ("a/same", "1"),
    ("e/x/y", "1"),
    ("a/x/y", "2"),
    ("e/old", "o"),
    ("a/n/ew", ""),
  ])
  expect scan("e", "a") == Scan {
    differing: [versions("n/ew", none, ""), versions("old", "o", none), versions("x/y", "1", "2")],
    equal_count: 1,
  }
}

test "a repository's own files aren't snapshots" {
  put([("e/.git/HEAD", "x"), ("e/sub/.git", "x"), ("a/.hidden", "x")])
  expect scan("e", "a") == Scan { differing: [versions(".hidden", none, "x")] }
}

test "what can't be read isn't taken for missing" {
  put([("e/dir/f", "1"), ("a/dir/f", "1"), ("e/f", "1"), ("a/f", "2")])
  file_details.chmod("a/dir", 0)
  file_details.chmod("a/f", 0)
  found = scan("e", "a", failures_only: each(false, true))
  expect found.differing == [] and found.equal_count == 0
  expect skipped(found) == [
    "dir: can't be read in the actual folder: access is denied",
    "f: can't be read in the actual folder: access is denied",
  ]
}

test "links, and files that became folders, are set aside" {
  put([("e/x", "1"), ("a/x/y", "2"), ("e/dir/f", "1")])
  file_details.make_symlink("x", "a/dir")
  found = scan("e", "a")
  expect found.differing == []
  expect skipped(found)
    == ["dir: a link or a special file", "x: a file on one side and a folder on the other"]
}

test "what a killed write left behind is pointed out" {
  put([("e/d/.snapreview-00", "x"), ("a/d/f", "")])
  expect skipped(scan("e", "a")) == ["d/.snapreview-00: left by an interrupted write"]
}

test "a folder that isn't there is a failure" {
  put([("e/x", "1")])
  expect scan("e", "a") fails io.Error { reason: :missing, .. }
}

// What one side has under the name n. A folder may have a file in it.
type Entry = absent | file(Str) | link | empty_folder | folder_with(Str)

fn every_entry() -> List<Entry> {
  [:absent, :file(""), :file("1"), :link, :empty_folder, :folder_with(""), :folder_with("1")]
}

fn Entry.make(self, side: Str) {
  io.make_folders("./{side}")
  match self {
    :absent => {}
    :file(text) => put([("{side}/n", text)])
    :link => file_details.make_symlink("elsewhere", "./{side}/n")
    :empty_folder => io.make_folders("./{side}/n")
    :folder_with(text) => put([("{side}/n/f", text)])
  }
}

fn Entry.text_at(self, name: Str) -> Str? {
  match (self, name) {
    (:file(text), "n") | (:folder_with(text), "n/f") => text
    else => none
  }
}

test "whatever two folders hold under a name, it's compared or else set aside" {
  (expected, actual) = (each(every_entry()), each(every_entry()))
  expected.make("e")
  actual.make("a")
  failures_only = each(false, true)
  found = scan("e", "a", failures_only)

  sides = [expected, actual]
  has_file = sides.any(side => side is :file(_))
  has_folder = sides.any(side => side is :empty_folder | :folder_with(_))
  if sides.has(:link) or (has_file and has_folder) {
    expect found.skipped.map(entry => copy entry.name) == ["n"]
    expect found.differing == [] and found.equal_count == 0
    return
  }

  name = if has_file { "n" } else { "n/f" }
  (before, after) = (expected.text_at(name), actual.text_at(name))
  has_passed = failures_only and after is none
  expect found
    == if before != after and not has_passed {
      Scan { differing: [versions(name, before, after)] }
    } else {
      Scan { equal_count: if before is none { 0 } else { 1 } }
    }
}

test "a disk that fails at any call never makes a file look new, missing or unchanged" {
  put([("e/d/f", "1"), ("a/d/f", "2"), ("e/g", "1"), ("a/g", "2")])
  (call, failures_only) = (each(0..=40), each(false, true))
  Disk.failing_calls = [call]
  found = scan("e", "a", failures_only) catch _ { return }    // The review doesn't start.
  if call == 40 { expect not Disk.failing_calls.is_empty() }  // So no call was left out.

  compared =
    ["d/f", "g"].filter(name => not found.skipped.any(entry => name.starts_with(entry.name)))
  expect found.differing == compared.map(name => versions(name, "1", "2"))
  expect found.equal_count == 0
}

test "whatever an interrupted write left, on either side, gets one line" {
  name =
    each("", "d/") + each(".snapreview-00", ".partial-tree-of-site", ".f.4dd5aa18e606742e.saving~")
  io.make_folders("e")
  io.make_folders("a")
  var is_there = false
  for side in ["e", "a"] {
    below = each(none, some(""), some("/inner/f")) else continue
    put([("{side}/{name}{below}", each("same", side))])
    top: Path = "./{side}"
    if each(false, true) { file_details.chmod(try top.inside(name), 0) }
    is_there = true
  }

  expect scan("e", "a") == Scan {
    skipped: if is_there {
      [NotCompared { name, reason: "left by an interrupted write" }]
    } else {
      []
    },
  }
}

test "no name but .git can differ unmentioned" (choices: List<u8>) {
  parts = [".git", ".partial-tree-of-", ".snapreview-", ".f", ".4dd5aa18e606742e", ".saving~", "x"]
  name = choices.first_items(3).map(choice => parts[choice % parts.size]).join("")
  if name.is_empty() { return }
  put([("e/{name}", "1"), ("a/{name}", "2")])
  found = scan("e", "a")
  expect found.differing.size + found.skipped.size == if name == ".git" { 0 } else { 1 }
}

test "a name that can't be compared hasn't passed, though it has no output" {
  put([("e/.snapreview-00", "1"), ("e/closed", "1"), ("e/sub/passed", "1"), ("a/.git", "")])
  file_details.chmod("e/closed", 0)
  found = scan("e", "a", failures_only: true)
  expect found.differing == [] and found.equal_count == 1
  expect skipped(found) == [
    ".snapreview-00: left by an interrupted write",
    "closed: can't be read in the expected folder: access is denied",
  ]
}
