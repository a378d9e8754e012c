import file_details
import system { FakeDisk }
import ./changed_files { Versions }
import ./disks { DiskKind, use_disk }
import ./folders
import ./review { Verdict }
import ./samples { SampleFile, color_files, review_of, versions, versions_of }

with Fs, Disk, FileInfo, FileControl = FakeDisk.new()

// Puts the expected files in the folder e, and the actual ones in a.
fn start(files: [Versions]) -> Review {
  io.make_folders("e")
  io.make_folders("a")
  for file in files {
    if file.expected is some(contents) { Fs.files["e/{file.name}"] = contents }
    if file.actual is some(contents) { Fs.files["a/{file.name}"] = contents }
  }

  review_of(copy files)
}

fn on_disk(name: Str) -> List<u8>? { copy try Fs.files.get("e/{name}") }

fn expected_paths() -> List<Text> { Fs.files.keys().filter(path => path.starts_with("e/")) }

fn accept_all(edit review: Review) {
  for number in 0..review.comparison.groups.size { review.decide(:group(number), :accepted) }
}

fn every_kind() -> List<Versions> {
  [versions("edit", "a", "b"), versions("gone", "x", none), versions("new/deep/file", none, "y")]
}

test "a file is written in stages, and a written passage can be taken back" {
  var review = start(color_files())
  review.decide(:group(0), :accepted)
  expect write_accepted(edit review, "e", "a") == Outcome { written: 2 }
  expect on_disk("sub/b.snap") == "colour is 5\nend colour\n".bytes

  review.decide(:group(1), :accepted)
  expect write_accepted(edit review, "e", "a") == Outcome { written: 1 }
  expect on_disk("sub/b.snap") == "colour is 6\nend colour\n".bytes

  review.decide(:group(0), :rejected)
  expect write_accepted(edit review, "e", "a") == Outcome { written: 2 }
  expect on_disk("sub/b.snap") == "color is 6\nend color\n".bytes
}

test "a file that was altered is left alone, and the others are written" {
  Fs.supports_swaps = each(true, false)
  files = every_kind()
  altered = each(0..3)
  var review = start(files)
  accept_all(edit review)
  Fs.files["e/{files[altered].name}"] = copy "z".bytes
  expect write_accepted(edit review, "e", "a")
    == Outcome { written: 2, refused: Map.of_pairs([(altered, "altered since it was shown")]) }
  for i, file in files {
    expect on_disk(file.name) == if i == altered { some(copy "z".bytes) } else { file.actual }
  }

  expect review.files_to_write() == [altered]
}

test "a file that was altered after a write is left alone by the next" {
  var review = start(color_files())
  review.decide(:group(0), :accepted)
  _ = write_accepted(edit review, "e", "a")
  io.save("e/sub/b.snap", "color is 5\nend color\n")  // as a checkout would
  review.decide(:group(1), :accepted)
  expect write_accepted(edit review, "e", "a").refused.has(1)
  expect on_disk("sub/b.snap") == "color is 5\nend color\n".bytes
}

test "a file that was deleted isn't brought back" {
  var review = start(every_kind())
  accept_all(edit review)
  io.remove("e/edit")
  expect write_accepted(edit review, "e", "a").refused.get(0) == "altered since it was shown"
  expect on_disk("edit") is none
}

test "a write that fails can be tried again, and keeps the file's permissions" {
  var review = start([versions("f", "a", "b")])
  file_details.chmod("e/f", 0o750)
  accept_all(edit review)
  Fs.free_bytes = 0
  expect write_accepted(edit review, "e", "a").refused.get(0) is some(why)
    and why.starts_with("can't be written")
  expect on_disk("f") == "a".bytes
  Fs.free_bytes = 1 << 20
  expect write_accepted(edit review, "e", "a") == Outcome { written: 1 }
  expect file_details.metadata_of(io.open("e/f")).mode & 0o777 == 0o750
}

test "a read-only file is refused" {
  var review = start([versions("f", "a", "b")])
  file_details.chmod("e/f", 0o444)
  accept_all(edit review)
  expect write_accepted(edit review, "e", "a").refused.get(0)
    == "can't be written: access is denied"
  expect expected_paths() == ["e/f"] and on_disk("f") == "a".bytes
}

test "a power cut leaves each file old or new" {
  kind = each(DiskKind.all)
  use_disk(kind)
  files = every_kind()
  for file in files {
    if file.expected is some(contents) {
      io.make_folders("e")
      io.save("e/{file.name}", contents)
    }
  }

  io.make_folders("a")
  var review = review_of(files)
  accept_all(edit review)
  changes = each(0..=30)
  Disk.power_loss_after = changes
  outcome = write_accepted(edit review, "e", "a")
  if changes == 30 { expect outcome.written == 3 }  // So no moment was left out.

  Disk.restart(each(0..4))
  listed = folders.scan("e", "a").skipped.filter(entry => entry.name.starts_with(".snapreview-"))
  for i, file in files {
    is_aside = not kind.swaps
      and on_disk(file.name) is none
      and listed.any(entry => on_disk(entry.name) == file.expected)
    expect on_disk(file.name) == file.actual
      or ((on_disk(file.name) == file.expected or is_aside) and outcome.refused.has(i))
  }
}

test "groups accepted in any order end as the actual files" (
  samples: List<SampleFile>,
  choices: List<u8>,
) {
  files = versions_of(samples)
  var review = start(files)
  group_count = review.comparison.groups.size
  for choice in choices.first_items(min(group_count, 4)) {
    review.decide(:group(choice % group_count), :accepted)
    expect write_accepted(edit review, "e", "a").refused.is_empty()
  }

  accept_all(edit review)
  expect write_accepted(edit review, "e", "a").refused.is_empty()
  for file in files { expect on_disk(file.name) == file.actual }
}

test "a snapshot whose name gains a capital is renamed on a disk that ignores case" {
  Fs.ignores_case = true
  var review = start([versions("Login", none, "new"), versions("login", "old", none)])
  accept_all(edit review)
  expect write_accepted(edit review, "e", "a") == Outcome { written: 2 }
  expect expected_paths() == ["e/Login"]
}

test "any rename is written at once, and so is taking it back" {
  Fs.ignores_case = each(true, false)
  names = ["a", "A", "b", "d/a", "d/A"]
  (from, to) = (each(names), each(names))
  if from == to { return }
  var review = start([versions(from, "old", none), versions(to, none, "new")])

  accept_all(edit review)
  expect write_accepted(edit review, "e", "a") == Outcome { written: 2 }
  expect expected_paths() == ["e/{to}"] and on_disk(to) == "new".bytes

  while review.undo() is not none {}
  expect write_accepted(edit review, "e", "a") == Outcome { written: 2 }
  expect expected_paths() == ["e/{from}"] and on_disk(from) == "old".bytes
}

test "late output isn't taken for a rename, however it's spelled" {
  Fs.ignores_case = each(true, false)
  (shown, late) = if Fs.ignores_case { ("other", "Login") } else { ("Login", "login") }
  var review = start([versions(shown, none, "new"), versions("login", "old", none)])
  accept_all(edit review)
  io.save("a/{late}", "old")
  expect write_accepted(edit review, "e", "a").refused.values() == ["actual output has appeared"]
  expect on_disk("login") == "old".bytes
}

// The modes of all that's in the folder e, spares too.
fn modes() -> List<Int> {
  io.list_names("e").filter_map(name => file_details.metadata("e/{name}", follow: false)?.mode)
}

fn write_and_take_back(edit review: Review) {
  for verdict in [Verdict.accepted, :rejected] {
    review.decide(:group(0), verdict)
    expect write_accepted(edit review, "e", "a") == Outcome { written: 1 }
  }
}

test "a deletion can be taken back on a disk whose permissions are fixed" {
  Fs.fixed_mode = 0o755
  _ = start([])
  io.save("e/f", "old")
  var review = review_of([versions("f", "old", none)])
  write_and_take_back(edit review)
  expect on_disk("f") == "old".bytes and modes() == [0o755]
}

test "a file that's taken back has the permissions that it last had, and never more" (
  first: u16,
  second: u16,
  umask: u8,
  kind: DiskKind,
) {
  use_disk(kind)
  Fs.ignores_modes = true  // Root can delete a file of any mode.
  Fs.default_umask = umask & 0o77
  var review = start([versions("f", "secret", each(none, some("other")))])
  file_details.chmod("e/f", Int(first) & 0o777)
  write_and_take_back(edit review)

  mode = Int(second) & 0o777
  file_details.chmod("e/f", mode)
  changes = each(0..=30)
  Fs.snapshot_at = changes
  write_and_take_back(edit review)
  expect on_disk("f") == "secret".bytes and modes() == [mode]
  if Fs.has_snapshot() {
    expect changes < 30  // So no moment was left out.
    with Fs, Disk, FileInfo, FileControl = Fs.at_snapshot() {
      expect modes().all(found => (found | mode) == mode)
    }
  }
}

test "a deletion that couldn't be taken back at first still gets its permissions" {
  use_disk(each(DiskKind.all))
  var review = start([versions("f", "secret", none)])
  file_details.chmod("e/f", 0o660)
  accept_all(edit review)
  _ = write_accepted(edit review, "e", "a")
  _ = review.undo()

  call = each(0..=40)
  Disk.failing_calls = [call]
  _ = write_accepted(edit review, "e", "a")
  unused = replace(edit Disk.failing_calls, [])
  if call == 40 { expect not unused.is_empty() }  // So no call was left out.

  _ = write_accepted(edit review, "e", "a")
  expect on_disk("f") == "secret".bytes and modes() == [0o660]
}

test "a new snapshot has the usual permissions" {
  var review = start([versions("f", none, "new")])
  accept_all(edit review)
  _ = write_accepted(edit review, "e", "a")
  expect modes() == [0o644]
}

test "what an interrupted save left is untouched when that same file is written" {
  var review = start([versions("f", none, "new")])
  changes = each(0..=10)
  Fs.snapshot_at = changes
  io.save("e/f", "unfinished")
  if not Fs.has_snapshot() { return }
  expect changes < 10  // So no moment was left out.

  with Fs, Disk, FileInfo, FileControl = Fs.at_snapshot() {
    Fs.kill_process()
    left = copy Fs.files
    accept_all(edit review)
    _ = write_accepted(edit review, "e", "a")
    expect Fs.files.has("e/f") and left.all((path, bytes) => Fs.files.get(path) == bytes)
  }
}
