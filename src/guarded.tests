import file_details
import system { FakeDisk, OpenFile }
import unix { FileControl }

with Fs, Disk, FileInfo, FileControl = FakeDisk.new()

// What is asked of the file e/f.
table Job   | seen: Str? | wanted: Str? {
  overwrite | "old"      | "new"
  delete    | "old"      | none
  create    | none       | "new"
}

fn Job.prepare(self) {
  io.make_folders("e")
  if @seen is some(text) { io.save("e/f", text) }
}

fn Job.run(self) {
  change(
    Folder.open_to_edit("e"),
    "f",
    @seen.map(text => text.bytes),
    @wanted.map(text => text.bytes),
  )
}

fn under_name() -> Text? { Fs.files.get("e/f").map(bytes => bytes.utf8_lossy()) }

fn spares() -> List<Text> {
  Fs.files.filter((name, _) => name.contains(spare_prefix)).map((_, bytes) => bytes.utf8_lossy())
}

// Saves the next of its edits as e/f just before each step that moves a file. A new file isn't
// moved into place, so main.tests has its race.
type Editor { edits: List<Text> }

fn Editor.save_next(edit self) {
  if not @edits.is_empty() { Fs.files["e/f"] = @edits.remove(0).into_bytes() }
}

Editor is FileControl {
  fn swap_in(edit self, a: OpenFile, from: [u8], b: OpenFile, to: [u8]) -> FileControl.swap_in {
    @save_next()
    FileControl.swap_in(a, from, b, to)
  }

  fn rename_new_in(
    edit self,
    a: OpenFile,
    from: [u8],
    b: OpenFile,
    to: [u8],
  ) -> FileControl.rename_new_in {
    @save_next()
    FileControl.rename_new_in(a, from, b, to)
  }

  forward reopen,
    check_write_access_in,
    open_append,
    append,
    set_crash_log,
    set_crash_file,
    make_pipe_in,
    remove_in,
    remove_folder_in,
    link_in,
    symlink_in,
    any_link_in,
    chmod_in,
    chown_in,
    set_times_in,
    flock,
    sync_filesystem,
    send_to_drive,
    set_attribute,
    clone_file
}

test "an edit that comes after the first check is left under its name" {
  job = each(Job.overwrite, :delete)
  job.prepare()
  with FileControl = Editor { edits: ["mine"] } {
    expect job.run() fails io.Error { reason: :changed, .. }
  }

  expect under_name() == "mine" and spares() == []
}

test "of two edits, one of which comes as the other is put back, neither is lost" {
  job = each(Job.overwrite, :delete)
  job.prepare()
  with FileControl = Editor { edits: ["first", "second"] } {
    expect job.run() fails io.Error { reason: :changed, .. }
  }

  expect (spares() + [try under_name()]).sorted() == ["first", "second"]
}

test "an edit isn't lost if the disk also fails, at whatever call" {
  job = each(Job.overwrite, :delete)
  job.prepare()
  call = each(0..=60)
  Disk.failing_calls = [call]
  var editor = Editor { edits: ["mine"] }
  with FileControl = edit editor { expect job.run() fails io.Error { .. } }
  if call == 60 { expect not Disk.failing_calls.is_empty() }  // So no call was left out.

  if editor.edits.is_empty() {
    expect under_name() == "mine" or spares() == ["mine"]
  } else {
    expect under_name() == "old"
  }
}

test "a file that's open for writing is refused" {
  job = each(Job.overwrite, :delete)
  job.prepare()
  _open = io.open_to_write("e/f")
  expect job.run() fails io.Error { reason: :busy, .. }
  expect under_name() == "old" and spares() == []
}

test "a read-only file is neither replaced nor deleted" {
  job = each(Job.overwrite, :delete)
  job.prepare()
  file_details.chmod("e/f", 0o444)
  expect job.run() fails io.Error { reason: :denied, .. }
  expect under_name() == "old" and spares() == []
}

test "a disk that fails at any call leaves a whole file, and isn't taken for an edit" {
  job = each(Job.all)
  Fs.supports_swaps = each(true, false)
  job.prepare()
  call = each(0..=60)
  Disk.failing_calls = [call]
  job.run() catch e {
    expect call < 60  // So no call was left out.
    expect e.reason is not :changed
    expect under_name() == job.seen or under_name() == job.wanted
    return
  }

  expect under_name() == job.wanted and spares() == []
}
