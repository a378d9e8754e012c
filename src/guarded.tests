import file_details
import system { At, FakeDisk, OpenFile }
import unix { FileControl }
import ./disks { DiskKind, use_disk }

with Fs, Disk, FileInfo, FileControl = FakeDisk.new()

// What is asked of the file e/f.
table Job   | seen: Str? | wanted: Str? {
  overwrite | "old"      | "new"
  delete    | "old"      | none
  create    | none       | "new"
}

fn Job.prepare(self) {
  io.make_folders("e")
  if @seen is some(text) { io.save("e/f", text) }
}

fn Job.run(self) {
  _ = change(
    Folder.open_to_edit("e"),
    "f",
    @seen.map(text => text.bytes),
    @wanted.map(text => text.bytes),
    permissions: none,
  )
}

fn under_name() -> Text? { Fs.files.get("e/f").map(bytes => bytes.utf8_lossy()) }

fn spares() -> List<Text> {
  Fs.files.filter((name, _) => name.contains(spare_prefix)).map((_, bytes) => bytes.utf8_lossy())
}

// Saves the next of its edits as e/f just before each step that moves a file, once it has let some
// steps pass.
type Editor { edits: List<Text>, steps_to_pass: Size = 0 }

port Edits {
  save_next()
}

Editor is Edits {
  fn save_next(edit self) {
    if @steps_to_pass > 0 {
      @steps_to_pass -= 1
    } else if not @edits.is_empty() {
      // As most editors do, it gives the name to a new file. The disk's faults aren't meant for it.
      faults = replace(edit Disk.failing_calls, [])
      Fs.files["draft"] = @edits.remove(0).into_bytes()
      expect Fs.rename(:path("draft"), :path("e/f")) is :done
      Disk.failing_calls = faults
    }
  }
}

// A disk that gives the editor its turns.
type SharedDisk { kind: DiskKind }

SharedDisk is Fs {
  fn rename(self, from: At, to: At) -> Fs.rename {
    Edits.save_next()
    Fs.rename(from, to)
  }

  forward begin, read, write, list, list_with_stat, stat_path, prefetch, mkdir, mkdir_above, remove
}

SharedDisk is FileControl {
  fn swap_in(self, a: OpenFile, from: [u8], b: OpenFile, to: [u8]) -> FileControl.swap_in {
    if @kind.swaps { Edits.save_next() }
    FileControl.swap_in(a, from, b, to)
  }

  fn rename_new_in(
    self,
    a: OpenFile,
    from: [u8],
    b: OpenFile,
    to: [u8],
  ) -> FileControl.rename_new_in {
    Edits.save_next()
    if @kind.renames_new or not @kind.links { return FileControl.rename_new_in(a, from, b, to) }

    // On NFS this is two steps, though the fake disk takes both at once.
    if FileControl.link_in(a, from, b, to) is :failed(reason) { return :failed(reason) }
    Edits.save_next()
    if FileControl.remove_in(a, from) is :failed(reason) { :failed(reason) } else { :done }
  }

  forward reopen,
    check_write_access_in,
    open_append,
    append,
    set_crash_log,
    set_crash_file,
    make_pipe_in,
    remove_in,
    remove_folder_in,
    link_in,
    symlink_in,
    any_link_in,
    chmod_in,
    chown_in,
    set_times_in,
    flock,
    sync_filesystem,
    send_to_drive,
    set_attribute,
    clone_file
}

fn Job.run_beside(self, edit editor: Editor, kind: DiskKind) {
  use_disk(kind)
  with Edits = edit editor {
    with Fs = SharedDisk { kind }, FileControl = SharedDisk { kind } { @run() }
  }
}

test "an edit that comes after the first check is left under its name" {
  job = each(Job.overwrite, :delete)
  job.prepare()
  var editor = Editor { edits: ["mine"] }
  expect job.run_beside(edit editor, each(DiskKind.all)) fails io.Error { reason: :changed, .. }
  expect under_name() == "mine" and spares() == []
}

test "an edit keeps its name on any disk, before whichever step of a move it comes" {
  job = each(Job.all)
  job.prepare()
  steps_to_pass = each(0..=4)
  var editor = Editor { edits: ["mine"], steps_to_pass }
  job.run_beside(edit editor, each(DiskKind.all)) catch e { expect e.reason is :changed }
  if steps_to_pass == 4 { expect editor.edits == ["mine"] }  // So no step was left out.

  expect under_name() == if editor.edits.is_empty() { "mine" } else { job.wanted }
  expect spares() == []
}

test "of two edits, one of which comes as the other is put back, neither is lost" {
  job = each(Job.overwrite, :delete)
  job.prepare()
  var editor = Editor { edits: ["first", "second"] }
  expect job.run_beside(edit editor, each(DiskKind.all)) fails io.Error { reason: :changed, .. }
  expect (spares() + [try under_name()]).sorted() == ["first", "second"]
}

test "an edit isn't lost if the disk also fails, at whatever call" {
  job = each(Job.overwrite, :delete)
  job.prepare()
  call = each(0..=60)
  Disk.failing_calls = [call]
  var editor = Editor { edits: ["mine"] }
  expect job.run_beside(edit editor, each(DiskKind.all)) fails io.Error { .. }
  if call == 60 { expect not Disk.failing_calls.is_empty() }  // So no call was left out.

  if editor.edits.is_empty() {
    expect under_name() == "mine" or spares() == ["mine"]
  } else {
    expect under_name() == "old"
  }
}

test "a file that's open for writing is refused" {
  job = each(Job.overwrite, :delete)
  job.prepare()
  _open = io.open_to_write("e/f")
  expect job.run() fails io.Error { reason: :busy, .. }
  expect under_name() == "old" and spares() == []
}

test "a read-only file is neither replaced nor deleted" {
  job = each(Job.overwrite, :delete)
  job.prepare()
  file_details.chmod("e/f", 0o444)
  expect job.run() fails io.Error { reason: :denied, .. }
  expect under_name() == "old" and spares() == []
}

test "a disk that fails at any call leaves a whole file, and isn't taken for an edit" {
  job = each(Job.all)
  use_disk(each(DiskKind.all))
  job.prepare()
  call = each(0..=60)
  Disk.failing_calls = [call]
  job.run() catch e {
    expect call < 60  // So no call was left out.
    expect e.reason is not :changed
    expect under_name() == job.seen or under_name() == job.wanted
    return
  }

  expect under_name() == job.wanted and spares() == []
}
