// What the real main writes while others use the folders, or while the disk fails.
import file_details
import io
import server/scenarios { main_host, read_file, remove_file, write_file }
import ./changed_files { Versions }
import ./disks { DiskKind }
import ./machine {
  at_each_operation, finish, on_machine, press, press_with_failing_call, screen, start_review,
  use_machine_disk, with_folders,
}
import ./samples { two_files, versions }

// The file f is to be replaced, deleted or created.
fn changes_to_f() -> List<Versions> {
  [versions("f", "1", "2"), versions("f", "1", none), versions("f", none, "2")]
}

// What the actual folder may come to hold for the snapshot d/f, and why its deletion is refused.
table Later         | refusal: Str? {
  same_output       | "actual output has appeared"
  empty_output      | "actual output has appeared"
  unreadable_output | "actual output has appeared"
  folder            | "actual output has appeared"
  pipe              | "actual output has appeared"
  broken_link       | "actual output has appeared"
  closed_parent     | "actual output can't be checked"
  linked_parent     | "actual output can't be checked"
  no_top            | "actual output can't be checked"
  file_as_top       | "actual output can't be checked"
  other_output      | none
  no_parent         | none
  file_as_parent    | none
}

// Makes the folder a afresh, as a test runner may.
fn Later.make(self) {
  io.remove_tree("a")
  io.make_folders("a/d")
  if self is :linked_parent | :no_parent | :file_as_parent { io.remove("a/d") }
  if self is :no_top | :file_as_top { io.remove_tree("a") }
  if self is :same_output | :unreadable_output { io.save("a/d/f", "one") }
  match self {
    :empty_output => io.save("a/d/f", "")
    :unreadable_output => file_details.chmod("a/d/f", 0)
    :folder => io.make_folders("a/d/f")
    :pipe => file_details.make_pipe("a/d/f", 0o644)
    :broken_link => file_details.make_symlink("nowhere", "a/d/f")
    :closed_parent => file_details.chmod("a/d", 0)
    :linked_parent => file_details.make_symlink("nowhere", "a/d")
    :file_as_top => io.save("a", "")
    :other_output => io.save("a/d/g", "one")
    :file_as_parent => io.save("a/d", "")
    :same_output | :no_top | :no_parent => {}
  }
}

test "of two reviews that write one file at once, one wins and the other says so" with scenarios {
  with_folders(two_files(), () => {
    use_machine_disk(each(DiskKind.local, :nfs))
    (first, second) = (start_review(), start_review())
    paused = at_each_operation(80, first, "awqd", () => second.type_text("jawqd"))
    if paused is none { second.type_text("jawqd") }

    expect first.wait_for_exit(1m) == 1 and second.wait_for_exit(1m) == 1
    first_lost = first.stdout().contains("altered since it was shown")
    expect first_lost != second.stdout().contains("altered since it was shown")
    expect read_file("e/2.snap") == if first_lost { "color is 6\n" } else { "colour is 5\n" }
  })
}

test "an edit survives at whatever moment of a write it comes" with scenarios {
  with_folders([each(changes_to_f())], () => {
    use_machine_disk(each(DiskKind.all))
    process = start_review()
    edited = at_each_operation(50, process, "awqd", () => write_file("e/f", "mine"))
    expect read_file("e/f") == if edited is none { read_file("a/f") } else { "mine" }
    expect main_host()
      .edit_disk(disk => not disk.files.any((name, _) => name.contains(".snapreview")))
  })
}

test "of two files that were altered, the screen names the first, and the list both"
    with scenarios {
  with_folders([0, 1, 2].map(i => versions("{i}.snap", "color\n", "colour\n")), () => {
    process = start_review()
    for i in [0, 2] { write_file("e/{i}.snap", "mine") }
    press(process, "aw")
    expect screen(process)
      .contains("Wrote 1 file. Not written: 0.snap: altered since it was shown (and 1 more)")

    expect finish(process, "qd") == 1
    expect [0, 1, 2].map(i => read_file("e/{i}.snap")) == ["mine", "colour\n", "mine"]
    status = "accepted but not written (altered since it was shown)"
    expect process.stdout()
      == [0, 2].map(i => "e/{i}.snap:1: {status}: “color” → “colour”\n").join("")
  })
}

test "another hard link to a snapshot keeps the old text" with scenarios {
  with_folders([versions("0.snap", "color\n", "colour\n")], () => {
    on_machine(() => file_details.make_hard_link("e/0.snap", "other"))
    expect finish(start_review(), "awq") == 0
    expect read_file("e/0.snap") == "colour\n" and read_file("other") == "color\n"
  })
}

test "what was shown is written, though output changes or arrives meanwhile" with scenarios {
  with_folders([versions("0.snap", "color\n", "colour\n")], () => {
    process = start_review()
    write_file("a/0.snap", "newer\n")
    write_file("a/late.snap", "late\n")
    expect finish(process, "awq") == 0 and process.stdout() == ""
    expect read_file("e/0.snap") == "colour\n"
    on_machine(() => { expect io.list_names("e") == ["0.snap"] })
  })
}

test "exit code 0 means a match, even after a write that failed partway" with scenarios {
  with_folders([each(changes_to_f())], () => {
    process = start_review()
    press(process, "aw")

    // The write that takes the change back fails, perhaps after it has changed the file.
    press_with_failing_call(process, "rw")

    code = finish(process, "awq")
    expect code == if read_file("e/f") == read_file("a/f") { 0 } else { 1 }
    expect process.stdout().starts_with("e/f:") == (code == 1)
  })
}

test "a snapshot whose output comes late isn't deleted until that has gone again" with scenarios {
  with_folders([versions("late.snap", "one", none), versions("x.snap", "color", "colour")], () => {
    process = start_review()
    write_file("a/late.snap", "one")
    press(process, "aaw")
    expect read_file("e/late.snap") == "one" and read_file("e/x.snap") == "colour"

    if each(true, false) {
      expect finish(process, "qd") == 1 and process.stdout().lines().size == 1
      expect process.stdout()
        .starts_with("e/late.snap:1: accepted but not written (actual output has appeared)")
    } else {
      remove_file("a/late.snap")
      expect finish(process, "wq") == 0 and process.stdout() == ""
      expect read_file("e/late.snap") is none
    }
  })
}

test "a snapshot is deleted if the actual folder is empty, but not if it has gone" with scenarios {
  with_folders([versions("sub/old.snap", "one", none)], () => {
    process = start_review()
    if each(true, false) {
      expect finish(process, "awq") == 0 and read_file("e/sub/old.snap") is none
    } else {
      on_machine(() => io.remove("a"))
      expect finish(process, "awqd") == 1 and read_file("e/sub/old.snap") == "one"
      expect process.stdout().contains("accepted but not written (actual output can't be checked)")
    }
  })
}

test "a snapshot is deleted only by a write that finds it still has no output" with scenarios {
  with_folders([versions("d/f", "one", none), versions("g", "1", "2")], () => {
    process = start_review()
    press(process, each("aa", "aawuuwaa"))  // What an earlier write found doesn't count.
    later = each(Later.all)
    on_machine(() => later.make())
    code = finish(process, "wqd")

    expect read_file("e/g") == "2"  // What was shown is written, though that output has gone.
    if later.refusal is some(reason) {
      expect code == 1 and read_file("e/d/f") == "one"
      expect process.stdout().starts_with("e/d/f:1: accepted but not written ({reason})")
    } else {
      expect code == 0 and read_file("e/d/f") is none
    }
  })
}

test "a disk that fails at any call never makes late output look absent" with scenarios {
  with_folders([versions("d/f", "one", none)], () => {
    process = start_review()
    write_file("a/d/f", "one")
    press_with_failing_call(process, "aw")
    expect finish(process, "qd") == 1 and read_file("e/d/f") == "one"
  })
}

test "taking back a new file removes it, though its actual output is there" with scenarios {
  with_folders([versions("new.snap", none, "one")], () => {
    process = start_review()
    press(process, "aw")
    expect read_file("e/new.snap") == "one"
    expect finish(process, "uwq") == 1 and read_file("e/new.snap") is none
  })
}

test "taking back a new file leaves the folder that was made for it" with scenarios {
  with_folders([versions("sub/new.snap", none, "hello\n")], () => {
    process = start_review()
    expect finish(process, "awuwq") == 1
    expect process.stdout() == "e/sub/new.snap:1: undecided: new file “hello↵”\n"
    on_machine(() => { expect io.list_names("e/sub") == [] })
  })
}

test "undoing a written deletion restores the permissions" with scenarios {
  with_folders([versions("private.snap", "one", none), versions("run.snap", "two", none)], () => {
    modes = [("private.snap", 0o600), ("run.snap", 0o755)]
    on_machine(() => for (name, mode) in modes { file_details.chmod("e/{name}", mode) })
    process = start_review()
    press(process, "aw")
    expect read_file("e/private.snap") is none and read_file("e/run.snap") is none

    expect finish(process, "uwq") == 1
    expect read_file("e/private.snap") == "one" and read_file("e/run.snap") == "two"
    on_machine(
      () => for (name, mode) in modes {
        expect file_details.metadata("e/{name}", follow: false)?.mode == mode
      }
    )
  })
}
