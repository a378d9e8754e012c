// These tests run the real main on a simulated machine with a terminal.
import file_details
import io
import extra/tui
import server/scenarios {
  main_host, write_file, CommandResult, becomes_true, read_file, read_file_bytes, remove_file,
  run_command,
}
import ./changed_files { Versions }
import ./disks { DiskKind }
import ./machine {
  Stop, at_each_operation, at_operation, finish, on_machine, press, press_with_failing_call,
  start_review, use_machine_disk, with_folders,
}
import ./samples { chunk_files, price_files, two_files, versions }

// The file f is to be replaced, deleted or created.
fn changes_to_f() -> List<Versions> {
  [versions("f", "1", "2"), versions("f", "1", none), versions("f", none, "2")]
}

test "what's accepted is written, and the rest is printed" with scenarios {
  with_folders(two_files(), () => {
    process = start_review()
    expect finish(process, "arqw") == 1
    expect process.stdout() == "e/2.snap:1: rejected: “5” → “6”\n"
    expect read_file("e/1.snap") == "colour\n" and read_file("e/2.snap") == "colour is 5\n"

    expect finish(start_review(), "awq") == 0
    expect read_file("e/2.snap") == read_file("a/2.snap")
  })
}

test "a key that closely follows Esc isn't lost" with scenarios {
  with_folders(two_files(), () => { expect finish(start_review(), "\r\x1baawq") == 0 })
}

test "Ctrl-C writes nothing, and still prints the list" with scenarios {
  with_folders(two_files(), () => {
    process = start_review()
    expect finish(process, "a\x03") == 130
    expect process.stdout().starts_with("e/1.snap:1: accepted but not written")
    expect read_file("e/1.snap") == "color\n"
  })
}

test "a signal ends it with nothing written" with scenarios {
  with_folders(two_files(), () => {
    process = start_review()
    process.type_text("a")
    expect becomes_true(1s, () => process.terminal_output().contains("to write"))
    Stop.terminate.send(process)
    expect process.wait_for_exit(1m) == 143 and read_file("e/1.snap") == "color\n"
    expect process.stdout().contains("accepted but not written")
  })
}

test "of two reviews that write one file at once, one wins and the other says so" with scenarios {
  with_folders(two_files(), () => {
    use_machine_disk(each(DiskKind.local, :nfs))
    (first, second) = (start_review(), start_review())
    paused = at_each_operation(80, first, "awqd", () => second.type_text("jawqd"))
    if paused is none { second.type_text("jawqd") }

    expect first.wait_for_exit(1m) == 1 and second.wait_for_exit(1m) == 1
    first_lost = first.stdout().contains("altered since it was shown")
    expect first_lost != second.stdout().contains("altered since it was shown")
    expect read_file("e/2.snap") == if first_lost { "color is 6\n" } else { "colour is 5\n" }
  })
}

test "an edit survives at whatever moment of a write it comes" with scenarios {
  with_folders([each(changes_to_f())], () => {
    use_machine_disk(each(DiskKind.all))
    process = start_review()
    edited = at_each_operation(50, process, "awqd", () => write_file("e/f", "mine"))
    expect read_file("e/f") == if edited is none { read_file("a/f") } else { "mine" }
    expect main_host()
      .edit_disk(disk => not disk.files.any((name, _) => name.contains(".snapreview")))
  })
}

test "a signal in the middle of a write leaves whole files, and a true list" with scenarios {
  with_folders(two_files(), () => {
    process = start_review()
    _ = at_operation(each(1..=50), process, "aawq", () => Stop.terminate.send(process))
    for file in two_files() {
      is_listed = process.stdout().contains("e/{file.name}:")
      expect read_file_bytes("e/{file.name}") == if is_listed { file.expected } else { file.actual }
    }
  })
}

test "Ctrl-C in the middle of a write begins no other file" with scenarios {
  with_folders(two_files(), () => {
    process = start_review()
    _ = at_operation(5, process, "aaw", () => Stop.ctrl_c.send(process))
    expect process.wait_for_exit(1m) == 130
    expect read_file("e/1.snap") == "colour\n" and read_file("e/2.snap") == "color is 5\n"
  })
}

test "a second w doesn't resume a write that Ctrl-C stopped" with scenarios {
  with_folders(two_files(), () => {
    process = start_review()
    _ = at_operation(5, process, "aaww", () => Stop.ctrl_c.send(process))
    expect process.wait_for_exit(1m) == 130 and read_file("e/2.snap") == "color is 5\n"
  })
}

test "whatever was typed ahead, only the file that's under way changes after Ctrl-C" (
  choices: List<u8>,
  operation: u8,
) with scenarios {
  keys = ["w", "qw", "a", "r", "u", "k"]
  typed_ahead = choices.first_items(8).map(choice => keys[choice % keys.size]).join("")
  with_folders(two_files(), () => {
    process = start_review()
    paused = at_operation(1 + operation % 20, process, "aaw{typed_ahead}", () => {
      Stop.ctrl_c.send(process)
      (read_file("e/1.snap"), read_file("e/2.snap"))
    })

    (a, b) = paused else panic("two files take more operations than that")
    expect process.wait_for_exit(1m) is not none
    expect read_file("e/1.snap") == a or read_file("e/2.snap") == b
  })
}

test "Ctrl-C and a signal stop a write at the same file, whenever they come" with scenarios {
  with_folders(two_files(), () => {
    (keys, operation) = (each("aaw", "aaqw"), each(1..=50))
    outcomes = [Stop.ctrl_c, :interrupt].map(stop => {
      for file in two_files() {
        write_file("e/{file.name}", file.expected else panic("it has one"))
      }

      process = start_review()
      paused = at_operation(operation, process, keys, () => stop.send(process))
      if paused is none { process.type_text("q") }
      _ = process.wait_for_exit(1m)
      (process.stdout(), read_file("e/1.snap"), read_file("e/2.snap"))
    })

    expect outcomes[0] == outcomes[1]
  })
}

test "keys that are typed during a write aren't lost" with scenarios {
  with_folders(two_files(), () => {
    process = start_review()
    _ = at_operation(5, process, "aw", () => process.type_text("awq"))
    expect process.exit_code() == 0
  })
}

test "a file that's changed back after it was written is listed" with scenarios {
  with_folders(two_files(), () => {
    process = start_review()
    press(process, "aaw")
    write_file("e/1.snap", "color\n")  // as a checkout would
    expect finish(process, "q") == 1
    expect process.stdout() == "e/1.snap: not compared: changed during the review\n"
  })
}

test "exit code 0 means a match, even after a write that failed partway" with scenarios {
  with_folders([each(changes_to_f())], () => {
    process = start_review()
    press(process, "aw")

    // The write that takes the change back fails, perhaps after it has changed the file.
    press_with_failing_call(process, "rw")

    code = finish(process, "awq")
    expect code == if read_file("e/f") == read_file("a/f") { 0 } else { 1 }
    expect process.stdout().starts_with("e/f:") == (code == 1)
  })
}

test "a name that wasn't compared is listed, though all else is written" with scenarios {
  with_folders(two_files(), () => {
    write_file("e/c", "a file")
    write_file("a/c/d", "in a folder")
    process = start_review()
    expect process.terminal_output().contains("1 not compared")
    expect finish(process, "aawq") == 1
    expect process.stdout() == "e/c: not compared: a file on one side and a folder on the other\n"
    expect read_file("e/2.snap") == read_file("a/2.snap") and read_file("e/c") == "a file"
  })
}

test "folders that match need no terminal" with scenarios {
  with_folders([versions("1.snap", "one", "one"), versions("2.snap", "two", "two")], () => {
    expect run_command("e a")
      == CommandResult { stderr: "2 files unchanged, 0 updated, 0 differences to investigate\n" }
  })
}

test "it says why it can't start" with scenarios {
  with_folders(two_files(), () => {
    for (arguments, reason) in [
      ("e a", "can't use the terminal"),
      ("e nowhere", "no such file or folder"),
      ("e/1.snap a/1.snap", "isn't a folder"),
      ("e ./e", "have to be different"),
      (". a", "inside the other"),
      ("e", "ACTUAL"),
    ] {
      result = run_command(arguments)
      expect result.exit_code == 2 and result.stderr.contains(reason)
    }
  })
}

test "a snapshot whose output comes late isn't deleted until that has gone again" with scenarios {
  with_folders([versions("late.snap", "one", none), versions("x.snap", "color", "colour")], () => {
    process = start_review()
    write_file("a/late.snap", "one")
    press(process, "aaw")
    expect read_file("e/late.snap") == "one" and read_file("e/x.snap") == "colour"

    if each(true, false) {
      expect finish(process, "qd") == 1 and process.stdout().lines().size == 1
      expect process.stdout()
        .starts_with("e/late.snap:1: accepted but not written (actual output has appeared)")
    } else {
      remove_file("a/late.snap")
      expect finish(process, "wq") == 0 and process.stdout() == ""
      expect read_file("e/late.snap") is none
    }
  })
}

test "a snapshot is deleted if the actual folder is empty, but not if it has gone" with scenarios {
  with_folders([versions("sub/old.snap", "one", none)], () => {
    process = start_review()
    if each(true, false) {
      expect finish(process, "awq") == 0 and read_file("e/sub/old.snap") is none
    } else {
      on_machine(() => io.remove("a"))
      expect finish(process, "awqd") == 1 and read_file("e/sub/old.snap") == "one"
      expect process.stdout().contains("accepted but not written (actual output can't be checked)")
    }
  })
}

test "taking back a new file removes it, though its actual output is there" with scenarios {
  with_folders([versions("new.snap", none, "one")], () => {
    process = start_review()
    press(process, "aw")
    expect read_file("e/new.snap") == "one"
    expect finish(process, "uwq") == 1 and read_file("e/new.snap") is none
  })
}

// What the actual folder may come to hold for the snapshot d/f, and why its deletion is refused.
table Later         | refusal: Str? {
  same_output       | "actual output has appeared"
  empty_output      | "actual output has appeared"
  unreadable_output | "actual output has appeared"
  folder            | "actual output has appeared"
  pipe              | "actual output has appeared"
  broken_link       | "actual output has appeared"
  closed_parent     | "actual output can't be checked"
  linked_parent     | "actual output can't be checked"
  no_top            | "actual output can't be checked"
  file_as_top       | "actual output can't be checked"
  other_output      | none
  no_parent         | none
  file_as_parent    | none
}

// Makes the folder a afresh, as a test runner may.
fn Later.make(self) {
  io.remove_tree("a")
  io.make_folders("a/d")
  if self is :linked_parent | :no_parent | :file_as_parent { io.remove("a/d") }
  if self is :no_top | :file_as_top { io.remove_tree("a") }
  if self is :same_output | :unreadable_output { io.save("a/d/f", "one") }
  match self {
    :empty_output => io.save("a/d/f", "")
    :unreadable_output => file_details.chmod("a/d/f", 0)
    :folder => io.make_folders("a/d/f")
    :pipe => file_details.make_pipe("a/d/f", 0o644)
    :broken_link => file_details.make_symlink("nowhere", "a/d/f")
    :closed_parent => file_details.chmod("a/d", 0)
    :linked_parent => file_details.make_symlink("nowhere", "a/d")
    :file_as_top => io.save("a", "")
    :other_output => io.save("a/d/g", "one")
    :file_as_parent => io.save("a/d", "")
    :same_output | :no_top | :no_parent => {}
  }
}

test "a snapshot is deleted only by a write that finds it still has no output" with scenarios {
  with_folders([versions("d/f", "one", none), versions("g", "1", "2")], () => {
    process = start_review()
    press(process, each("aa", "aawuuwaa"))  // What an earlier write found doesn't count.
    later = each(Later.all)
    on_machine(() => later.make())
    code = finish(process, "wqd")

    expect read_file("e/g") == "2"  // What was shown is written, though that output has gone.
    if later.refusal is some(reason) {
      expect code == 1 and read_file("e/d/f") == "one"
      expect process.stdout().starts_with("e/d/f:1: accepted but not written ({reason})")
    } else {
      expect code == 0 and read_file("e/d/f") is none
    }
  })
}

test "a disk that fails at any call never makes late output look absent" with scenarios {
  with_folders([versions("d/f", "one", none)], () => {
    process = start_review()
    write_file("a/d/f", "one")
    press_with_failing_call(process, "aw")
    expect finish(process, "qd") == 1 and read_file("e/d/f") == "one"
  })
}

test "undoing a written deletion restores the permissions" with scenarios {
  with_folders([versions("private.snap", "one", none), versions("run.snap", "two", none)], () => {
    modes = [("private.snap", 0o600), ("run.snap", 0o755)]
    on_machine(() => for (name, mode) in modes { file_details.chmod("e/{name}", mode) })
    process = start_review()
    press(process, "aw")
    expect read_file("e/private.snap") is none and read_file("e/run.snap") is none

    expect finish(process, "uwq") == 1
    expect read_file("e/private.snap") == "one" and read_file("e/run.snap") == "two"
    on_machine(
      () => for (name, mode) in modes {
        expect file_details.metadata("e/{name}", follow: false)?.mode == mode
      }
    )
  })
}

test "the name of an unfinished save is listed, and .git isn't" with scenarios {
  files = [versions(".partial-tree-of-site", "a", "b"), versions(".git/HEAD", "a", "b")]
  with_folders(files, () => {
    result = run_command("e a")
    expect result.exit_code == 1
    expect result.stdout == "e/.partial-tree-of-site: not compared: left by an interrupted write\n"
  })
}

test "accepting two families leaves the one real regression" with scenarios {
  with_folders(chunk_files(), () => {
    process = start_review()
    expect finish(process, "faawq") == 1
    expect process.stdout() == "e/4.snap:1: undecided: “5” → “6”\n"
  })
}

test "a wrong price isn't accepted with those that only gained decimals" with scenarios {
  with_folders(price_files(), () => {
    process = start_review()
    expect finish(process, "farwq") == 1
    for i in 1..=4 { expect read_file("e/{i}.snap") == read_file("a/{i}.snap") }
    expect process.stdout() == "e/5.snap:1: rejected: “244” → “245.00”\n"
  })
}

test "one undo and a write restore all of a family's files" with scenarios {
  with_folders(price_files(), () => {
    process = start_review()
    expect finish(process, "fawfuwq") == 1
    for file in price_files() { expect read_file_bytes("e/{file.name}") == file.expected }

    expect process.stdout().lines().size == 5 and process.stdout().count(": undecided: ") == 5
  })
}

test "an altered file is left alone, and the rest of its family is written" with scenarios {
  with_folders(price_files(), () => {
    process = start_review()
    write_file("e/2.snap", "mine")
    expect finish(process, "fawqd") == 1 and read_file("e/2.snap") == "mine"
    for i in [1, 3, 4] { expect read_file("e/{i}.snap") == read_file("a/{i}.snap") }
    expect process.stdout().lines() == [
      "e/2.snap:1: accepted but not written (altered since it was shown): “70” → “70.00”",
      "e/5.snap:1: undecided: “244” → “245.00”",
    ]
  })
}

const failures_only = "--failures-only e a"

// There are five snapshots, and only the first two have output. The others must be left alone.
fn with_failures(scene: fn()) {
  output = ["colour of item 1\n", "colour of item NaN\n"]
  files = [1, 2, 3, 4, 5].map(i => versions("{i}.snap", "color of item {i}\n", output.get(i - 1)))
  with_folders(files, () => {
    scene()
    for i in 3..=5 { expect read_file("e/{i}.snap") == "color of item {i}\n" }
  })
}

// The numbers of the files that are in the folder a.
fn outputs() -> List<Int> {
  [1, 2, 3, 4, 5].filter(i => read_file("a/{i}.snap") is not none)
}

test "with --failures-only, a snapshot with no output has passed" with scenarios {
  with_failures(() => {
    process = start_review(failures_only)
    expect process.terminal_output().contains("2 files:")
    expect process.terminal_output().contains("Group 1 of 2")
    expect finish(process, "arwq") == 1
    expect process.stdout() == "e/2.snap:1: rejected: “2” → “NaN”\n"
    expect process.terminal_output()
      .contains("3 files unchanged, 2 updated, 1 difference to investigate")
    expect read_file("e/1.snap") == "colour of item 1\n"
    expect read_file("e/2.snap") == "colour of item 2\n"
    expect outputs() == [2] and read_file("a/2.snap") == "colour of item NaN\n"
  })
}

test "without --failures-only, such snapshots make a group, and all output stays" with scenarios {
  with_failures(() => {
    process = start_review()
    expect process.terminal_output().contains("5 files:")
    expect process.terminal_output().contains("Group 1 of 3")
    expect finish(process, "raawq") == 1
    expect process.stdout()
      == [3, 4, 5]
        .map(i => "e/{i}.snap:1: rejected: no actual output (accepting deletes the file)\n")
        .join("")
    expect read_file("a/1.snap") == "colour of item 1\n"
    expect read_file("a/2.snap") == "colour of item NaN\n"
  })
}

test "approved output is removed at q, and a second run finds nothing" with scenarios {
  with_failures(() => {
    process = start_review(failures_only)
    (earlier_keys, last_key) = each(("aaw", "q"), ("aaq", "w"))
    press(process, earlier_keys)
    expect outputs() == [1, 2]
    expect finish(process, last_key) == 0 and process.stdout() == ""
    on_machine(() => { expect io.list_names("a") == [] })
    expect run_command(failures_only)
      == CommandResult { stderr: "5 files unchanged, 0 updated, 0 differences to investigate\n" }
  })
}

test "a file that has a passage on the list keeps its output" with scenarios {
  with_failures(() => {
    (keys, status) = each(
      ("aawuwq", "undecided"),
      ("awaqd", "accepted but not written"),
      ("aawrqd", "rejected but still written"),
    )
    process = start_review(failures_only)
    expect finish(process, keys) == 1 and outputs() == [2]
    expect process.stdout() == "e/2.snap:1: {status}: “2” → “NaN”\n"
  })
}

test "nothing is removed if Ctrl-C or a signal ends the review" with scenarios {
  with_failures(() => {
    process = start_review(failures_only)
    press(process, "aaw")
    stop = each(Stop.ctrl_c, :terminate)
    stop.send(process)
    expect process.wait_for_exit(1m) == stop.exit_code
    expect outputs() == [1, 2] and process.stdout() == ""
    for i in [1, 2] { expect read_file("e/{i}.snap") == read_file("a/{i}.snap") }
  })
}

test "a new snapshot's output is removed, but not its folder, or output that matched"
    with scenarios {
  with_failures(() => {
    for i in [1, 2] { remove_file("a/{i}.snap") }
    write_file("a/3.snap", "color of item 3\n")
    write_file("a/new/6.snap", "hello\n")
    process = start_review(failures_only)
    expect process.terminal_output().contains("Group 1 of 1")
    expect finish(process, "awq") == 0
    expect read_file("e/new/6.snap") == "hello\n" and read_file("a/3.snap") == "color of item 3\n"
    on_machine(() => { expect io.list_names("a/new") == [] })
  })
}

test "output that can't be removed is listed, and the rest is removed" with scenarios {
  with_failures(() => {
    on_machine(() => {
      for side in ["e", "a"] {
        io.make_folders("./{side}/sub")
        io.rename("./{side}/1.snap", "./{side}/sub/1.snap")
      }

      file_details.chmod("a/sub", 0o555)
    })

    (given, shown) = each(("a", "a"), ("./a/", "./a"))
    process = start_review("--failures-only e {given}")
    expect finish(process, "aawq") == 1
    expect process.stdout() == "{shown}/sub/1.snap: not removed: access is denied\n"
    expect process.terminal_output().contains("2 updated, 1 difference to investigate")
    for side in ["e", "a"] {
      expect read_file("{side}/sub/1.snap") == "colour of item 1\n"
    }

    expect read_file("e/2.snap") == "colour of item NaN\n" and outputs() == []
  })
}

test "the help gives both of the things that --failures-only does" with scenarios {
  with_failures(() => {
    help = run_command("--help").stdout.words().list().join(" ")
    for words in ["--failures-only", "no output as passed", "remove from ACTUAL"] {
      expect help.contains(words)
    }
  })
}

test "newer output survives at whatever moment of the removal it comes" with scenarios {
  with_failures(() => {
    process = start_review(failures_only)
    press(process, "arw")
    edited = at_each_operation(70, process, "q", () => write_file("a/1.snap", "newer"))
    expect process.exit_code() == 1
    expect read_file("a/1.snap") == if edited is none { none } else { "newer" }
    on_machine(() => { expect io.list_names("a").size == outputs().size })
    if edited == 1 {
      expect process.stdout().lines() == [
        "e/2.snap:1: rejected: “2” → “NaN”",
        "a/1.snap: not removed: altered since it was shown",
      ]
    }
  })
}

const leave_screen = "\x1b[?1049l"

test "after Ctrl-C or a signal, no removal is begun, and the rest are listed" with scenarios {
  with_failures(() => {
    stop = each(Stop.ctrl_c, :terminate)
    var counts_left = List<Size>()
    loop {
      for i in [1, 2] {
        write_file("e/{i}.snap", "color")
        write_file("a/{i}.snap", "colour")
      }

      process = start_review(failures_only)
      press(process, "aw")
      operation = counts_left.size + 1
      shown = at_operation(operation, process, "q", () => {
        stop.send(process)
        process.terminal_output()
      })

      // The operations that follow are those of the last reading.
      if (shown else panic("the snapshots are read again")).contains(leave_screen) { break }

      expect process.wait_for_exit(1m) == stop.exit_code
      expect process.stdout()
        == outputs().map(i => "a/{i}.snap: not removed: interrupted\n").join("")
      on_machine(() => { expect io.list_names("a").size == outputs().size })
      counts_left.push(outputs().size)
    }

    // Each file takes half of the operations, and is spared by a stop at or before its first.
    expect counts_left.reversed().is_sorted()
    expect counts_left[0] == 2 and counts_left[counts_left.size / 2] == 1
  })
}

test "nothing is removed after Ctrl-C or a signal in a write, though q came first" with scenarios {
  with_failures(() => {
    process = start_review(failures_only)
    press(process, "awa")
    (keys, stop) = (each("qw", "wq"), each(Stop.ctrl_c, :terminate))
    _ = at_operation(5, process, keys, () => stop.send(process))
    expect process.wait_for_exit(1m) == stop.exit_code
    expect outputs() == [1, 2] and read_file("e/2.snap") == read_file("a/2.snap")
  })
}

test "nothing is removed if Ctrl-C arrives together with q" with scenarios {
  with_failures(() => {
    process = start_review(failures_only)
    press(process, "aaw")
    expect finish(process, "q\x03") == 130 and outputs() == [1, 2]
  })
}

// The files 0.snap to 11.snap. N stands for each one's number.
fn dozen(before: Str, after: Str) -> List<Versions> {
  List.filled_by(
    12,
    n => versions("{n}.snap", before.replace("N", "{n}"), after.replace("N", "{n}")),
  )
}

fn all_hold(text: Str) -> Bool {
  every n in 0..12 { read_file("e/{n}.snap") == text.replace("N", "{n}") }
}

const one_field = "\{\n  \"id\": 1\n}\n"
const three_fields = "\{\n  \"id\": 1,\n  \"token\": \"tN\",\n  \"theme\": \"dark\"\n}\n"

test "one of two new last fields gets a line of its own, and its comma" with scenarios {
  with_folders(dozen(one_field, three_fields), () => {
    process = start_review()
    expect process.terminal_output().contains("12×")
    if each(true, false) {
      expect finish(process, "awq") == 1 and process.stdout().lines().size == 12
      expect all_hold("\{\n  \"id\": 1,\n  \"theme\": \"dark\"\n}\n")
    } else {
      expect finish(process, "jawq") == 1
      expect read_file("e/0.snap") == "\{\n  \"id\": 1,\n  \"token\": \"t0\"\n}\n"
    }
  })
}

test "one of two last fields is removed with its line and its comma" with scenarios {
  before = "\{\n  \"owner\": \"heidi\",\n  \"theme\": \"dark\",\n  \"token\": \"tN\"\n}\n"
  with_folders(dozen(before, "\{\n  \"owner\": \"heidi\"\n}\n"), () => {
    process = start_review()
    expect finish(process, "awq") == 1 and process.stdout().lines().size == 12
    expect all_hold("\{\n  \"owner\": \"heidi\",\n  \"token\": \"tN\"\n}\n")
  })
}

test "a line isn't glued to the end of a file that has no final line break" with scenarios {
  odd = versions("odd.snap", "owner: dave", "owner: dave\ntheme: dark\nerror: boom")
  with_folders(dozen("owner: dave", "theme: dark\nowner: dave") + [odd], () => {
    expect finish(start_review(), "awq") == 1
    expect all_hold("theme: dark\nowner: dave") and read_file("e/odd.snap") == "owner: dave"
  })
}

// Accepts the first of two groups, and expects the change in odd.snap to be the second.
fn check_stray(usual: (Str, Str), stray: (Str, Str), rows: [Str]) {
  with_folders(dozen(usual.0, usual.1) + [versions("odd.snap", stray.0, stray.1)], () => {
    process = start_review()
    var pane = tui.Pane.new(80, 24, 0)
    _ = pane.push(process.terminal_output().bytes)
    for text in ["Group 1 of 2", " odd "] + rows { expect pane.frame(0).text().contains(text) }

    expect finish(process, "awq") == 1 and all_hold(usual.1) and read_file("e/odd.snap") == stray.0
    expect process.stdout().lines().size == 1 and process.stdout().starts_with("e/odd.snap:1: ")
  })
}

test "two words that change in the same mark are two groups" with scenarios {
  (usual, stray) = each(
    (("लिखीए\n", "लिखिए\n"), ("चीता\n", "चिता\n")),
    (("ไม้\n", "ไม่\n"), ("ข้าว\n", "ข่าว\n")),
    (("cafe\u{301}\n", "cafe\u{300}\n"), ("pre\u{301}\n", "pre\u{300}\n")),
  )
  check_stray(usual, stray, [])
}

test "a word that changes on both sides of a mark is one group" with scenarios {
  with_folders(dozen("मिटाना\n", "दिखाना\n"), () => {
    process = start_review()
    expect process.terminal_output().contains("Group 1 of 1")
    expect finish(process, "awq") == 0 and all_hold("दिखाना\n")
  })
}

test "a decimal number isn't cut to make a stray change like the rest" with scenarios {
  check_stray(("[1.7]\n", "[1.6, 1.7]\n"), ("[2.6]\n", "[2.6, 1.6]\n"), [
    "12× add “1.6, ”", " 1× add “, 1.6”",
  ])
}

test "Ctrl-C between q and the list still gives the list, the count and 130" with scenarios {
  with_folders([versions("new.snap", none, "hello\n")], () => {
    process = start_review()
    write_file("e/new.snap", "hello\n")
    _ = at_operation(1, process, "q", () => Stop.ctrl_c.send(process))
    expect process.wait_for_exit(1m) == 130
    expect process.stdout().lines() == [
      "e/new.snap:1: undecided: new file “hello↵”",
      "e/new.snap: not compared: changed during the review",
    ]
    expect process.terminal_output().contains("0 updated, 2 differences to investigate")
  })
}

test "however and whenever it's stopped after q, the list is whole" with scenarios {
  files = [versions("edited", "1", "2"), versions("gone", "1", none), versions("new", none, "3")]
  with_folders(files, () => {
    (arguments, stop) = (each("e a", "--failures-only e a"), each(Stop.all))
    undisturbed = start_review(arguments)
    expect finish(undisturbed, "q") == 1

    var operation = 1
    loop {
      process = start_review(arguments)
      paused = at_operation(operation, process, "q", () => stop.send(process))
      if paused is none { break }
      expect process.wait_for_exit(1m) == stop.exit_code
        and process.stdout() == undisturbed.stdout()
      expect process.terminal_output().contains("differences to investigate")
      operation += 1
    }

    expect operation > 3
  })
}

test "Ctrl-C gives 130 even if the q before it is still waiting to be read" with scenarios {
  with_folders(two_files(), () => {
    process = start_review()
    if each(true, false) {
      process.type_text("q\x03")
    } else {
      _ = at_operation(5, process, "awqd", () => Stop.ctrl_c.send(process))
    }

    expect process.wait_for_exit(1m) == 130 and process.stdout().contains("e/2.snap:1: undecided")
  })
}
