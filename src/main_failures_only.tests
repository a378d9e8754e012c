// What the real main does with --failures-only, and how Ctrl-C and signals stop its clearing.
import file_details
import io
import server/scenarios { CommandResult, read_file, remove_file, run_command, write_file }
import ./machine {
  Stop, at_each_operation, at_operation, finish, on_machine, press, start_review, with_folders,
}
import ./samples { versions }

const failures_only = "--failures-only e a"
const leave_screen = "\x1b[?1049l"

// There are five snapshots, and only the first two have output. The others must be left alone.
fn with_failures(scene: fn()) {
  output = ["colour of item 1\n", "colour of item NaN\n"]
  files = [1, 2, 3, 4, 5].map(i => versions("{i}.snap", "color of item {i}\n", output.get(i - 1)))
  with_folders(files, () => {
    scene()
    for i in 3..=5 { expect read_file("e/{i}.snap") == "color of item {i}\n" }
  })
}

// The numbers of the files that are in the folder a.
fn outputs() -> List<Int> {
  [1, 2, 3, 4, 5].filter(i => read_file("a/{i}.snap") is not none)
}

test "the help gives both of the things that --failures-only does" with scenarios {
  with_failures(() => {
    help = run_command("--help").stdout.words().list().join(" ")
    for words in ["--failures-only", "no output as passed", "remove from ACTUAL"] {
      expect help.contains(words)
    }
  })
}

test "with --failures-only, a snapshot with no output has passed" with scenarios {
  with_failures(() => {
    process = start_review(failures_only)
    expect process.terminal_output().contains("2 files:")
    expect process.terminal_output().contains("Group 1 of 2")
    expect finish(process, "arwq") == 1
    expect process.stdout() == "e/2.snap:1: rejected: “2” → “NaN”\n"
    expect process.terminal_output()
      .contains("3 files unchanged, 2 updated, 1 difference to investigate")
    expect read_file("e/1.snap") == "colour of item 1\n"
    expect read_file("e/2.snap") == "colour of item 2\n"
    expect outputs() == [2] and read_file("a/2.snap") == "colour of item NaN\n"
  })
}

test "without --failures-only, such snapshots make a group, and all output stays" with scenarios {
  with_failures(() => {
    process = start_review()
    expect process.terminal_output().contains("5 files:")
    expect process.terminal_output().contains("Group 1 of 3")
    expect finish(process, "raawq") == 1
    expect process.stdout()
      == [3, 4, 5]
        .map(i => "e/{i}.snap:1: rejected: no actual output (accepting deletes the file)\n")
        .join("")
    expect read_file("a/1.snap") == "colour of item 1\n"
    expect read_file("a/2.snap") == "colour of item NaN\n"
  })
}

test "approved output is removed at q, and a second run finds nothing" with scenarios {
  with_failures(() => {
    process = start_review(failures_only)
    (earlier_keys, last_key) = each(("aaw", "q"), ("aaq", "w"))
    press(process, earlier_keys)
    expect outputs() == [1, 2]
    expect finish(process, last_key) == 0 and process.stdout() == ""
    on_machine(() => { expect io.list_names("a") == [] })
    expect run_command(failures_only)
      == CommandResult { stderr: "5 files unchanged, 0 updated, 0 differences to investigate\n" }
  })
}

test "a file that has a passage on the list keeps its output" with scenarios {
  with_failures(() => {
    (keys, status) = each(
      ("aawuwq", "undecided"),
      ("awaqd", "accepted but not written"),
      ("aawrqd", "rejected but still written"),
    )
    process = start_review(failures_only)
    expect finish(process, keys) == 1 and outputs() == [2]
    expect process.stdout() == "e/2.snap:1: {status}: “2” → “NaN”\n"
  })
}

test "a new snapshot's output is removed, but not its folder, or output that matched"
    with scenarios {
  with_failures(() => {
    for i in [1, 2] { remove_file("a/{i}.snap") }
    write_file("a/3.snap", "color of item 3\n")
    write_file("a/new/6.snap", "hello\n")
    process = start_review(failures_only)
    expect process.terminal_output().contains("Group 1 of 1")
    expect finish(process, "awq") == 0
    expect read_file("e/new/6.snap") == "hello\n" and read_file("a/3.snap") == "color of item 3\n"
    on_machine(() => { expect io.list_names("a/new") == [] })
  })
}

test "output that can't be removed is listed, and the rest is removed" with scenarios {
  with_failures(() => {
    on_machine(() => {
      for side in ["e", "a"] {
        io.make_folders("./{side}/sub")
        io.rename("./{side}/1.snap", "./{side}/sub/1.snap")
      }

      file_details.chmod("a/sub", 0o555)
    })

    (given, shown) = each(("a", "a"), ("./a/", "./a"))
    process = start_review("--failures-only e {given}")
    expect finish(process, "aawq") == 1
    expect process.stdout() == "{shown}/sub/1.snap: not removed: access is denied\n"
    expect process.terminal_output().contains("2 updated, 1 difference to investigate")
    for side in ["e", "a"] {
      expect read_file("{side}/sub/1.snap") == "colour of item 1\n"
    }

    expect read_file("e/2.snap") == "colour of item NaN\n" and outputs() == []
  })
}

test "newer output survives at whatever moment of the removal it comes" with scenarios {
  with_failures(() => {
    process = start_review(failures_only)
    press(process, "arw")
    edited = at_each_operation(70, process, "q", () => write_file("a/1.snap", "newer"))
    expect process.exit_code() == 1
    expect read_file("a/1.snap") == if edited is none { none } else { "newer" }
    on_machine(() => { expect io.list_names("a").size == outputs().size })
    if edited == 1 {
      expect process.stdout().lines() == [
        "e/2.snap:1: rejected: “2” → “NaN”",
        "a/1.snap: not removed: altered since it was shown",
      ]
    }
  })
}

test "nothing is removed if Ctrl-C or a signal ends the review" with scenarios {
  with_failures(() => {
    process = start_review(failures_only)
    press(process, "aaw")
    stop = each(Stop.ctrl_c, :terminate)
    stop.send(process)
    expect process.wait_for_exit(1m) == stop.exit_code
    expect outputs() == [1, 2] and process.stdout() == ""
    for i in [1, 2] { expect read_file("e/{i}.snap") == read_file("a/{i}.snap") }
  })
}

test "output that was approved before Ctrl-C stays, and matches in the next run" with scenarios {
  with_folders([versions("0.snap", "color\n", "colour\n")], () => {
    process = start_review(failures_only)
    press(process, "aw")
    expect read_file("e/0.snap") == "colour\n" and finish(process, "\x03") == 130

    // This run has no terminal, so it would fail if it tried to show a screen.
    expect run_command(failures_only)
      == CommandResult { stderr: "1 file unchanged, 0 updated, 0 differences to investigate\n" }
    expect read_file("a/0.snap") == "colour\n"
  })
}

test "nothing is removed after Ctrl-C or a signal in a write, though q came first" with scenarios {
  with_failures(() => {
    process = start_review(failures_only)
    press(process, "awa")
    (keys, stop) = (each("qw", "wq"), each(Stop.ctrl_c, :terminate))
    _ = at_operation(5, process, keys, () => stop.send(process))
    expect process.wait_for_exit(1m) == stop.exit_code
    expect outputs() == [1, 2] and read_file("e/2.snap") == read_file("a/2.snap")
  })
}

test "nothing is removed if Ctrl-C arrives together with q" with scenarios {
  with_failures(() => {
    process = start_review(failures_only)
    press(process, "aaw")
    expect finish(process, "q\x03") == 130 and outputs() == [1, 2]
  })
}

test "after Ctrl-C or a signal, no removal is begun, and the rest are listed" with scenarios {
  with_failures(() => {
    stop = each(Stop.ctrl_c, :terminate)
    var counts_left = List<Size>()
    loop {
      for i in [1, 2] {
        write_file("e/{i}.snap", "color")
        write_file("a/{i}.snap", "colour")
      }

      process = start_review(failures_only)
      press(process, "aw")
      operation = counts_left.size + 1
      shown = at_operation(operation, process, "q", () => {
        stop.send(process)
        process.terminal_output()
      })

      // The operations that follow are those of the last reading.
      if (shown else panic("the snapshots are read again")).contains(leave_screen) { break }

      expect process.wait_for_exit(1m) == stop.exit_code
      expect process.stdout()
        == outputs().map(i => "a/{i}.snap: not removed: interrupted\n").join("")
      on_machine(() => { expect io.list_names("a").size == outputs().size })
      counts_left.push(outputs().size)
    }

    // Each file takes half of the operations, and is spared by a stop at or before its first.
    expect counts_left.reversed().is_sorted()
    expect counts_left[0] == 2 and counts_left[counts_left.size / 2] == 1
  })
}
