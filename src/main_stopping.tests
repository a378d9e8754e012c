// What Ctrl-C and signals do to the real main: on the screen, in a write, and after q.
import server/scenarios { becomes_true, read_file, read_file_bytes, write_file }
import ./machine { Stop, at_operation, finish, start_review, with_folders }
import ./samples { two_files, versions }

test "Ctrl-C writes nothing, and still prints the list" with scenarios {
  with_folders(two_files(), () => {
    process = start_review()
    expect finish(process, "a\x03") == 130
    expect process.stdout().starts_with("e/1.snap:1: accepted but not written")
    expect read_file("e/1.snap") == "color\n"
  })
}

test "a signal ends it with nothing written" with scenarios {
  with_folders(two_files(), () => {
    process = start_review()
    process.type_text("a")
    expect becomes_true(1s, () => process.terminal_output().contains("to write"))
    Stop.terminate.send(process)
    expect process.wait_for_exit(1m) == 143 and read_file("e/1.snap") == "color\n"
    expect process.stdout().contains("accepted but not written")
  })
}

test "a signal in the middle of a write leaves whole files, and a true list" with scenarios {
  with_folders(two_files(), () => {
    process = start_review()
    _ = at_operation(each(1..=50), process, "aawq", () => Stop.terminate.send(process))
    for file in two_files() {
      is_listed = process.stdout().contains("e/{file.name}:")
      expect read_file_bytes("e/{file.name}") == if is_listed { file.expected } else { file.actual }
    }
  })
}

test "Ctrl-C in the middle of a write begins no other file" with scenarios {
  with_folders(two_files(), () => {
    process = start_review()
    _ = at_operation(5, process, "aaw", () => Stop.ctrl_c.send(process))
    expect process.wait_for_exit(1m) == 130
    expect read_file("e/1.snap") == "colour\n" and read_file("e/2.snap") == "color is 5\n"
  })
}

test "a second w doesn't resume a write that Ctrl-C stopped" with scenarios {
  with_folders(two_files(), () => {
    process = start_review()
    _ = at_operation(5, process, "aaww", () => Stop.ctrl_c.send(process))
    expect process.wait_for_exit(1m) == 130 and read_file("e/2.snap") == "color is 5\n"
  })
}

test "whatever was typed ahead, only the file that's under way changes after Ctrl-C" (
  choices: List<u8>,
  operation: u8,
) with scenarios {
  keys = ["w", "qw", "a", "r", "u", "k"]
  typed_ahead = choices.first_items(8).map(choice => keys[choice % keys.size]).join("")
  with_folders(two_files(), () => {
    process = start_review()
    paused = at_operation(1 + operation % 20, process, "aaw{typed_ahead}", () => {
      Stop.ctrl_c.send(process)
      (read_file("e/1.snap"), read_file("e/2.snap"))
    })

    (a, b) = paused else panic("two files take more operations than that")
    expect process.wait_for_exit(1m) is not none
    expect read_file("e/1.snap") == a or read_file("e/2.snap") == b
  })
}

test "Ctrl-C and a signal stop a write at the same file, whenever they come" with scenarios {
  with_folders(two_files(), () => {
    (keys, operation) = (each("aaw", "aaqw"), each(1..=50))
    outcomes = [Stop.ctrl_c, :interrupt].map(stop => {
      for file in two_files() {
        write_file("e/{file.name}", file.expected else panic("it has one"))
      }

      process = start_review()
      paused = at_operation(operation, process, keys, () => stop.send(process))
      if paused is none { process.type_text("q") }
      _ = process.wait_for_exit(1m)
      (process.stdout(), read_file("e/1.snap"), read_file("e/2.snap"))
    })

    expect outcomes[0] == outcomes[1]
  })
}

test "keys that are typed during a write aren't lost" with scenarios {
  with_folders(two_files(), () => {
    process = start_review()
    _ = at_operation(5, process, "aw", () => process.type_text("awq"))
    expect process.exit_code() == 0
  })
}

test "Ctrl-C gives 130 even if the q before it is still waiting to be read" with scenarios {
  with_folders(two_files(), () => {
    process = start_review()
    if each(true, false) {
      process.type_text("q\x03")
    } else {
      _ = at_operation(5, process, "awqd", () => Stop.ctrl_c.send(process))
    }

    expect process.wait_for_exit(1m) == 130 and process.stdout().contains("e/2.snap:1: undecided")
  })
}

test "Ctrl-C between q and the list still gives the list, the count and 130" with scenarios {
  with_folders([versions("new.snap", none, "hello\n")], () => {
    process = start_review()
    write_file("e/new.snap", "hello\n")
    _ = at_operation(1, process, "q", () => Stop.ctrl_c.send(process))
    expect process.wait_for_exit(1m) == 130
    expect process.stdout().lines() == [
      "e/new.snap:1: undecided: new file “hello↵”",
      "e/new.snap: not compared: changed during the review",
    ]
    expect process.terminal_output().contains("0 updated, 2 differences to investigate")
  })
}

test "however and whenever it's stopped after q, the list is whole" with scenarios {
  files = [versions("edited", "1", "2"), versions("gone", "1", none), versions("new", none, "3")]
  with_folders(files, () => {
    (arguments, stop) = (each("e a", "--failures-only e a"), each(Stop.all))
    undisturbed = start_review(arguments)
    expect finish(undisturbed, "q") == 1

    var operation = 1
    loop {
      process = start_review(arguments)
      paused = at_operation(operation, process, "q", () => stop.send(process))
      if paused is none { break }
      expect process.wait_for_exit(1m) == stop.exit_code
        and process.stdout() == undisturbed.stdout()
      expect process.terminal_output().contains("differences to investigate")
      operation += 1
    }

    expect operation > 3
  })
}
