// Runs the real main from its start to its list and its exit code. The files beside this one
// whose names begin with main_ each take a subject further.
import server/scenarios { CommandResult, read_file, run_command, write_file }
import ./machine { finish, press, start_review, with_folders }
import ./samples { two_files, versions }

test "what's accepted is written, and the rest is printed" with scenarios {
  with_folders(two_files(), () => {
    process = start_review()
    expect finish(process, "arqw") == 1
    expect process.stdout() == "e/2.snap:1: rejected: “5” → “6”\n"
    expect read_file("e/1.snap") == "colour\n" and read_file("e/2.snap") == "colour is 5\n"

    expect finish(start_review(), "awq") == 0
    expect read_file("e/2.snap") == read_file("a/2.snap")
  })
}

test "a key that closely follows Esc isn't lost" with scenarios {
  with_folders(two_files(), () => { expect finish(start_review(), "\r\x1baawq") == 0 })
}

test "folders that match need no terminal" with scenarios {
  with_folders([versions("1.snap", "one", "one"), versions("2.snap", "two", "two")], () => {
    expect run_command("e a")
      == CommandResult { stderr: "2 files unchanged, 0 updated, 0 differences to investigate\n" }
  })
}

test "it says why it can't start" with scenarios {
  with_folders(two_files(), () => {
    for (arguments, reason) in [
      ("e a", "can't use the terminal"),
      ("e nowhere", "no such file or folder"),
      ("e/1.snap a/1.snap", "isn't a folder"),
      ("e ./e", "have to be different"),
      (". a", "inside the other"),
      ("e", "ACTUAL"),
    ] {
      result = run_command(arguments)
      expect result.exit_code == 2 and result.stderr.contains(reason)
    }
  })
}

test "a name that wasn't compared is listed, though all else is written" with scenarios {
  with_folders(two_files(), () => {
    write_file("e/c", "a file")
    write_file("a/c/d", "in a folder")
    process = start_review()
    expect process.terminal_output().contains("1 not compared")
    expect finish(process, "aawq") == 1
    expect process.stdout() == "e/c: not compared: a file on one side and a folder on the other\n"
    expect read_file("e/2.snap") == read_file("a/2.snap") and read_file("e/c") == "a file"
  })
}

test "the name of an unfinished save is listed, and .git isn't" with scenarios {
  files = [versions(".partial-tree-of-site", "a", "b"), versions(".git/HEAD", "a", "b")]
  with_folders(files, () => {
    result = run_command("e a")
    expect result.exit_code == 1
    expect result.stdout == "e/.partial-tree-of-site: not compared: left by an interrupted write\n"
  })
}

test "a file that's changed back after it was written is listed" with scenarios {
  with_folders(two_files(), () => {
    process = start_review()
    press(process, "aaw")
    write_file("e/1.snap", "color\n")  // as a checkout would
    expect finish(process, "q") == 1
    expect process.stdout() == "e/1.snap: not compared: changed during the review\n"
  })
}
