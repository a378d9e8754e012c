// These tests run the real main on a simulated machine with a terminal.
import server/scenarios {
  CommandResult, HostProcess, becomes_true, read_file, run_command, start_command,
}

fn with_snapshots(scene: fn()) {
  files = [
    ("e/a", "color\n".bytes),
    ("x/a", "colour\n".bytes),
    ("e/b", "color is 5\n".bytes),
    ("x/b", "colour is 6\n".bytes),
    ("copy_of_e/a", "color\n".bytes),
    ("copy_of_e/b", "color is 5\n".bytes),
  ]
  scenarios.run(main, autostart: false, files: files, scene)
}

// Starts a review whose list goes to a pipe, and waits for its screen.
fn start_review() -> HostProcess {
  process = start_command("e x", has_piped_output: true, has_terminal: true)
  expect becomes_true(5s, () => process.terminal_output().contains("undecided"))
  process
}

fn finish(process: HostProcess, keys: Str) -> Int? {
  process.type_text(keys)
  process.wait_for_exit(1m)
}

test "what's accepted is written, and the rest is printed" with scenarios {
  with_snapshots(() => {
    process = start_review()
    expect finish(process, "arqw") == 1
    expect process.stdout() == "e/b:1: rejected: \"5\" → \"6\"\n"
    expect read_file("e/a") == "colour\n" and read_file("e/b") == "colour is 5\n"

    expect finish(start_review(), "awq") == 0
    expect read_file("e/b") == read_file("x/b")
  })
}

test "Ctrl-C writes nothing, and still prints the list" with scenarios {
  with_snapshots(() => {
    process = start_review()
    expect finish(process, "a\x03") == 130
    expect process.stdout().starts_with("e/a:1: accepted but not written")
    expect read_file("e/a") == "color\n"
  })
}

test "folders that match need no terminal" with scenarios {
  with_snapshots(() => {
    expect run_command("e copy_of_e")
      == CommandResult { stderr: "2 files unchanged, 0 updated, 0 differences to investigate\n" }
  })
}

test "it says why it can't start" with scenarios {
  with_snapshots(() => {
    for (arguments, reason) in [
      ("e x", "can't use the terminal"),
      ("e nowhere", "no such file or folder"),
      ("e/a x/a", "isn't a folder"),
      ("e ./e", "have to be different"),
      (". x", "inside the other"),
      ("e", "ACTUAL"),
    ] {
      result = run_command(arguments)
      expect result.exit_code == 2 and result.stderr.contains(reason)
    }
  })
}
