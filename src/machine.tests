// Helpers for the tests that run the real main on a simulated machine with a terminal.
import io
import sim
import tasks
import extra/tui
import server/scenarios { HostProcess, becomes_true, main_host, start_command }
import ./changed_files { Versions }
import ./disks { DiskKind }
import ./main

// Runs a scene on a machine whose expected folder, e, and actual folder, a, hold just these files.
pub fn with_folders(files: [Versions], scene: fn()) {
  var on_disk = List<(Text, List<u8>)>()
  for file in files {
    if file.expected is some(contents) { on_disk.push(("e/{file.name}", contents)) }
    if file.actual is some(contents) { on_disk.push(("a/{file.name}", contents)) }
  }

  scenarios.run(
    main.main,
    autostart: false,
    files: on_disk.map(file => (file.0[..], file.1[..])),
    () => {
      on_machine(() => for folder in ["e", "a"] { io.make_folders("./{folder}") })
      scene()
    },
  )
}

// Plays another program that uses the same disk.
pub fn on_machine(work: fn() fails io.Error) {
  main_host().run_function(() => work() catch e { panic("{e}") })
}

pub fn use_machine_disk(kind: DiskKind) {
  main_host().edit_disk((edit disk) => with Fs = edit disk { disks.use_disk(kind) })
}

// Starts a review whose list goes to a pipe, and waits for its screen.
pub fn start_review(arguments: Str = "e a") -> HostProcess {
  process = start_command(arguments, has_piped_output: true, has_terminal: true)
  expect becomes_true(5s, () => process.terminal_output().contains("undecided"))
  process
}

// What the terminal shows, with one space between words.
pub fn screen(process: HostProcess) -> Text {
  var pane = tui.Pane.new(80, 24, 0)
  _ = pane.push(process.terminal_output().bytes)
  pane.frame(0).text().lines().map(line => line.words().list().join(" ")).join("\n")
}

// Types some keys, and gives the program time to act on them.
pub fn press(process: HostProcess, keys: Str) {
  process.type_text(keys)
  expect tasks.sleep(5s) is :woke
}

// Types some keys, and returns the exit code.
pub fn finish(process: HostProcess, keys: Str) -> Int? {
  process.type_text(keys)
  process.wait_for_exit(1m)
}

// Types some keys, and holds the program just before the nth file operation that follows, while
// `meanwhile` runs. Returns what that does, or none if there were fewer operations. By then the
// program has exited, or has had a minute to.
pub fn at_operation<R>(
  n: Int,
  process: HostProcess,
  keys: Str,
  meanwhile: concurrent fn() -> R,
) -> R? {
  (_, result) = sim.pause_at_file_operation(n, 1m, () => finish(process, keys), _ => meanwhile())
  result
}

// Runs the test once for each n up to `limit`, which has to be past the last operation. Returns n,
// or none if there were fewer operations.
pub fn at_each_operation(
  limit: Int,
  process: HostProcess,
  keys: Str,
  meanwhile: concurrent fn(),
) -> Int? {
  n = each(1..=limit)
  was_reached = at_operation(n, process, keys, () => meanwhile()) is not none
  if n == limit { expect not was_reached }  // So no operation was left out.
  if was_reached { n } else { none }
}

// Runs the test once for each call to the disk that these keys lead to, and makes that call fail.
pub fn press_with_failing_call(process: HostProcess, keys: Str) {
  call = each(0..=50)
  main_host().edit_disk((edit disk) => disk.failing_calls = [call])
  press(process, keys)
  unused = main_host().edit_disk((edit disk) => replace(edit disk.failing_calls, []))
  if call == 50 { expect not unused.is_empty() }  // So no call was left out.
}

// Ways to stop the program, and how it then exits.
pub table Stop | exit_code: Int {
  ctrl_c       | 130
  ctrl_c_twice | 130
  interrupt    | 130
  terminate    | 143
}

pub fn Stop.send(self, process: HostProcess) {
  match self {
    :ctrl_c => process.type_text("\x03")
    :ctrl_c_twice => for _ in 0..2 { press(process, "\x03") }
    :interrupt => process.signal(:int)
    :terminate => process.signal(:term)
  }
}
