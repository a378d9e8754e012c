// snapreview [--failures-only] EXPECTED ACTUAL
//
// Reviews changed snapshots on the terminal, and then prints what's left to investigate.
import cli
import io
import screen_io { ScreenIo }
import sockets
import tasks
import terminal
import extra/term_ui as ui
import ./app { App }
import ./changed_files
import ./clearing
import ./folders
import ./groups { Comparison }
import ./guarded
import ./keyboard { CtrlCTrap, Held, Keyboard, Listener, Replay, Typed }
import ./links
import ./recheck
import ./report
import ./review { Review }
import ./view
import ./writing

// The only way to change a file is the one that first checks that it hasn't been altered.
claim never uses files except [files.read, io.Folder.open_to_edit, guarded.change]
claim never uses guarded.change except [writing.write_file, clearing.remove_output]
claim never uses clearing.remove_output except [clearing.remove_approved]

// Nothing else can record that a file was written, or give a verdict.
claim never uses Review.mark_written except [writing.write_file]
claim never uses Review.decide except [App.decide]

// Groups the changes between two folders of test snapshots, writes those that you accept into
// EXPECTED, and prints the rest. Exits with 0 if none is left, with 1 if some are, and with 3 if
// they couldn't all be printed.
data Options {
  expected: cli.File,  // the folder of saved snapshots
  actual: cli.File,    // the folder of what the tests produced
  // count a snapshot with no output as passed, and on quitting with q, remove from
  // ACTUAL each file whose passages are all accepted and written
  failures_only: Bool,
}

Options is cli.Cli { expected as "EXPECTED", actual as "ACTUAL" }

// How long the program has to finish after a signal such as SIGTERM.
const time_to_stop = 5s

type Failure { message: LogLine }

fn read_folders(expected: Path, actual: Path, failures_only: Bool) -> folders.Scan {
  {
    if links.either_goes_through_other(expected, actual) {
      fail Failure { message: "one folder's path goes through a link inside the other" }
    }

    if folders.overlap(expected, actual) {
      fail Failure {
        message: "the folders have to be different, and neither can be inside the other",
      }
    }

    folders.scan(expected, actual, failures_only)
  } catch io.Error(e) {
    fail Failure { message: "{e}" }
  }
}

// The screen goes to the terminal even if the list is redirected. The state isn't rolled back after
// a panic, since it has to go on matching the files.
fn run_on_screen(edit app: App, failures_only: Bool) -> ui.Ending {
  claim identical(app.review.comparison, (old app).review.comparison)
  claim before io.Folder.open_to_edit(path) { failures_only or path == (old app).expected_folder }
  claim before writing.write_file(reviewed, _, _, _, _) {
    identical(reviewed.comparison, (old app).review.comparison)
  }

  (ending, received) = terminal.take_over_output(() => {
    terminal.full_screen(time_to_stop, screen => with ScreenIo = screen.io() {
      options = ui.Options { uses_alt: false }  // Esc and then a quick key are two keys.
      with Held = Typed {} {
        with Keyboard = Listener {}, ScreenIo = Replay {} {
          review_ending = ui.run_without_undo(
            options,
            (edit provider) => with ui.View = edit provider { view.show(edit app) },
          )

          if review_ending is :quit { clear_up(edit app, failures_only) } else { review_ending }
        }
      }
    })
  }) catch e {
    fail Failure { message: "can't use the terminal: {e}" }
  }

  // If a signal stopped the program, it exits by that signal once main has returned.
  if received is some(signal) { Signals.exit_with_signal(signal) }
  ending
}

// This runs before the screen is left, so that Ctrl-C and signals stop it as they do a write.
fn clear_up(edit app: App, failures_only: Bool) -> ui.Ending {
  Held.recall_ctrl_c()
  if failures_only { app.remove_approved_output() }
  if Held.has_ctrl_c() { :interrupted } else { :quit }
}

fn run(options: Options) -> u8 {
  // Exit code 0 means that every name was compared, and that each file which differed was found at
  // the end to hold the actual output that was read, or to be gone if there was none.
  claim if succeeds and result == 0 {
    any read_folders(_, _, _) returned scan {
      scan.skipped.is_empty() and every versions in scan.differing {
        versions.expected == versions.actual
          or recheck.was_found(options.expected.path(), versions.name, versions.actual)
      }
    }
  }

  // Without the option, nothing is cleared away, and only the expected folder is opened to edit.
  claim before clearing.remove_output(_, _, _, _) { options.failures_only }
  claim before io.Folder.open_to_edit(path) {
    options.failures_only or path == options.expected.path()
  }

  // With it, no write is given a snapshot that it could delete for having no output.
  claim before writing.write_file(reviewed, _, _, _, _) {
    not options.failures_only
      or every shown in reviewed.comparison.files { shown.kind is not :missing }
  }

  // Exit code 1 means that the system took all of the list.
  claim if succeeds and result == 1 {
    after list_what_is_left(_, _, _, _) returned _ { Stdout.flush returned :done }
  }

  // However the review ends, the list is printed, with all of the names that weren't compared.
  claim if succeeds {
    any read_folders(_, _, _) returned scan {
      any list_what_is_left(_, listed, _, _) returned _ { listed == scan.skipped }
    }
  }

  folders.Scan { differing, equal_count, skipped } =
    read_folders(options.expected.path(), options.actual.path(), options.failures_only)
  review = Review.new(Comparison.new(changed_files.compare_all(differing)))
  var app = App {
    review,
    expected_folder: options.expected.path(),
    actual_folder: options.actual.path(),
    skipped_count: skipped.size,
  }

  // From here on, Ctrl-C doesn't end the program until the list and the count are printed.
  sockets.receive_signals([:int], signals => {
    var trap = CtrlCTrap.new(), ending = ui.Ending.quit
    if not app.review.comparison.files.is_empty() {
      trap.set()
      ending = run_on_screen(edit app, options.failures_only)
    }

    left = list_what_is_left(app, skipped, options, edit trap)
    is_list_lost = left > 0 and not flush_list()
    print_count(app.review, equal_count, left)
    trap.lift()
    if ending is :interrupted or trap.was_pressed or signals.next(wait: 0s) is not none {
      return 130  // as a shell reports Ctrl-C
    }

    if left == 0 { 0 } else if is_list_lost { 3 } else { 1 }
  })
}

fn print_count(review: Review, equal_count: Size, left: Size) {
  updated = List
    .filled_by(review.comparison.files.size, file => review.written_in(file).has(true))
    .count(is_updated => is_updated)
  io.print_error(
    "{equal_count.with_noun("file")} unchanged, {updated.with_commas()} updated, "
      + "{left.with_noun("difference")} to investigate"
  )
}

// Returns the number of lines that it printed.
fn list_what_is_left(
  app: App,
  skipped: [folders.NotCompared],
  options: Options,
  edit trap: CtrlCTrap,
) -> Size {
  claim if result == 0 {
    skipped.is_empty()
      and app.not_removed.is_empty()
      and every shown in app.review.comparison.files {
        recheck.was_found(options.expected.path(), shown.name, shown.actual())
      }
  }

  claim any recheck.find_altered(_, _) returned changed {
    any print_list(listed_app, listed, _, _) returned count {
      identical(listed_app.review, app.review)
        and listed_app.not_removed == app.not_removed
        and listed == skipped + changed
        and count == result
    }
  }

  // A signal waits for this reading, as it does for the screen.
  expected = options.expected.path()
  (changed, received) = sockets.until_signal([:term, :hup, :quit], time_to_stop, () => {
    tasks.uncanceled(forever, () => recheck.find_altered(app.review, expected))
  })

  if received is some(signal) { Signals.exit_with_signal(signal) }
  print_list(app, skipped + changed, options, edit trap)
}

// Returns the number of lines.
fn print_list(
  app: App,
  skipped: [folders.NotCompared],
  options: Options,
  edit trap: CtrlCTrap,
) -> Size {
  spec list = report.to_investigate(app.review, app.refused, skipped, options.expected.text())
    + app.not_removed.map(entry => report.not_removed_line(options.actual.text(), entry))
  claim io.printed() == list.flat_map(line => line.bytes + ['\n']) and result == list.size

  lines = report.to_investigate(app.review, app.refused, skipped, options.expected.text())
    + app.not_removed.map(entry => report.not_removed_line(options.actual.text(), entry))

  // A pipe's reader may use the terminal, and so needs it back before the list begins.
  if not Terminal.is_terminal(:output) { trap.lift() }
  for line in lines { Console.print(line) }
  lines.size
}

// Returns false, and says why, if any of what was printed couldn't be written.
fn flush_list() -> Bool {
  :failed(reason) = Stdout.flush() else return true

  // A reader may close its pipe. That only gets this far while a signal is ending the program.
  if reason is not :closed { io.print_error("snapreview: can't print the list: {reason}") }
  false
}

fn main() -> u8 {
  options = cli.read<Options>("snapreview") catch e { return cli.report(e) }
  run(options) catch failure { io.report(2, "snapreview: {failure.message}") }
}
