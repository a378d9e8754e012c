// snapreview [--failures-only] EXPECTED ACTUAL
//
// Reviews changed snapshots on the terminal, and then prints what's left to investigate.
import cli
import io
import ./app { App }
import ./changed_files
import ./clearing
import ./folders
import ./groups { Comparison }
import ./guarded
import ./links
import ./recheck
import ./report
import ./review { Review }
import ./stopping
import ./writing

// The only way to change a file is the one that first checks that it hasn't been altered.
claim never uses files except [files.read, io.Folder.open_to_edit, guarded.change]
claim never uses guarded.change except [writing.write_file, clearing.remove_output]
claim never uses clearing.remove_output except [clearing.remove_approved]

// Nothing else can record that a file was written, or give a verdict.
claim never uses Review.mark_written except [writing.write_file]
claim never uses Review.decide except [App.decide]

// Groups the changes between two folders of test snapshots, writes those that you accept into
// EXPECTED, and prints the rest. Exits with 0 if none is left, with 1 if some are, and with 3 if
// they couldn't all be printed.
data Options {
  expected: cli.File,  // the folder of saved snapshots
  actual: cli.File,    // the folder of what the tests produced
  // count a snapshot with no output as passed, and on quitting with q, remove from
  // ACTUAL each file whose passages are all accepted and written
  failures_only: Bool,
}

Options is cli.Cli { expected as "EXPECTED", actual as "ACTUAL" }

type Failure { message: LogLine }

fn read_folders(expected: Path, actual: Path, failures_only: Bool) -> folders.Scan {
  {
    if links.either_goes_through_other(expected, actual) {
      fail Failure { message: "one folder's path goes through a link inside the other" }
    }

    if folders.overlap(expected, actual) {
      fail Failure {
        message: "the folders have to be different, and neither can be inside the other",
      }
    }

    folders.scan(expected, actual, failures_only)
  } catch io.Error(e) {
    fail Failure { message: "{e}" }
  }
}

fn run(options: Options) -> u8 {
  // Exit code 0 means that every name was compared, and that each file which differed was found at
  // the end to hold the actual output that was read, or to be gone if there was none.
  claim if succeeds and result == 0 {
    any read_folders(_, _, _) returned scan {
      scan.skipped.is_empty() and every versions in scan.differing {
        versions.expected == versions.actual
          or recheck.was_found(options.expected.path(), versions.name, versions.actual)
      }
    }
  }

  // Without the option, nothing is cleared away, and only the expected folder is opened to edit.
  claim before clearing.remove_output(_, _, _, _) { options.failures_only }
  claim before io.Folder.open_to_edit(path) {
    options.failures_only or path == options.expected.path()
  }

  // With it, no write is given a snapshot that it could delete for having no output.
  claim before writing.write_file(reviewed, _, _, _, _) {
    not options.failures_only
      or every shown in reviewed.comparison.files { shown.kind is not :missing }
  }

  // Exit code 1 means that the system took all of the list.
  claim if succeeds and result == 1 {
    after print_list(_) returned _ { Stdout.flush returned :done }
  }

  // However the review ends, the list is printed, with all of the names that weren't compared.
  claim if succeeds {
    any read_folders(_, _, _) returned scan {
      any what_is_left(_, listed, _) returned lines {
        listed == scan.skipped and any print_list(printed) returned _ { printed == lines }
      }
    }
  }

  folders.Scan { differing, equal_count, skipped } =
    read_folders(options.expected.path(), options.actual.path(), options.failures_only)
  review = Review.new(Comparison.new(changed_files.compare_all(differing)))
  var app = App {
    review,
    expected_folder: options.expected.path(),
    actual_folder: options.actual.path(),
    skipped_count: skipped.size,
  }

  stopping.catch_ctrl_c((edit ctrl_c) => {
    if not app.review.comparison.files.is_empty() {
      stopping.show_screen(edit app, options.failures_only, edit ctrl_c) catch e {
        fail Failure { message: "can't use the terminal: {e}" }
      }
    }

    lines = what_is_left(app, skipped, options)
    ctrl_c.before_list()
    print_outcome(lines, app.review, equal_count)
  })
}

// Reads the snapshots once more, and returns the lines of the list.
fn what_is_left(app: App, skipped: [folders.NotCompared], options: Options) -> List<Text> {
  claim if result.is_empty() {
    skipped.is_empty()
      and app.not_removed.is_empty()
      and every shown in app.review.comparison.files {
        recheck.was_found(options.expected.path(), shown.name, shown.actual())
      }
  }

  claim any recheck.find_altered(_, _) returned altered {
    result
      == report.to_investigate(app.review, app.refused, skipped + altered, options.expected.text())
        + app.not_removed.map(entry => report.not_removed_line(options.actual.text(), entry))
  }

  expected = options.expected.path()
  altered = stopping.finish_despite_signals(() => recheck.find_altered(app.review, expected))
  report.to_investigate(app.review, app.refused, skipped + altered, options.expected.text())
    + app.not_removed.map(entry => report.not_removed_line(options.actual.text(), entry))
}

// Prints the list and the closing count, and returns the exit code.
fn print_outcome(lines: [Text], review: Review, equal_count: Size) -> u8 {
  claim (result == 0) == lines.is_empty()
  claim any print_list(printed) returned _ { printed == lines }
  claim if result == 1 {
    after print_list(_) returned _ { Stdout.flush returned :done }
  }

  print_list(lines)
  is_list_lost = not lines.is_empty() and not flush_list()
  print_count(review, equal_count, lines.size)
  if lines.is_empty() { 0 } else if is_list_lost { 3 } else { 1 }
}

fn print_list(lines: [Text]) {
  claim io.printed() == lines.flat_map(line => line.bytes + ['\n'])

  for line in lines { Console.print(line) }
}

// Returns false, and says why, if any of what was printed couldn't be written.
fn flush_list() -> Bool {
  :failed(reason) = Stdout.flush() else return true

  // A reader may close its pipe. That only gets this far while a signal is ending the program.
  if reason is not :closed { io.print_error("snapreview: can't print the list: {reason}") }
  false
}

fn print_count(review: Review, equal_count: Size, left: Size) {
  updated = List
    .filled_by(review.comparison.files.size, file => review.written_in(file).has(true))
    .count(is_updated => is_updated)
  io.print_error(
    "{equal_count.with_noun("file")} unchanged, {updated.with_commas()} updated, "
      + "{left.with_noun("difference")} to investigate"
  )
}

fn main() -> u8 {
  options = cli.read<Options>("snapreview") catch e { return cli.report(e) }
  run(options) catch failure { io.report(2, "snapreview: {failure.message}") }
}
