// Writes the accepted passages into the expected files.
import io
import tasks
import ./guarded
import ./review { Review }

pub data Outcome {
  written: Size = 0,
  refused: Map<Size, Text> = Map(),  // why each of the other files wasn't written
}

// Each file is written whole or not at all, and one that fails doesn't hold up the others.
pub fn write_accepted(edit review: Review, expected: Path) -> Outcome {
  var outcome = Outcome {}
  for file in review.files_to_write() {
    // After a signal, the file that's under way is finished, and no other is begun.
    if tasks.is_canceled() { break }
    as_cleanup(() => write_file(edit review, file, expected)) catch e {
      outcome.refused[file] = reason(e)
      continue
    }

    outcome.written += 1
  }

  outcome
}

fn reason(e: io.Error) -> Text {
  if e.reason is :changed { "altered since it was shown" } else { "can't be written: {e.reason}" }
}

fn write_file(edit review: Review, file: Size, expected: Path) {
  // The file is required to hold what was shown, or what this review last wrote there. What
  // replaces it is the shown text with just the accepted passages applied.
  spec changed = (old review).comparison.files[file]
  claim before guarded.change(_, name, seen, wanted) {
    name == changed.name
      and seen == changed.contents((old review).written_in(file))
      and wanted == changed.contents((old review).accepted_in(file))
  }

  // A write that fails isn't recorded as done.
  claim if succeeds { guarded.change returned _ } else { identical(review, old review) }

  shown = review.comparison.files[file]
  guarded.change(
    io.Folder.open_to_edit(expected),
    shown.name,
    seen: shown.contents(review.written_in(file)),
    wanted: shown.contents(review.accepted_in(file)),
  )
  review.mark_written(file)
}
