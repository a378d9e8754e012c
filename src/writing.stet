// Writes the accepted passages into the expected files. No other module changes a file.
import file_changes { Snapshot }
import io
import ./folders { path_in }
import ./review { Review }

pub data Outcome {
  written: Size = 0,
  refused: Map<Size, Text> = Map(),  // why each of the other files wasn't written
}

// Each file is written whole or not at all, and one that fails doesn't hold up the others.
pub fn write_accepted(edit review: Review, expected: Path) -> Outcome {
  var outcome = Outcome {}
  for file in review.files_to_write() {
    write_file(edit review, file, expected) catch e {
      outcome.refused[file] = reason(e)
      continue
    }

    outcome.written += 1
  }

  outcome
}

fn reason(e: io.Error) -> Text {
  if e.reason is :changed { "altered since it was shown" } else { "can't be written: {e.reason}" }
}

fn write_file(edit review: Review, file: Size, expected: Path) {
  // A file is replaced or removed only if it still holds what was shown, or what this review last
  // wrote there. What replaces it is the shown text with just the accepted passages applied.
  spec changed = (old review).comparison.files[file]
  claim before Snapshot.replace_if_unchanged(seen, _, contents, _) {
    seen.bytes == changed.contents((old review).written_in(file))
      and changed.contents((old review).accepted_in(file)) == contents
  }

  claim before Snapshot.remove_if_unchanged(seen, _) {
    seen.bytes == changed.contents((old review).written_in(file))
      and changed.contents((old review).accepted_in(file)) is none
  }

  // A write that fails isn't recorded as done.
  claim if fails { identical(review, old review) }

  shown = review.comparison.files[file]
  path = path_in(expected, shown.name)
  seen = Snapshot { bytes: shown.contents(review.written_in(file)) }
  if shown.contents(review.accepted_in(file)) is some(contents) {
    if seen.bytes is none and shown.name.cut_last('/') is (parent, some(_)) {
      io.make_folders(path_in(expected, parent))
    }

    seen.replace_if_unchanged(path, contents)
  } else {
    seen.remove_if_unchanged(path)
  }

  review.mark_written(file)
}
