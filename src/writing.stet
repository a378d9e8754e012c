// Writes the accepted passages into the expected files.
import io
import tasks
import ./guarded
import ./late_output { NewNames }
import ./review { Review }

pub data Outcome {
  written: Size = 0,
  refused: Map<Size, Text> = Map(),  // why each of the other files wasn't written
}

// Each file is written whole or not at all, and one that fails doesn't hold up the others.
pub fn write_accepted(edit review: Review, expected: Path, actual: Path) -> Outcome {
  // No decision changes.
  claim identical(review.comparison, (old review).comparison)
  claim every id in 0..review.comparison.places.size {
    review.verdict(id) == (old review).verdict(id)
  }

  // Unless a signal or Ctrl-C came, each file is up to date afterwards, or is reported as refused.
  claim is_stopping returned true or every file in 0..review.comparison.files.size {
    result.refused.has(file) or not review.needs_writing(file)
  }

  var outcome = Outcome {}
  new_names = NewNames.of(review.comparison.files)

  // Deletions go first. On a disk that ignores case, one may free the name of a new file.
  pending = review.files_to_write().sorted_by(file => review.wanted(file) is not none)
  for at, file in pending {
    invariant every other in 0..review.comparison.files.size {
      outcome.refused.has(other) or pending[at..].has(other) or not review.needs_writing(other)
    }

    // After a signal or Ctrl-C, the file that's under way is finished, and no other is begun.
    if is_stopping() { break }
    as_cleanup(() => write_file(edit review, file, expected, actual, new_names)) catch e {
      outcome.refused[file] = match e {
        late_output.Refusal(:appeared) => "actual output has appeared"
        late_output.Refusal(:unchecked) => "actual output can't be checked"
        io.Error(failure) => reason(failure)
      }

      continue
    }

    outcome.written += 1
  }

  outcome
}

// A claim can ask about calls of this, and not of `tasks.is_canceled`.
fn is_stopping() -> Bool { tasks.is_canceled() }

fn reason(e: io.Error) -> Text {
  if e.reason is :changed { guarded.altered_reason } else { "can't be written: {e.reason}" }
}

fn write_file(edit review: Review, file: Size, expected: Path, actual: Path, new_names: NewNames) {
  // The file is required to hold what was shown, or what this review last wrote there. What
  // replaces it is the shown text with just the accepted passages applied.
  spec changed = (old review).comparison.files[file]
  claim before guarded.change(_, name, seen, wanted, _) {
    name == changed.name
      and seen == changed.contents((old review).written_in(file))
      and wanted == changed.contents((old review).accepted_in(file))
  }

  // A snapshot is only deleted once this write has found that it still has no output. A file that
  // this review created needs no such check.
  claim before guarded.change(_, name, _, wanted, _) {
    wanted is not none or changed.kind is :new or late_output.rule_out(actual, name) returned _
  }

  // A snapshot that was there at the start, and had output, is never deleted.
  claim before guarded.change(_, _, _, wanted, _) {
    wanted is not none or changed.kind is :new | :missing
  }

  // The next write to this file will expect what this one wrote, and the record of each other file
  // stays as it was.
  claim if succeeds {
    review.last_known(file) == (old review).wanted(file) and not review.needs_writing(file)
  }

  claim every other in 0..review.comparison.files.size {
    other == file
      or (review.last_known(other) == (old review).last_known(other)
        and review.needs_writing(other) == (old review).needs_writing(other))
  }

  // The permissions that a deletion finds are the ones that are asked for when it's taken back.
  claim before guarded.change(_, _, _, _, permissions) {
    permissions == (old review).deleted.get(file)
  }

  claim if succeeds {
    any guarded.change(_, _, _, _, _) returned found { review.deleted.get(file) == found }
  }

  // A write that fails isn't recorded as done.
  claim if succeeds { guarded.change returned _ } else { identical(review, old review) }

  shown = review.comparison.files[file]
  contents = review.wanted(file)
  if shown.kind is :missing and contents is none {
    late_output.rule_out(actual, shown.name, new_names)
  }

  removed = guarded.change(
    io.Folder.open_to_edit(expected),
    shown.name,
    seen: review.last_known(file),
    wanted: contents,
    permissions: review.deleted.get(file),
  )
  review.mark_written(file, removed)
}
