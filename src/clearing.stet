// Removes approved output from the actual folder.
import io
import tasks
import ./folders
import ./guarded
import ./recheck
import ./report
import ./review { Review }

// Approved output that's still in the actual folder.
pub data NotRemoved { name: Text, reason: Text }

table Refusal      | reason: Str {
  interrupted      | "interrupted"
  snapshot_changed | "its snapshot has changed"
  overlap          | "the two folders now overlap"
}

// Removes the output of each file whose passages are all accepted and written. One that fails
// doesn't hold up the others, and is returned. Like the files, those are in order of names.
pub fn remove_approved(review: Review, expected: Path, actual: Path) -> List<NotRemoved> {
  // It only asks to remove the output of a file that has no passage on the list.
  claim before remove_output(name, approved, snapshots, outputs) {
    snapshots == expected and outputs == actual and any file, shown in review.comparison.files {
      name == shown.name
        and approved == shown.patch.after
        and every id in report.unsettled(review) { review.comparison.places[id].file != file }
    }
  }

  // No approved output is passed over in silence.
  claim every file, shown in review.comparison.files {
    not review.is_settled(file)
      or remove_output(shown.name) returned _
      or any entry in result { entry.name == shown.name }
  }

  var left = List<NotRemoved>()
  for file, shown in review.comparison.files {
    if not is_approved(review, file) { continue }
    remove_output(shown.name, shown.patch.after, expected, actual) catch e {
      reason: Text = match e {
        Refusal(refusal) => refusal.reason
        io.Error(failure) if failure.reason is :changed => guarded.altered_reason
        io.Error(failure) => "{failure.reason}"
      }

      left.push(NotRemoved { name: shown.name, reason })
    }
  }

  left
}

fn is_approved(review: Review, file: Size) -> Bool {
  claim result == review.is_settled(file)

  not review.written_in(file).has(false) and not review.needs_writing(file)
}

fn remove_output(name: Str, approved: [u8], expected: Path, actual: Path) {
  // The output has to be what was approved, and its snapshot has been found to hold the same.
  claim before guarded.change(_, target, seen, wanted, _) {
    target == name
      and seen == approved
      and wanted is none
      and recheck.was_found(expected, name, approved)
  }

  claim before io.Folder.open_to_edit(path) { path == actual }
  claim if succeeds {
    guarded.change returned _ or is_gone(actual, name) returned true
  }

  if is_gone(actual, name) { return }

  // The output mustn't be the last copy of what was approved.
  is_saved = recheck.holds(expected, name, approved)

  // A signal or Ctrl-C only arrives at a wait, so this comes after the reads.
  if tasks.is_canceled() { fail Refusal.interrupted }
  if not is_saved { fail Refusal.snapshot_changed }

  // From here on, the file is finished even if one comes.
  as_cleanup(() => {
    // If a folder has been replaced by a link, the output may be a snapshot itself.
    if folders.overlap(expected, actual) { fail Refusal.overlap }
    folder = io.Folder.open_to_edit(actual)
    _ = guarded.change(folder, name, seen: approved, wanted: none, permissions: none)
  })
}

fn is_gone(actual: Path, name: Str) -> Bool {
  (io.Folder.open_to_read(actual).stat(name) is none) catch e { e.reason is :missing }
}
