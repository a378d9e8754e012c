// A passage is left off the list because the review's record says that it's written. That record
// can be wrong, if a file was edited afterwards or the disk failed after a write had changed it. So
// the files are read once more at the end.
import io { Folder }
import ./folders { Skipped }
import ./review { Review }

// Returns the files that don't hold what the review last knew them to. It leaves out those that
// still need writing, which are on the list anyway.
pub fn changed_files(review: Review, expected: Path) -> List<Skipped> {
  claim every file, shown in review.comparison.files {
    review.needs_writing(file)
      or (any entry in result { entry.name == shown.name })
      or was_found(expected, shown.name, review.last_known(file))
  }

  // So a file that has nothing else on the list was found to hold the actual output.
  claim every file, shown in review.comparison.files {
    if review.is_settled(file) and result.is_empty() {
      was_found(expected, shown.name, shown.actual())
    }
  }

  var found = List<Skipped>()
  for file, shown in review.comparison.files {
    if review.needs_writing(file) or holds(expected, shown.name, review.last_known(file)) {
      continue
    }

    found.push(Skipped { name: shown.name, reason: "changed during the review" })
  }

  found
}

// Whether this file has been read again, and found to hold these contents.
pub spec fn was_found(folder: Path, name: Str, contents: [u8]?) -> Bool {
  any holds(asked_folder, asked_name, asked_contents) returned true {
    asked_folder == folder and asked_name == name and asked_contents == contents
  }
}

// None stands for no file. A file that can't be read doesn't count as holding anything.
pub fn holds(folder: Path, name: Str, contents: [u8]?) -> Bool {
  claim if result and contents is some(bytes) {
    any Folder.read(_, path, _) returned found { path == name and found == bytes }
  }

  {
    opened = Folder.open_to_read(folder)
    if contents is some(bytes) { opened.read(name) == bytes } else { is_absent(opened, name) }
  } catch e {
    contents is none and e.reason is :missing
  }
}

// On a disk that ignores case, another spelling of the name may exist, as it does after a rename.
fn is_absent(folder: Folder, name: Str) -> Bool {
  if folder.stat(name) is none { return true }
  (parent, own_name) = if name.cut_last('/') is (first, some(last)) {
    (first, last)
  } else {
    ("", name)
  }

  not folder.list_names(parent).has(own_name)
}
