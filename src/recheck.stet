// A passage is left off the list because the review's record says that it's written. That record
// can be wrong, if a file was edited afterwards or the disk failed after a write had changed it. So
// the files are read once more at the end.
import io { Folder }
import ./file_names
import ./folders { NotCompared }
import ./review { Review }

// Returns the files that don't hold what was shown, or what the review last wrote there. It leaves
// out those that still need writing, which are on the list anyway.
pub fn find_altered(review: Review, expected: Path) -> List<NotCompared> {
  claim every file, shown in review.comparison.files {
    review.needs_writing(file)
      or (any entry in result { entry.name == shown.name })
      or was_found(expected, shown.name, review.last_known(file))
  }

  // So a file that has nothing else on the list was found to hold the actual output.
  claim every file, shown in review.comparison.files {
    if review.is_settled(file) and result.is_empty() {
      was_found(expected, shown.name, shown.actual())
    }
  }

  var found = List<NotCompared>(), listings = Listings {}
  for file, shown in review.comparison.files {
    if review.needs_writing(file) { continue }
    is_as_known = if review.last_known(file) is some(contents) {
      holds(expected, shown.name, contents)
    } else {
      is_absent(expected, shown.name, edit listings)
    }

    if not is_as_known {
      found.push(NotCompared { name: shown.name, reason: "changed during the review" })
    }
  }

  found
}

// Whether this file has been read again, and found to hold these contents. None stands for no file.
pub spec fn was_found(folder: Path, name: Str, contents: [u8]?) -> Bool {
  if contents is some(bytes) {
    any holds(asked_folder, asked_name, asked_bytes) returned true {
      asked_folder == folder and asked_name == name and asked_bytes == bytes
    }
  } else {
    any is_absent(asked_folder, asked_name, _) returned true {
      asked_folder == folder and asked_name == name
    }
  }
}

// A file that can't be read doesn't count as holding anything.
pub fn holds(folder: Path, name: Str, contents: [u8]) -> Bool {
  claim if result {
    any Folder.read(_, path, _) returned found { path == name and found == contents }
  }

  (Folder.open_to_read(folder).read(name) == contents) catch _ { false }
}

// On a disk that ignores case, another spelling of the name may exist, as it does after a rename.
fn is_absent(folder: Path, name: Str, edit listings: Listings) -> Bool {
  {
    opened = Folder.open_to_read(folder)
    opened.stat(name) is none or not listings.has(opened, name)
  } catch e {
    e.reason is :missing
  }
}

// The names in each subfolder, as they're spelled on the disk. Each is listed just once.
type Listings { by_parent: Map<Text, Set<Text>> = Map() }

fn Listings.has(edit self, folder: Folder, name: Str) -> Bool {
  parent = file_names.parent(name) else ""
  if not @by_parent.has(parent) { @by_parent[parent] = Set.of(folder.list_names(parent)) }
  @by_parent[parent].has(file_names.own_name(name))
}
