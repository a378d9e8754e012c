// The program may not follow a link out of either folder, and the attempt would print advice about
// package.stet. So this looks for such a link first, without following one or leaving the folders.
import file_details
import io
import system

// Whether either path goes through a link that's inside the other folder. It misses the spellings
// that README.md gives as a limit.
pub fn cross(expected: Path, actual: Path) -> Bool {
  if has_link_after(expected.display(), actual.display(), actual)
      or has_link_after(actual.display(), expected.display(), expected) {
    return true
  }

  // Even looking at a path follows any link before its last name. A full path can be checked for
  // one against where the other really is, so the other is looked at first.
  if expected.display().starts_with("/") {
    enters(expected, actual) or enters(actual, expected)
  } else {
    enters(actual, expected) or enters(expected, actual)
  }
}

// Whether `path` goes through a link in `folder`, however that's spelled, unless it's a link
// itself.
fn enters(path: Path, folder: Path) -> Bool {
  if io.stat_no_follow(folder)?.kind != :folder { return false }
  real = io.real_path(folder)
  if has_link_after(path.display(), real, folder) { return true }

  link = io.stat_no_follow(path) else return false
  if link.kind is not :link { return false }
  target = target_of(path)
  [folder.display(), real].any(start => has_link_after(target, start, folder))
    or io
      .walk(folder, enter: _ => true, on_failure: (_, _) => {})
      .any(entry => entry.stat.is_same_file(link))
}

// Where a link points, as a path from the working folder.
fn target_of(link: Path) -> Text {
  target = system.decode_file_name(file_details.link_target(link))
  if target.starts_with("/") { return target }
  names = names_in(link.display())
  names[..names.size - 1].join("/") + "/" + target
}

// Whether `path` begins with `start`, which is a spelling of `folder`, and has a link after that.
fn has_link_after(path: Str, start: Str, folder: Path) -> Bool {
  (names, first_names) = (names_in(path), names_in(start))
  if names.first_items(first_names.size) != first_names { return false }
  rest = names[first_names.size..]
  below = rest[..rest.find("..") else rest.size].join("/")
  if below.is_empty() { return false }
  (io.Folder.open_to_read(folder).stat(below)?.kind == :link) catch e { e.reason is :link }
}

// The first is where the path starts from.
fn names_in(path: Str) -> List<Text> {
  var names: List<Text> = [if path.starts_with("/") { "/" } else { "." }]
  for name in path.split('/') {
    if name != "" and name != "." { names.push(name) }
  }

  names
}
