// The program may not follow a link out of either folder, and the attempt would print advice about
// package.stet. So this looks for such a link first, without following one or leaving the folders.
//
// A path can't be resolved without following its links, so each way to spell one has a test of its
// own. In the examples, the folder is /home/me/a, and a/link is a link inside it. README.md gives
// the spellings that are missed, and test/linked_folders.py tries the rest.
import file_details
import io
import system

// Whether the path to either folder goes through a link that's inside the other folder.
pub fn either_goes_through_other(expected: Path, actual: Path) -> Bool {
  if begins_as_given(expected, actual) or begins_as_given(actual, expected) { return true }

  // Even looking at a path follows any link before its last name. A full path can be checked for
  // one against where the other really is, so the other is looked at first.
  if expected.display().starts_with("/") {
    is_spelled_otherwise(expected, actual) or is_spelled_otherwise(actual, expected)
  } else {
    is_spelled_otherwise(actual, expected) or is_spelled_otherwise(expected, actual)
  }
}

// Catches `a/link/sub a`, where the path begins as the folder was given.
fn begins_as_given(path: Path, folder: Path) -> Bool {
  has_link_after(path.display(), folder.display(), folder)
}

// Catches a path through a link in the folder that doesn't begin as the folder was given.
fn is_spelled_otherwise(path: Path, folder: Path) -> Bool {
  // If the folder is given by a link, finding where it really is would follow that link.
  if io.stat_no_follow(folder)?.kind != :folder { return false }
  real = io.real_path(folder)
  if begins_as_full_path(path, folder, real) { return true }

  // The rest only catch a path that ends in a link.
  last = io.stat_no_follow(path) else return false
  last.kind is :link and (points_through_link(path, folder, real) or is_inside(last, folder))
}

// Catches `/home/me/a/link/sub a`, where the path begins with the folder's `real` one.
fn begins_as_full_path(path: Path, folder: Path, real: Str) -> Bool {
  has_link_after(path.display(), real, folder)
}

// Catches `relay a`, where relay is a link outside the folder that points to a/link/sub, or to
// /home/me/a/link/sub.
fn points_through_link(link: Path, folder: Path, real: Str) -> Bool {
  target = target_of(link)
  has_link_after(target, folder.display(), folder) or has_link_after(target, real, folder)
}

// Catches `a/link /home/me/a` and `../me/a/link a`, where the path ends at the link. The spellings
// have nothing in common, so this looks for the link itself among all that the folder holds.
fn is_inside(link: io.Stat, folder: Path) -> Bool {
  entries = io.walk(folder, enter: _ => true, on_failure: (_, _) => {})
  entries.any(entry => entry.stat.is_same_file(link))
}

// Where a link points, as a path from the working folder.
fn target_of(link: Path) -> Text {
  target = system.decode_file_name(file_details.link_target(link))
  if target.starts_with("/") { return target }
  names = names_in(link.display())
  names[..names.size - 1].join("/") + "/" + target
}

// Whether `path` begins with `start`, which is a spelling of `folder`, and has a link between
// that and any `..`. An open Folder follows no link, and fails with `link` at one that's on the
// way.
fn has_link_after(path: Str, start: Str, folder: Path) -> Bool {
  (names, first_names) = (names_in(path), names_in(start))
  if names.first_items(first_names.size) != first_names { return false }
  rest = names[first_names.size..]
  below = rest[..rest.find("..") else rest.size].join("/")
  if below.is_empty() { return false }
  (io.Folder.open_to_read(folder).stat(below)?.kind == :link) catch e { e.reason is :link }
}

// A path's names, without those that make no difference. The first is where it starts from, / or .
fn names_in(path: Str) -> List<Text> {
  var names: List<Text> = [if path.starts_with("/") { "/" } else { "." }]
  for name in path.split('/') {
    if name != "" and name != "." { names.push(name) }
  }

  names
}
