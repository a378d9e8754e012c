// Reads the expected and actual folders.
import file_trees
import io
import system { FileKind }
import ./changed_files { Versions }
import ./file_names { own_name }
import ./guarded

// A name that the list gives as not compared, and why.
pub data NotCompared { name: Text, reason: Text }

pub data Scan {
  differing: List<Versions> = [],
  equal_count: Size = 0,
  skipped: List<NotCompared> = [],  // Nothing at or below these names is ever written.
}

// Whether they're one folder, or one is inside the other.
pub fn overlap(expected: Path, actual: Path) -> Bool {
  io.is_within(expected, actual) or io.is_within(actual, expected)
}

// Fails only if one of the two folders can't be listed at all. With `failures_only`, a snapshot
// that has no output counts as equal.
pub fn scan(expected: Path, actual: Path, failures_only: Bool = false) -> Scan {
  claim if succeeds and failures_only {
    every versions in result.differing { versions.actual is not none }
  }

  var found = Scan {}, unreadable = Map<Text, Text>()
  in_expected = entries(expected, "expected", edit unreadable)
  in_actual = entries(actual, "actual", edit unreadable)

  var names = Set.of(in_expected.keys() + in_actual.keys()).keys(), skipped_names = Set<Text>()
  names.sort()  // A folder comes before what's in it.
  for name in names {
    // What's in a folder that can't be read mustn't look as if it had gone.
    if is_below_any(name, skipped_names) { continue }

    kinds = (in_expected.get(name), in_actual.get(name))
    versions = {
      if is_leftover(name) { fail Obstacle { reason: "left by an interrupted write" } }
      if unreadable.get(name) is some(reason) { fail Obstacle { reason } }
      if is_folder(kinds.0, kinds.1) { continue }
      Versions {
        name,
        expected: if kinds.0 is none { none } else { contents(expected, "expected", name) },
        actual: if kinds.1 is none { none } else { contents(actual, "actual", name) },
      }
    } catch e {
      found.skipped.push(NotCompared { name, reason: e.reason })
      skipped_names.add(name)
      continue
    }

    if versions.expected == versions.actual or (failures_only and versions.actual is none) {
      found.equal_count += 1
    } else {
      found.differing.push(versions)
    }
  }

  found
}

// Why a name is skipped.
type Obstacle { reason: Text }

// Lists a tree, and adds the folders that it can't enter to `unreadable`, each with the reason.
fn entries(folder: Path, side: Str, edit unreadable: Map<Text, Text>) -> Map<Text, FileKind> {
  all = io.walk(folder, enter: name => not is_ignored(name), on_failure: (name, e) => {
    unreadable[name] = unreadable_reason(side, e)
  })

  Map.of(all.filter(entry => not is_ignored(entry.name)), entry => (entry.name, entry.stat.kind))
}

// A repository's own files aren't snapshots.
fn is_ignored(name: Str) -> Bool { own_name(name) == ".git" }

// Whether it's a name that this program, or Stet's library, uses until a write is finished.
fn is_leftover(name: Str) -> Bool {
  guarded.is_spare(own_name(name)) or file_trees.is_unfinished(own_name(name))
}

fn is_below_any(name: Str, folders: Set<Text>) -> Bool {
  var rest = name
  while file_names.parent(rest) is some(parent) {
    if folders.has(parent) { return true }
    rest = parent
  }

  false
}

// Fails unless a name is a folder wherever it exists, or a plain file wherever it exists.
fn is_folder(expected: FileKind?, actual: FileKind?) -> Bool {
  match (expected, actual) {
    (some(:file) | none, some(:file) | none) => false
    (some(:folder) | none, some(:folder) | none) => true
    (some(:file | :folder), some(:file | :folder)) => {
      fail Obstacle { reason: "a file on one side and a folder on the other" }
    }
    else => fail Obstacle { reason: "a link or a special file" }
  }
}

fn contents(folder: Path, side: Str, name: Str) -> List<u8> {
  path = folder.inside(name) else panic("a listing has only plain relative names")
  io.read(path) catch e { fail Obstacle { reason: unreadable_reason(side, e) } }
}

fn unreadable_reason(side: Str, e: io.Error) -> Text {
  "can't be read in the {side} folder: {e.reason}"
}
