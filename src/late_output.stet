// The tests may still have been running when the folders were read. So before a snapshot is deleted
// for having no output, the actual folder is looked at again.
import io { Folder }
import unicode
import ./changed_files { ChangedFile }

pub type Refusal = appeared | unchecked

// The names of a review's new files, by a key that's the same however a name is spelled.
pub type NewNames { by_key: Map<Text, List<Text>> }

pub fn NewNames.of(shown: [ChangedFile]) -> NewNames {
  var by_key = Map<Text, List<Text>>()
  for file in shown {
    if file.kind is :new {
      by_key.get_or_insert(unicode.name_key(file.name), []).push(file.name)
    }
  }

  NewNames { by_key }
}

// Fails unless the actual folder is there, and has no output under this name.
pub fn rule_out(actual: Path, name: Str, new_names: NewNames) {
  claim if succeeds {
    any Folder.open_to_read(path) returned folder {
      path == actual
        and any Folder.stat(asked, asked_name) returned found {
          asked.name == folder.name
            and asked_name == name
            and (found is none or is_respelled(_, name) returned true)
        }
    }
  }

  has_output = {
    folder = Folder.open_to_read(actual)
    folder.stat(name) is some(found) and not is_respelled(folder, name, found, new_names)
  } catch _ {
    fail Refusal.unchecked
  }

  if has_output { fail Refusal.appeared }
}

// On a disk that ignores case, a snapshot's old name also finds the new file that it's renamed to.
fn is_respelled(folder: Folder, name: Str, found: io.Stat, new_names: NewNames) -> Bool {
  spellings = new_names.by_key.get(unicode.name_key(name)) else return false
  spellings.any(spelling => folder.stat(spelling) is some(other) and other.is_same_file(found))
}
