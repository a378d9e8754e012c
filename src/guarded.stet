// Changes a file only if it still holds what the caller saw.
//
// A check followed by a save would lose an edit that came between the two. So the old file is moved
// to a spare name in the same step that replaces it, is checked there, and is put back if it
// differs.
import codec
import io { Folder }

const spare_prefix = ".snapreview-"

// Whether this is a file that `change` left behind when it was killed.
pub fn is_spare(own_name: Str) -> Bool { own_name.starts_with(spare_prefix) }

// None stands for no file. Fails with `changed` if the file isn't as it was `seen`.
pub fn change(folder: Folder, name: Str, seen: [u8]?, wanted: [u8]?) {
  // An existing file is only replaced or deleted by the two functions that check it first.
  claim never uses files except [
    files.read,
    Folder.make_folders,
    Folder.save_new,
    Folder.open_to_write,
    Folder.stage,
    Folder.remove,
    exchange,
    delete,
  ]
  claim before Folder.remove(_, removed, _) {
    any spare_beside(_) returned spare { removed == spare }
  }

  claim before Folder.open_to_write(_, _, may_create, _, _) { not may_create }

  // A read-only file is left alone.
  claim before exchange(_, _, _, _) { Folder.open_to_write(_, name) returned _ }
  claim before delete(_, _, _) { Folder.open_to_write(_, name) returned _ }

  // The only bytes that are written are the wanted ones, and it's those that take the file's place.
  claim before Folder.save_new(_, path, bytes, _, _) {
    path == name and wanted == bytes and seen is none
  }

  claim before Folder.stage(_, path, bytes, at, _, _, _) {
    path == name and wanted == bytes and any spare_beside(_) returned spare { at == spare }
  }

  claim before exchange(_, target, spare, required) {
    target == name and seen == required and Folder.stage(at: spare) returned _
  }

  claim before delete(_, target, required) {
    target == name and seen == required and wanted is none
  }

  // It succeeds only if it has done what was asked.
  claim if succeeds {
    match (seen, wanted) {
      (some(_), some(_)) => exchange returned _
      (some(_), none) => delete returned _
      (none, some(_)) => Folder.save_new returned _
      (none, none) => true
    }
  }

  match (seen, wanted) {
    (some(before), some(after)) => overwrite(folder, name, before, after)
    (some(before), none) => {
      check_writable(folder, name)
      delete(folder, name, before)
    }
    (none, some(after)) => create(folder, name, after)
    (none, none) => {}
  } catch io.Error { reason: :missing | :exists | :link, .. } {
    fail folder.error(name, :changed)
  }
}

fn create(folder: Folder, name: Str, contents: [u8]) {
  if name.cut_last('/') is (parent, some(_)) { folder.make_folders(parent) }
  folder.save_new(name, contents)
}

fn overwrite(folder: Folder, name: Str, seen: [u8], wanted: [u8]) {
  // The spare is only removed if it holds the checked old file, or this program's own new text.
  claim before Folder.remove(_, removed, _) {
    exchange(spare: removed) returned _
      or (exchange failed _ and after exchange failed _ {
        any Folder.read(_, path, _) returned found { path == removed and found == wanted }
      })
  }

  check_writable(folder, name)
  spare = spare_beside(name)
  folder.stage(name, wanted, at: spare)
  exchange(folder, name, spare, seen) catch e {
    // If the spare holds anything else, it's somebody's edit that couldn't be put back.
    held = folder.read(spare) catch _ { fail e }
    if held == wanted { folder.remove(spare) }
    fail e
  }

  folder.remove(spare)  // This syncs the folder, and so the swap.
}

fn exchange(folder: Folder, name: Str, spare: Str, seen: [u8]) {
  claim never uses files except [files.read, Folder.swap, Folder.rename]

  // Nothing moves until the file has been found unchanged.
  claim before Folder.swap(_, from, to, _) {
    from == spare and to == name and check(_, name, seen) returned _
  }

  // The old file is replaced outright only on a disk that can't swap.
  claim before Folder.rename(_, from, to, _, _) {
    from == spare and to == name and check(_, name, seen) returned _ and Folder.swap returned false
  }

  // On success the new text is in place, and what a swap moved aside was found unchanged there.
  claim if succeeds {
    Folder.swap.calls.size == 1
      and (Folder.swap returned true or Folder.rename returned _)
      and after Folder.swap(_, _, _, _) returned true { check(_, spare, seen) returned _ }
  }

  // Otherwise a swap is followed by just one more, which puts the user's edit back under its name.
  claim if fails and Folder.swap returned true {
    Folder.swap.calls.size == 2 and Folder.rename never called
  }

  check(folder, name, seen)
  if folder.swap(spare, name, durable: false) {
    check(folder, spare, seen) catch e {
      _ = folder.swap(spare, name)
      fail e
    }
  } else {
    folder.rename(spare, name)  // On a disk that can't swap, the first check has to do.
  }
}

fn delete(folder: Folder, name: Str, seen: [u8]) {
  claim never uses files except [files.read, Folder.rename_new, Folder.remove]

  // A file is only removed if it was found unchanged under its name, and again once moved aside.
  claim before Folder.rename_new(_, _, _, _, _) { check(_, name, seen) returned _ }
  claim before Folder.remove(_, removed, _) {
    Folder.rename_new(_, name, removed) returned _
      and after Folder.rename_new(_, _, _, _, _) returned _ { check(_, removed, seen) returned _ }
  }

  claim if succeeds {
    Folder.rename_new.calls.size == 1 and Folder.remove returned _
  }

  // One that was moved aside and found altered there is moved back.
  claim if check failed _ {
    every Folder.rename_new(_, from, to, _, _) returned _ {
      from != name or Folder.rename_new(_, to, name) called
    }
  }

  check(folder, name, seen)
  spare = spare_beside(name)
  folder.rename_new(name, spare, durable: false)
  check(folder, spare, seen) catch e {
    folder.rename_new(spare, name)
    fail e
  }

  folder.remove(spare)
}

// The disk would let a read-only file be swapped or removed.
fn check_writable(folder: Folder, name: Str) { _ = folder.open_to_write(name, create: false) }

// A file that another program has open for writing may be about to change.
fn check(folder: Folder, name: Str, seen: [u8]) {
  claim if succeeds {
    any Folder.read(_, path, _) returned found { path == name and found == seen }
  }

  if folder.is_open_for_writing(name) == true { fail folder.error(name, :busy) }
  if folder.read(name) != seen { fail folder.error(name, :changed) }
}

fn spare_beside(name: Str) -> Text {
  own_name = spare_prefix + codec.hex(Random.bytes(8))
  if name.cut_last('/') is (parent, some(_)) { "{parent}/{own_name}" } else { own_name }
}
