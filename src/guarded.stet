// Changes a file only if it still holds what the caller saw.
//
// A check followed by a save would lose an edit that came between the two. So the old file is moved
// to a spare name, is checked there, and is put back if it differs. If the disk can swap two files,
// the same step puts the new one in its place.
import codec
import file_details
import io { Folder }
import ./file_names

const spare_prefix = ".snapreview-"

// What the user is told when `change` fails with `changed`.
pub const altered_reason = "altered since it was shown"

// A file's read, write and execute bits.
pub type Permissions = Int where 0 <= it <= 0o777

// Whether this is a file that `change` left behind when it was killed.
pub fn is_spare(own_name: Str) -> Bool { own_name.starts_with(spare_prefix) }

// None stands for no file. Fails with `changed` if the file isn't as it was `seen`.
//
// If it deletes the file, it returns the permissions that it had. If it creates it, it gives it
// `permissions`, or else the usual ones.
pub fn change(
  folder: Folder,
  name: Str,
  seen: [u8]?,
  wanted: [u8]?,
  permissions: Permissions?,
) -> Permissions? {
  // An existing file is only replaced or deleted by the two functions that check it first.
  claim never uses files except [
    files.read,
    Folder.open_to_write,
    Folder.stage,
    Folder.remove,
    create,
    exchange,
    delete,
  ]
  claim before Folder.remove(_, removed, _) {
    any spare_beside(_) returned spare { removed == spare }
  }

  claim before Folder.open_to_write(_, _, may_create, _, _) { not may_create }

  // A read-only file is left alone.
  claim before exchange(_, _, _, _) { Folder.open_to_write(_, name) returned _ }
  claim before delete(_, _, _) { Folder.open_to_write(_, name) returned _ }

  // The only bytes that are written are the wanted ones, and it's those that take the file's place.
  claim before create(_, path, bytes, mode) {
    path == name and wanted == bytes and seen is none and mode == permissions
  }

  claim before Folder.stage(_, path, bytes, at, _, _, _) {
    path == name and wanted == bytes and any spare_beside(_) returned spare { at == spare }
  }

  claim before exchange(_, target, spare, required) {
    target == name and seen == required and Folder.stage(at: spare) returned _
  }

  claim before delete(_, target, required) {
    target == name and seen == required and wanted is none
  }

  // It succeeds only if it has done what was asked.
  claim if succeeds {
    match (seen, wanted) {
      (some(_), some(_)) => exchange returned _
      (some(_), none) => delete returned _
      (none, some(_)) => create returned _
      (none, none) => true
    }
  }

  match (seen, wanted) {
    (some(before), some(after)) => overwrite(folder, name, before, after)
    (some(before), none) => {
      check_writable(folder, name)
      return delete(folder, name, before)
    }
    (none, some(after)) => create(folder, name, after, permissions)
    (none, none) => {}
  } catch io.Error { reason: :missing | :exists | :link, .. } {
    fail folder.error(name, :changed)
  }

  none
}

fn create(folder: Folder, name: Str, contents: [u8], permissions: Permissions?) {
  claim never uses files except [
    files.read,
    Folder.make_folders,
    Folder.create_new,
    io.File.add,
    file_details.set_metadata,
    io.File.close,
    Folder.rename_new,
    Folder.remove,
  ]

  // The file gets its name once it holds just these contents.
  claim before io.File.add(_, bytes) { bytes == contents }
  claim before Folder.rename_new(_, from, to, _, _) {
    to == name
      and Folder.create_new(_, from) returned _
      and io.File.add returned _
      and io.File.add.calls.size == 1
  }

  claim if succeeds { Folder.rename_new returned _ }
  claim before Folder.remove(_, removed, _) { Folder.create_new(_, removed) returned _ }

  // It's never more open than its permissions, even at the start.
  claim before Folder.create_new(_, _, replacing, mode, _) {
    replacing is none and mode == permissions
  }

  if file_names.parent(name) is some(parent) { folder.make_folders(parent) }
  spare = spare_beside(name)
  file = folder.create_new(spare, replacing: none, mode: permissions)
  {
    file.add(contents)

    // The umask may have taken some away. A disk whose modes are fixed may refuse to set them.
    if permissions is some(mode) and file_details.metadata_of(file).mode != mode {
      file_details.set_metadata(file, mode: mode)
    }

    file.close()
    folder.rename_new(spare, name)
  } catch e {
    folder.remove(spare)
    fail e
  }
}

fn overwrite(folder: Folder, name: Str, seen: [u8], wanted: [u8]) {
  // A spare is only removed if it holds the checked old file, or this program's own new text.
  claim before Folder.remove(_, removed, _) {
    exchange(spare: removed) returned _
      or was_moved_aside(name, seen, removed)
      or (exchange failed _ and after exchange failed _ {
        any Folder.read(_, path, _) returned found { path == removed and found == wanted }
      })
  }

  check_writable(folder, name)
  spare = spare_beside(name)
  folder.stage(name, wanted, at: spare)
  exchange(folder, name, spare, seen) catch e {
    // If the spare holds anything else, it's somebody's edit that couldn't be put back.
    held = folder.read(spare) catch _ { fail e }
    if held == wanted { folder.remove(spare) }
    fail e
  }

  folder.remove(spare)  // This syncs the folder, and so the swap.
}

fn exchange(folder: Folder, name: Str, spare: Str, seen: [u8]) {
  claim never uses files except [files.read, Folder.swap, exchange_in_steps]

  // Nothing moves until the file has been found unchanged.
  claim before Folder.swap(_, from, to, _) {
    from == spare and to == name and check(_, name, seen) returned _
  }

  // The name is only ever left empty on a disk that can't swap.
  claim before exchange_in_steps(_, target, from, required) {
    target == name and from == spare and required == seen and Folder.swap returned false
  }

  // On success the new text is in place, and what a swap moved aside was found unchanged there.
  claim if succeeds {
    Folder.swap.calls.size == 1
      and (Folder.swap returned true or exchange_in_steps returned _)
      and after Folder.swap(_, _, _, _) returned true { check(_, spare, seen) returned _ }
  }

  // Otherwise a swap is followed by just one more, which puts the user's edit back under its name.
  claim if fails and Folder.swap returned true {
    Folder.swap.calls.size == 2 and exchange_in_steps never called
  }

  check(folder, name, seen)
  if folder.swap(spare, name, durable: false) {
    check(folder, spare, seen) catch e {
      _ = folder.swap(spare, name)
      fail e
    }
  } else {
    exchange_in_steps(folder, name, spare, seen)
  }
}

// For a disk that can't swap. An edit that comes while the name is empty keeps that name.
fn exchange_in_steps(folder: Folder, name: Str, spare: Str, seen: [u8]) {
  claim never uses files except [files.read, move_aside, Folder.rename_new, Folder.remove]
  claim before Folder.remove(_, removed, _) { was_moved_aside(name, seen, removed) }
  claim before Folder.rename_new(_, _, to, _, _) { to == name }
  claim if succeeds { Folder.rename_new(_, spare, name) returned _ }

  (aside, _) = move_aside(folder, name, seen)
  folder.rename_new(spare, name) catch e {
    // Unless an edit has taken its place, the old file goes back. If it can't, it stays aside.
    if e.reason is :exists {
      folder.remove(aside)
    } else {
      folder.rename_new(aside, name) catch _ {}
    }

    fail e
  }

  folder.remove(aside, durable: false)
}

fn delete(folder: Folder, name: Str, seen: [u8]) -> Permissions {
  claim never uses files except [files.read, move_aside, Folder.remove]

  // A file is only removed if it was found unchanged under its name, and again once moved aside.
  claim before move_aside(_, _, _) { check(_, name, seen) returned _ }
  claim before Folder.remove(_, removed, _) { was_moved_aside(name, seen, removed) }
  claim if succeeds { move_aside.calls.size == 1 and Folder.remove returned _ }

  check(folder, name, seen)
  (aside, permissions) = move_aside(folder, name, seen)
  folder.remove(aside)
  permissions
}

// Returns the file's spare name and its permissions. Fails unless it's found unchanged there.
fn move_aside(folder: Folder, name: Str, seen: [u8]) -> (Text, Permissions) {
  claim never uses files except [files.read, Folder.rename, Folder.rename_new]

  // The one move that could replace a file is to a name that was just made up.
  claim before Folder.rename(_, from, to, _, _) {
    from == name and any spare_beside(_) returned spare { to == spare }
  }

  claim before Folder.rename_new(_, _, to, _, _) { to == name }
  claim if succeeds {
    Folder.rename(_, name, result.0) returned _
      and Folder.rename_new never called
      and after Folder.rename(_, _, _, _, _) returned _ { check(_, result.0, seen) returned _ }
  }

  // One that was found altered there is moved back.
  claim if fails {
    after Folder.rename(_, _, to, _, _) returned _ { Folder.rename_new(_, to, name) called }
  }

  // On NFS, `rename_new` would link and then remove, and so lose an edit that came in between.
  aside = spare_beside(name)
  folder.rename(name, aside, durable: false)
  {
    check(folder, aside, seen)
    (aside, file_details.metadata_of(folder.open(aside)).mode & 0o777)
  } catch e {
    folder.rename_new(aside, name)
    fail e
  }
}

spec fn was_moved_aside(name: Str, seen: [u8], to: Str) -> Bool {
  any move_aside(_, from, required) returned moved {
    from == name and required == seen and moved.0 == to
  }
}

// The disk would let a read-only file be swapped or removed.
fn check_writable(folder: Folder, name: Str) { _ = folder.open_to_write(name, create: false) }

// A file that another program has open for writing may be about to change.
fn check(folder: Folder, name: Str, seen: [u8]) {
  claim if succeeds {
    any Folder.read(_, path, _) returned found { path == name and found == seen }
  }

  if folder.is_open_for_writing(name) == true { fail folder.error(name, :busy) }
  if folder.read(name) != seen { fail folder.error(name, :changed) }
}

fn spare_beside(name: Str) -> Text {
  own_name = spare_prefix + codec.hex(Random.bytes(8))
  if file_names.parent(name) is some(parent) { "{parent}/{own_name}" } else { own_name }
}
