// Gathers the passages of all the files into groups that make the same change.
import ./changed_files { ChangedFile, Kind }

// Passages are numbered across all of the files, in order.
pub type PassageId = Size

// A file's position, and a passage's position in that file.
pub data Place { file: Size, index: Size }

// What the members of a group have in common.
pub data Change { kind: Kind, removed: [u8], added: [u8] }

pub data Group {
  number: Size,
  members: List<PassageId>,   // those in the rarest surroundings come first
  examples: List<PassageId>,  // one for each of the surroundings, the commonest first
  file_count: Size,
}

pub type Comparison {
  pub readonly files: List<ChangedFile>,
  pub readonly places: List<Place>,         // by passage
  pub readonly group_of: List<Size>,        // by passage, the number of its group
  pub readonly first_ids: List<PassageId>,  // by file
  pub readonly groups: List<Group>,         // the largest first
}
  claim @group_of.size == @places.size and every number in @group_of { number < @groups.size }
  claim is_numbering(@files, @places, @first_ids)
  // Two passages are in one group exactly when they make the same change.
  claim every a in 0..@places.size {
    every b in 0..@places.size {
      (@group_of[a] == @group_of[b])
        == (change_at(@files, @places[a]) == change_at(@files, @places[b]))
    }
  }

// Each passage of each file has the id `first_ids[file] + index`, and there are no other ids.
spec fn is_numbering(files: [ChangedFile], places: [Place], first_ids: [PassageId]) -> Bool {
  first_ids.size == files.size
    and (every file, first in first_ids {
      first + files[file].patch.passages.size <= places.size
        and every index in 0..files[file].patch.passages.size {
          places[first + index].file == file and places[first + index].index == index
        }
    })
    and every id, place in places {
      place.file < files.size
        and place.index < files[place.file].patch.passages.size
        and first_ids[place.file] + place.index == id
    }
}

// A group is odd if the largest has at least this many times as many members.
const odd_ratio = 10

// How much of the line on each side of a passage counts as its surroundings.
const surrounding_bytes = 30

pub fn Comparison.new(take files: List<ChangedFile>) -> Comparison {
  claim result.files == files

  (places, first_ids) = number_passages(files)
  group_of = numbered(places.map(place => change_at(files, place)))
  groups = groups_by_size(files, places, group_of)
  Comparison { files, places, group_of, first_ids, groups }
}

fn number_passages(files: [ChangedFile]) -> (List<Place>, List<PassageId>) {
  claim is_numbering(files, result.0, result.1)

  var places = List<Place>(), first_ids = List<PassageId>()
  for file, changed in files {
    invariant is_numbering(files[..file], places, first_ids)

    first_ids.push(places.size)
    places.append(List.filled_by(changed.patch.passages.size, index => Place { file, index }))
  }

  (places, first_ids)
}

// Losing the actual output is the same change whatever the file held.
fn change_at(files: [ChangedFile], place: Place) -> Change {
  file = files[place.file]
  if file.kind is :missing { return Change { kind: :missing, removed: [], added: [] } }
  Change {
    kind: file.kind,
    removed: file.patch.removed(place.index),
    added: file.patch.added(place.index),
  }
}

// Gives equal keys the same number, counting from 0.
fn numbered<K: Key + Copy>(keys: [K]) -> List<Size> {
  claim result.size == keys.size
  claim every a in 0..keys.size {
    every b in 0..keys.size { (result[a] == result[b]) == (keys[a] == keys[b]) }
  }

  var seen = Map<K, Bool>(), numbers = List<Size>()
  for at, key in keys {
    invariant numbers.size == at
    invariant every a in 0..at {
      numbers[a] < seen.size and seen.key_at(numbers[a]) == keys[a]
    }

    numbers.push(seen.position_or_insert(key, true))
  }

  numbers
}

fn groups_by_size(files: [ChangedFile], places: [Place], group_of: [Size]) -> List<Group> {
  claim every number in group_of { number < result.size }

  var members = List<List<PassageId>>()
  for id, number in group_of {
    members.grow_to(number + 1, [])
    members[number].push(id)
  }

  var groups = List.filled_by(members.size, number => group(files, places, number, members[number]))
  groups.sort_by_int(each_group => -each_group.members.size)
  groups
}

fn group(files: [ChangedFile], places: [Place], number: Size, ids: [PassageId]) -> Group {
  var by_surroundings = Map<([u8], [u8]), List<PassageId>>(), file_count: Size = 0
  for i, id in ids {
    place = places[id]
    if i == 0 or places[ids[i - 1]].file != place.file { file_count += 1 }
    around = files[place.file].surroundings(place.index, surrounding_bytes)
    by_surroundings.get_or_insert(around, []).push(id)
  }

  var alike = by_surroundings.values()
  alike.sort_by_int(set => -set.size)
  examples = alike.map(set => set[0])
  alike.sort_by_int(set => set.size)
  Group { number, members: alike.flat_map(set => copy set), examples, file_count }
}

pub fn Comparison.change(self, id: PassageId) -> Change { change_at(@files, @places[id]) }

pub fn Comparison.file_of(self, id: PassageId) -> read ChangedFile { @files[@places[id].file] }

// Whether a group is so rare, beside the largest, that it probably has another cause.
pub fn Comparison.is_odd(self, group: Group) -> Bool {
  largest = @groups[0].members.size
  (group.members.size == 1 and largest > 1) or group.members.size * odd_ratio <= largest
}
