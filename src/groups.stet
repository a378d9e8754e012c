// Gathers the passages of all the files into groups that make the same change.
import ./changed_files { ChangedFile, Kind }

// Passages are numbered across all of the files, in order.
pub type PassageId = Size

// A file's position, and a passage's position in that file.
pub data Place { file: Size, index: Size }

// What the members of a group have in common.
pub data Change { kind: Kind, removed: [u8], added: [u8] }

pub data Group {
  number: Size,  // in the order in which groups were found, so not its position in the list
  members: List<PassageId>,  // those in the rarest surroundings come first
  examples: List<PassageId>,  // one for each of the surroundings, the commonest first
  file_count: Size,
}

pub type Comparison {
  pub readonly files: List<ChangedFile>,
  pub readonly places: List<Place>,         // by passage
  pub readonly group_of: List<Size>,        // by passage, the number of its group
  pub readonly first_ids: List<PassageId>,  // by file
  pub readonly groups: List<Group>,         // the largest first
}
  claim @group_of.size == @places.size and every number in @group_of { number < @groups.size }
  claim is_numbering(@files, @places, @first_ids)
  // Two passages are in one group exactly when they make the same change.
  claim every a in 0..@places.size {
    every b in 0..@places.size {
      (@group_of[a] == @group_of[b])
        == (change_at(@files, @places[a]) == change_at(@files, @places[b]))
    }
  }
  claim is_listing(@group_of, @groups)

// Each group is listed once, with exactly the passages that have its number.
spec fn is_listing(group_of: [Size], groups: [Group]) -> Bool {
  (every listed in groups { lists_its_own(group_of, listed) })
    and (every number in group_of {
      any listed in groups { listed.number == number }
    })
    and every j in 0..groups.size {
      every i in 0..j { groups[i].number != groups[j].number }
    }
}

spec fn lists_its_own(group_of: [Size], listed: Group) -> Bool {
  listed.members.size > 0
    and (every id in listed.members { id < group_of.size and group_of[id] == listed.number })
    and (every id, number in group_of { number != listed.number or listed.members.has(id) })
    and listed.members.size == group_of.count_of(listed.number)
    and every id in listed.examples { listed.members.has(id) }
}

// Each passage of each file has the id `first_ids[file] + index`, and there are no other ids.
spec fn is_numbering(files: [ChangedFile], places: [Place], first_ids: [PassageId]) -> Bool {
  first_ids.size == files.size
    and (every file, first in first_ids {
      first + files[file].patch.passages.size <= places.size
        and every index in 0..files[file].patch.passages.size {
          places[first + index].file == file and places[first + index].index == index
        }
    })
    and every id, place in places {
      place.file < files.size
        and place.index < files[place.file].patch.passages.size
        and first_ids[place.file] + place.index == id
    }
}

// A row is odd if the largest has at least this many times as many passages.
const odd_ratio = 10

// How much of the line on each side of a passage counts as its surroundings.
const surrounding_bytes = 30

pub fn Comparison.new(take files: List<ChangedFile>) -> Comparison {
  claim result.files == files

  (places, first_ids) = number_passages(files)
  group_of = numbered(places.map(place => change_at(files, place)))
  groups = groups_by_size(files, places, group_of)
  Comparison { files, places, group_of, first_ids, groups }
}

fn number_passages(files: [ChangedFile]) -> (List<Place>, List<PassageId>) {
  claim is_numbering(files, result.0, result.1)

  var places = List<Place>(), first_ids = List<PassageId>()
  for file, changed in files {
    first_ids.push(places.size)
    places.append(List.filled_by(changed.patch.passages.size, index => Place { file, index }))
  }

  (places, first_ids)
}

// Losing the actual output is the same change whatever the file held.
fn change_at(files: [ChangedFile], place: Place) -> Change {
  file = files[place.file]
  if file.kind is :missing { return Change { kind: :missing, removed: [], added: [] } }
  Change {
    kind: file.kind,
    removed: file.patch.removed(place.index),
    added: file.patch.added(place.index),
  }
}

// Gives equal keys the same number, counting from 0.
fn numbered<K: Key + Copy>(keys: [K]) -> List<Size> {
  claim result.size == keys.size and has_no_gaps(result)
  claim every a in 0..keys.size {
    every b in 0..keys.size { (result[a] == result[b]) == (keys[a] == keys[b]) }
  }

  var seen = Map<K, Bool>(), numbers = List<Size>()
  for at, key in keys {
    invariant numbers.size == at
    invariant every number in 0..seen.size { numbers.has(number) }
    invariant every a in 0..at {
      numbers[a] < seen.size and seen.key_at(numbers[a]) == keys[a]
    }

    numbers.push(seen.position_or_insert(key, true))
  }

  numbers
}

fn groups_by_size(files: [ChangedFile], places: [Place], group_of: [Size]) -> List<Group> {
  proved require has_no_gaps(group_of)
  claim every number in group_of { number < result.size }
  claim is_listing(group_of, result)

  members = members_by_number(group_of)
  var groups = List.filled_by(members.size, number => group(files, places, number, members[number]))
  prove every listed in groups { lists_its_own(group_of, listed) }
  prove is_listing(group_of, groups)
  groups.sort_by_int(each_group => -each_group.members.size)
  groups
}

spec fn has_no_gaps(numbers: [Size]) -> Bool {
  every number in numbers {
    every lower in 0..number { numbers.has(lower) }
  }
}

fn members_by_number(group_of: [Size]) -> List<List<PassageId>> {
  claim every number in group_of { number < result.size }
  claim result.size == 0 or group_of.has(result.size - 1)
  claim every id, number in group_of { result[number].has(id) }
  claim every number, ids in result {
    ids.size == group_of.count_of(number)
      and every id in ids { id < group_of.size and group_of[id] == number }
  }

  var members = List<List<PassageId>>()
  for at, number in group_of {
    invariant every id in 0..at {
      group_of[id] < members.size and members[group_of[id]].has(id)
    }

    invariant every earlier, ids in members {
      ids.size == group_of[..at].count_of(earlier)
        and every id in ids { id < at and group_of[id] == earlier }
    }

    members.grow_to(number + 1, [])
    members[number].push(at)
  }

  members
}

fn group(files: [ChangedFile], places: [Place], number: Size, ids: [PassageId]) -> Group {
  claim result.number == number and result.members.size == ids.size
  claim every id in ids { result.members.has(id) }
  claim every id in result.members { ids.has(id) }
  claim every id in result.examples { result.members.has(id) }

  var file_count: Size = 0
  for i, id in ids {
    if i == 0 or places[ids[i - 1]].file != places[id].file { file_count += 1 }
  }

  var alike = by_surroundings(files, places, ids)
  alike.sort_by_int(set => -set.size)
  examples = alike.map(set => set[0])
  alike.sort_by_int(set => set.size)
  prove divides(alike, ids)
  Group { number, members: joined(alike), examples, file_count }
}

// The sets hold these ids and no others.
spec fn divides(sets: [List<PassageId>], ids: [PassageId]) -> Bool {
  sets.sum(set => set.size) == ids.size
    and (every id in ids {
      any set in sets { set.has(id) }
    })
    and every set in sets {
      every id in set { ids.has(id) }
    }
}

fn joined(sets: [List<PassageId>]) -> List<PassageId> {
  claim result.size == sets.sum(set => set.size)
  claim every set in sets {
    every id in set { result.has(id) }
  }

  claim every id in result {
    any set in sets { set.has(id) }
  }

  sets.flat_map(set => copy set)
}

fn by_surroundings(
  files: [ChangedFile],
  places: [Place],
  ids: [PassageId],
) -> List<List<PassageId>> {
  claim divides(result, ids)

  var sets = Map<([u8], [u8]), List<PassageId>>()
  for at, id in ids {
    invariant sets.values().sum(set => set.size) == at
    invariant every earlier in ids[..at] {
      any _, set in sets { set.has(earlier) }
    }

    invariant every _, set in sets {
      every member in set { ids.has(member) }
    }

    around = files[places[id].file].surroundings(places[id].index, surrounding_bytes)
    sets.get_or_insert(around, []).push(id)
  }

  sets.values()
}

pub fn Comparison.change(self, id: PassageId) -> Change { change_at(@files, @places[id]) }

pub fn Comparison.file_of(self, id: PassageId) -> read ChangedFile { @files[@places[id].file] }

// The passages of the groups at these positions, as if they were one group with this number.
pub fn Comparison.merged(self, number: Size, positions: [Size]) -> Group {
  claim @is_merger(result, positions)

  ids = joined(positions.map(at => copy @groups[at].members))
  group(@files, @places, number, ids.sorted())
}

// Whether a group has just the passages of those at these positions.
pub spec fn Comparison.is_merger(self, whole: Group, positions: [Size]) -> Bool {
  (every at in positions {
    at < @groups.size and every id in @groups[at].members { whole.members.has(id) }
  })
    and (every id in whole.members {
      any at in positions { @groups[at].members.has(id) }
    })
    and whole.members.size == positions.sum(at => @groups[at].members.size)
}

// What the list of groups says about one of them.
pub data Summary { change: Change, count: Size, file_count: Size }

// Takes a position in the list, which isn't the group's number.
pub fn Comparison.summary(self, at: Size) -> Summary {
  require at < @groups.size

  // The group's members are exactly the passages that make this change, and this is how many.
  claim every id in 0..@places.size {
    @groups[at].members.has(id) == (@change(id) == result.change)
  }

  claim result.count == @group_of.count_of(@groups[at].number)

  listed = @groups[at]
  Summary {
    change: @change(listed.members[0]),
    count: listed.members.size,
    file_count: listed.file_count,
  }
}

// Whether it's so rare, beside the largest in its list, that it probably has another cause.
pub fn Group.is_odd(self, largest: Group) -> Bool {
  (@members.size == 1 and largest.members.size > 1)
    or @members.size * odd_ratio <= largest.members.size
}
