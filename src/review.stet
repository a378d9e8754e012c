// What has been decided about each passage, and which decisions are in the expected files so far.
import ./families { Families }
import ./groups { Comparison, PassageId }
import ./guarded { Permissions }

pub type Verdict = undecided | accepted | rejected

// A family or a group, by its number, or one of a group's members.
pub type Target = family(Size) | group(Size) | passage(PassageId)

pub type Review {
  pub readonly comparison: Comparison,
  pub readonly families: Families,
  of_family: List<Verdict>,
  of_group: List<Verdict>,                // overrides the family's, unless it's undecided
  of_passage: List<Verdict>,              // overrides the group's, unless it's undecided
  written: List<Bool>,                    // by passage, whether the expected file has its new text
  history: List<(Target, Verdict)> = [],  // what each decision replaced
  // By file, the permissions of each one that this review has deleted and not brought back.
  pub readonly deleted: Map<Size, Permissions> = Map(),
}
  claim @of_family.size == @families.all.size and @of_group.size == @comparison.groups.size
  claim @families.family_of.size == @of_group.size
  claim @of_passage.size == @comparison.places.size and @written.size == @of_passage.size
  // What was read never changes, and only `mark_written` changes the record of what's on the disk.
  claim every method {
    identical(@comparison, old @comparison) and identical(@families, old @families)
  }
  claim every method except [mark_written] {
    @written == old @written and identical(@deleted, old @deleted)
  }

pub fn Review.new(take comparison: Comparison) -> Review {
  claim identical(result.comparison, comparison)
  claim identical(result.families, Families.new(comparison))
  claim every id in 0..comparison.places.size {
    result.verdict(id) is :undecided and not result.is_written(id)
  }

  families = Families.new(comparison)
  Review {
    of_family: List.filled(families.all.size, Verdict.undecided),
    of_group: List.filled(comparison.groups.size, Verdict.undecided),
    of_passage: List.filled(comparison.places.size, Verdict.undecided),
    written: List.filled(comparison.places.size, false),
    comparison,
    families,
  }
}

pub fn Review.verdict(self, id: PassageId) -> Verdict {
  require id < @comparison.places.size
  claim never panics

  if @has_own_verdict(id) { @of_passage[id] } else { @group_verdict(@comparison.group_of[id]) }
}

fn Review.group_verdict(self, number: Size) -> Verdict {
  if @group_has_own_verdict(number) { @of_group[number] } else { @inherited_by(number) }
}

// The verdict of the family that this group is in, if it's in one.
pub fn Review.inherited_by(self, number: Size) -> Verdict {
  if @families.family_of[number] is some(family) { @of_family[family] } else { :undecided }
}

pub fn Review.group_has_own_verdict(self, number: Size) -> Bool {
  @of_group[number] is not :undecided
}

pub fn Review.has_own_verdict(self, id: PassageId) -> Bool { @of_passage[id] is not :undecided }

// Whether a passage has its own verdict or its group's, and so doesn't follow a family's.
pub spec fn Review.is_exception(self, id: PassageId) -> Bool {
  @has_own_verdict(id) or @group_has_own_verdict(@comparison.group_of[id])
}

pub fn Review.is_written(self, id: PassageId) -> Bool { @written[id] }

// A member's own verdict outranks its group's, and a group's own outranks its family's, in
// whichever order those were given. To make either follow again, set it to undecided.
pub fn Review.decide(edit self, target: Target, verdict: Verdict) {
  // A decision about a family reaches all of its passages but the exceptions, and no other.
  claim if target is :family(number) {
    every id, group in @comparison.group_of {
      is_reached = @families.family_of[group] == number and not (old self).is_exception(id)
      @verdict(id) == if is_reached { verdict } else { (old self).verdict(id) }
    }
  }

  // A decision about a group reaches all of its members but the exceptions, and no other passage.
  claim if target is :group(number) {
    every id in 0..@of_passage.size {
      @verdict(id)
        == if @comparison.group_of[id] == number and not (old self).has_own_verdict(id) {
          if verdict is :undecided { (old self).inherited_by(number) } else { verdict }
        } else {
          (old self).verdict(id)
        }
    }
  }

  // A decision about one member reaches no other.
  claim if target is :passage(chosen) {
    (verdict is :undecided or @verdict(chosen) == verdict)
      and every id in 0..@of_passage.size { id == chosen or @verdict(id) == (old self).verdict(id) }
  }

  // Only a decision about a member makes it an exception, and only clearing it ends that.
  claim every id in 0..@of_passage.size {
    @has_own_verdict(id)
      == if target == :passage(id) {
        verdict is not :undecided
      } else {
        (old self).has_own_verdict(id)
      }
  }

  // The same goes for a group.
  claim every number in 0..@of_group.size {
    @group_has_own_verdict(number)
      == if target == :group(number) {
        verdict is not :undecided
      } else {
        (old self).group_has_own_verdict(number)
      }
  }

  previous = @swap_verdict(target, verdict)
  if previous != verdict { @history.push((target, previous)) }
}

// Takes back the latest decision, and returns what it was about.
pub fn Review.undo(edit self) -> Target? {
  (target, previous) = try @history.pop()
  _ = @swap_verdict(target, previous)
  target
}

// A decision either changes nothing, or is taken back exactly by one undo. Nothing calls this, and
// it's here to be proved.
pub fn undo_takes_back(review: Review, target: Target, verdict: Verdict) -> Bool {
  claim result

  var later = copy review
  later.decide(target, verdict)
  later == review or (later.undo() == target and later == review)
}

fn Review.swap_verdict(edit self, target: Target, verdict: Verdict) -> Verdict {
  match target {
    :family(number) => replace(edit @of_family[number], verdict)
    :group(number) => replace(edit @of_group[number], verdict)
    :passage(id) => replace(edit @of_passage[id], verdict)
  }
}

// For each of a file's passages, whether it's accepted.
pub fn Review.accepted_in(self, file: Size) -> List<Bool> {
  claim result.size == @comparison.files[file].patch.passages.size

  // A passage that's rejected or undecided is never chosen for writing.
  claim every index, is_accepted in result {
    is_accepted == (@verdict(@comparison.first_ids[file] + index) is :accepted)
  }

  first = @comparison.first_ids[file]
  count = @comparison.files[file].patch.passages.size
  List.filled_by(count, index => @verdict(first + index) is :accepted)
}

// For each of a file's passages, whether it's in the expected file.
pub fn Review.written_in(self, file: Size) -> [Bool] {
  claim result.size == @comparison.files[file].patch.passages.size
  claim every index, is_written in result {
    is_written == @is_written(@comparison.first_ids[file] + index)
  }

  first = @comparison.first_ids[file]
  @written[first..first + @comparison.files[file].patch.passages.size]
}

// Records that a file now holds its accepted passages, and no others. If that deleted it, `removed`
// has the permissions that it had.
pub fn Review.mark_written(edit self, file: Size, removed: Permissions? = none) {
  claim every id, place in @comparison.places {
    @is_written(id)
      == if place.file == file { @verdict(id) is :accepted } else { (old self).is_written(id) }
  }

  claim every other: Size {
    @deleted.get(other) == if other == file { removed } else { (old @deleted).get(other) }
  }

  // No decision changes.
  claim identical(self, Review { ..old self, written: @written, deleted: @deleted })

  first = @comparison.first_ids[file]
  for index, is_accepted in @accepted_in(file) { @written[first + index] = is_accepted }
  if removed is some(permissions) {
    @deleted[file] = permissions
  } else {
    _ = @deleted.swap_remove(file)
  }
}

// Whether all of a file's passages are accepted and written.
pub spec fn Review.is_settled(self, file: Int) -> Bool {
  every id, place in @comparison.places {
    place.file != file or (@verdict(id) is :accepted and @is_written(id))
  }
}

// What a file held when it was shown, or else what this review last wrote there. None is no file.
pub fn Review.last_known(self, file: Size) -> List<u8>? {
  claim if @is_settled(file) { result == @comparison.files[file].actual() }

  @comparison.files[file].contents(@written_in(file))
}

// What a file should hold after the decisions so far.
pub fn Review.wanted(self, file: Size) -> List<u8>? {
  @comparison.files[file].contents(@accepted_in(file))
}

// Whether a write would change this file. It also would after a written passage is taken back.
pub fn Review.needs_writing(self, file: Size) -> Bool {
  claim result == any id, place in @comparison.places {
    place.file == file and (@verdict(id) is :accepted) != @is_written(id)
  }

  @accepted_in(file) != @written_in(file)
}

pub fn Review.files_to_write(self) -> List<Size> {
  claim every file in result { file < @comparison.files.size and @needs_writing(file) }
  claim every file in 0..@comparison.files.size { result.has(file) or not @needs_writing(file) }

  List.filled_by(@comparison.files.size, file => Size(file)).filter(file => @needs_writing(file))
}

// How many passages have each verdict, and how many a write would change.
pub data Tally { undecided: Int = 0, accepted: Int = 0, rejected: Int = 0, unwritten: Int = 0 }

pub fn Review.total(self) -> Tally {
  var tally = Tally {}
  for id in 0..@written.size { @add_to(edit tally, id) }
  tally
}

pub fn Review.tally(self, ids: [PassageId]) -> Tally {
  var tally = Tally {}
  for id in ids { @add_to(edit tally, id) }
  tally
}

fn Review.add_to(self, edit tally: Tally, id: PassageId) {
  verdict = @verdict(id)
  match verdict {
    :undecided => tally.undecided += 1
    :accepted => tally.accepted += 1
    :rejected => tally.rejected += 1
  }

  if (verdict is :accepted) != @written[id] { tally.unwritten += 1 }
}
