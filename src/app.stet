// Where the user is in a review, and what each of her commands does.
import ./groups { Group, PassageId }
import ./keyboard
import ./review { Review, Verdict }
import ./whole_file
import ./writing

pub data Notice { text: Text, is_warning: Bool = false }

pub type Screen = groups | members | file(whole_file.Page)

// The review has at least one group.
pub data App {
  review: Review,
  expected_folder: Path,
  actual_folder: Path,
  skipped_count: Size = 0,
  screen: Screen = :groups,
  group_at: Size = 0,   // the selected group's position in the list
  member_at: Size = 0,  // the selected member's position in that group, while it's inspected
  is_asking_to_quit: Bool = false,
  notice: Notice? = none,
  refused: Map<Size, Text> = Map(),  // by file, why the last write left it out
}

pub fn App.group(self) -> read Group { @review.comparison.groups[@group_at] }

pub fn App.member(self) -> PassageId { @group().members[@member_at] }

// Goes from a group to its members, and from a member to its file.
pub fn App.inspect(edit self) {
  if @screen is :groups {
    (@screen, @member_at) = (:members, 0)
  } else {
    place = @review.comparison.places[@member()]
    @screen = :file(whole_file.page(@review.comparison.files[place.file], place.index))
  }
}

pub fn App.go_back(edit self) {
  @screen = if @screen is :file(_) { :members } else { :groups }
}

// Decides what's selected.
pub fn App.decide(edit self, verdict: Verdict) {
  require @group_at < @review.comparison.groups.size
  require @screen is :groups or @member_at < @group().members.size
  spec earlier = old @review
  spec comparison = earlier.comparison

  // In the list of groups, that's the passages which make the change on the selected row, apart
  // from those with a verdict of their own. Clearing gives them their family's verdict.
  claim if old @screen is :groups {
    every id in 0..comparison.places.size {
      is_shown = comparison.change(id) == comparison.summary(old @group_at).change
      given = if verdict is :undecided {
        earlier.inherited_by(comparison.group_of[id])
      } else {
        verdict
      }

      @review.verdict(id)
        == if is_shown and not earlier.has_own_verdict(id) { given } else { earlier.verdict(id) }
    }
  }

  // Elsewhere, it's the selected member alone, which follows its group again once it's cleared.
  claim if old @screen is not :groups {
    every id in 0..comparison.places.size {
      if id == (old self).member() {
        if verdict is :undecided {
          not @review.has_own_verdict(id)
        } else {
          @review.has_own_verdict(id) and @review.verdict(id) == verdict
        }
      } else {
        @review.verdict(id) == earlier.verdict(id)
      }
    }
  }

  if @screen is :groups { return @decide_group(verdict) }
  @review.decide(:passage(@member()), verdict)
  @screen = :members
  if verdict is not :undecided and @member_at + 1 < @group().members.size { @member_at += 1 }
}

// Afterwards, it moves on to the next group that has something undecided.
fn App.decide_group(edit self, verdict: Verdict) {
  @review.decide(:group(@group().number), verdict)
  if verdict is :undecided { return }
  later = @review.comparison.groups[@group_at..]
  if later.find_where(group => @review.tally(group.members).undecided > 0) is some(offset) {
    @group_at += offset
  }
}

// Takes back the latest decision, and selects what it was about.
pub fn App.undo(edit self) {
  target = @review.undo() else {
    @notice = Notice { text: "There's nothing to undo." }
    return
  }

  number = match target {
    :family(decided) => @review.comparison.groups[@review.families.all[decided].groups[0]].number
    :group(decided) => decided
    :passage(id) => @review.comparison.group_of[id]
  }

  @group_at = @review.comparison.groups.find_where(group => group.number == number)
    else panic("every group is listed")
  @screen = :groups
  if target is :passage(id) {
    @screen = :members
    @member_at = @group().members.find(id) else panic("a passage is a member of its group")
  }
}

pub fn App.write(edit self) {
  outcome = keyboard.until_ctrl_c(
    () => writing.write_accepted(edit @review, @expected_folder, @actual_folder)
  )
  @refused = outcome.refused
  wrote = "Wrote {outcome.written.with_noun("file")}."
  @notice = if @refused.is_empty() {
    Notice { text: if outcome.written == 0 { "There's nothing to write." } else { wrote } }
  } else {
    name = @review.comparison.files[@refused.key_at(0)].name
    others = if @refused.size > 1 { " (and {@refused.size - 1} more)" } else { "" }
    Notice { text: "{wrote} Not written: {name}: {@refused.value_at(0)}{others}", is_warning: true }
  }
}
