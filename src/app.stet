// Where the user is in a review, and what each of her commands does.
import ./clearing { NotRemoved }
import ./families { Row }
import ./groups { Group, PassageId }
import ./keyboard
import ./review { Review, Verdict }
import ./whole_file
import ./writing

pub data Notice { text: Text, is_warning: Bool = false }

// `groups` is the top list, folded or not, and `family` lists the groups of one family.
pub type Screen = groups | family | members | file(whole_file.Page)

// The review has at least one group.
pub data App {
  review: Review,
  expected_folder: Path,
  actual_folder: Path,
  skipped_count: Size = 0,
  screen: Screen = :groups,
  is_folded: Bool = false,
  group_at: Size = 0,   // in the unfolded list, the selected group, or one of the selected family
  member_at: Size = 0,  // the selected member's position in that group, while it's inspected
  is_asking_to_quit: Bool = false,
  notice: Notice? = none,
  refused: Map<Size, Text> = Map(),  // by file, why the last write left it out
  not_removed: List<NotRemoved> = [],
}

pub fn App.group(self) -> read Group { @review.comparison.groups[@group_at] }

pub fn App.member(self) -> PassageId { @group().members[@member_at] }

// The family that's selected, or that the selection is inside.
pub fn App.family(self) -> Size? {
  if @is_folded { @review.families.family_of[@group().number] } else { none }
}

// The list on show.
pub fn App.rows(self) -> List<Row> {
  if @screen is :family and @family() is some(number) {
    return @review.families.all[number].groups.map(at => Row.group_at(at))
  }

  if @is_folded { return @review.families.folded }
  List.filled_by(@review.comparison.groups.size, at => Row.group_at(at))
}

pub fn App.row(self) -> Row {
  if @screen is :groups and @family() is some(number) {
    :family(number)
  } else {
    :group_at(@group_at)
  }
}

pub fn App.row_at(self) -> Size {
  @rows().find(@row()) else panic("the selected row is listed")
}

pub fn App.passages(self, row: Row) -> read Group {
  row.passages(@review.comparison.groups, @review.families.all)
}

pub fn App.select(edit self, row: Row) {
  @group_at = match row {
    :family(number) => @review.families.all[number].groups[0]
    :group_at(at) => at
  }
}

pub fn App.toggle_folding(edit self) {
  // No verdict changes, and nor does anything else about the review.
  claim identical(@review, old @review)

  if @review.families.all.is_empty() {
    @notice = Notice { text: "There are no families to fold." }
    return
  }

  @select(@row())  // A family unfolds at its first group.
  @is_folded = not @is_folded
}

// Goes from a family to its groups, from a group to its members, and from a member to its file.
pub fn App.inspect(edit self) {
  if @row() is :family(_) {
    @select(@row())
    @screen = :family
  } else if @screen is :groups | :family {
    (@screen, @member_at) = (:members, 0)
  } else {
    place = @review.comparison.places[@member()]
    @screen = :file(whole_file.page(@review.comparison.files[place.file], place.index))
  }
}

pub fn App.go_back(edit self) {
  @screen = match @screen {
    :file(_) => :members
    :members => @screen_of_group()
    :family | :groups => :groups
  }
}

// The screen on which the selected group has a row.
fn App.screen_of_group(self) -> Screen {
  if @family() is none { :groups } else { :family }
}

// Decides what's selected.
pub fn App.decide(edit self, verdict: Verdict) {
  require @group_at < @review.comparison.groups.size
  require @screen is :groups | :family or @member_at < @group().members.size
  spec earlier = old @review
  spec comparison = earlier.comparison

  // On a family's row, that's the passages of its groups, apart from those with their own verdict
  // or their group's.
  claim if (old self).row() is :family(number) {
    every id, group in comparison.group_of {
      is_reached = earlier.families.family_of[group] == number and not earlier.is_exception(id)
      @review.verdict(id) == if is_reached { verdict } else { earlier.verdict(id) }
    }
  }

  // On a group's row, it's the passages which make the change that's shown, apart from those with
  // a verdict of their own. Clearing gives them their family's verdict.
  claim if old @screen is :groups | :family and (old self).row() is :group_at(_) {
    every id in 0..comparison.places.size {
      is_shown = comparison.change(id) == comparison.summary(old @group_at).change
      given = if verdict is :undecided {
        earlier.inherited_by(comparison.group_of[id])
      } else {
        verdict
      }

      @review.verdict(id)
        == if is_shown and not earlier.has_own_verdict(id) { given } else { earlier.verdict(id) }
    }
  }

  // Elsewhere, it's the selected member alone, which follows its group again once it's cleared.
  claim if old @screen is :members | :file(_) {
    every id in 0..comparison.places.size {
      if id == (old self).member() {
        if verdict is :undecided {
          not @review.has_own_verdict(id)
        } else {
          @review.has_own_verdict(id) and @review.verdict(id) == verdict
        }
      } else {
        @review.verdict(id) == earlier.verdict(id)
      }
    }
  }

  if @screen is :groups | :family { return @decide_row(verdict) }
  @review.decide(:passage(@member()), verdict)
  @screen = :members
  if verdict is not :undecided and @member_at + 1 < @group().members.size { @member_at += 1 }
}

// Afterwards, it moves on to the next row that has something undecided.
fn App.decide_row(edit self, verdict: Verdict) {
  match @row() {
    :family(number) => @review.decide(:family(number), verdict)
    :group_at(at) => @decide_group(@review.comparison.groups[at].number, verdict)
  }

  if verdict is :undecided { return }
  rows = @rows()
  next = rows[@row_at()..].first_where(row => @review.tally(@passages(row).members).undecided > 0)
  if next is some(row) { @select(row) }
}

fn App.decide_group(edit self, number: Size, verdict: Verdict) {
  follows_family =
    not @review.group_has_own_verdict(number) and @review.inherited_by(number) is not :undecided
  if verdict is :undecided and follows_family {
    @notice = Notice { text: "This group already follows its family's verdict." }
  }

  @review.decide(:group(number), verdict)
}

// Takes back the latest decision, and selects what it was about.
pub fn App.undo(edit self) {
  target = @review.undo() else {
    @notice = Notice { text: "There's nothing to undo." }
    return
  }

  number = match target {
    :family(decided) => {
      (@screen, @is_folded) = (:groups, true)
      return @select(:family(decided))
    }
    :group(decided) => decided
    :passage(id) => @review.comparison.group_of[id]
  }

  @group_at = @review.comparison.groups.find_where(group => group.number == number)
    else panic("every group is listed")
  @screen = @screen_of_group()
  if target is :passage(id) {
    @screen = :members
    @member_at = @group().members.find(id) else panic("a passage is a member of its group")
  }
}

pub fn App.write(edit self) {
  outcome = keyboard.until_ctrl_c(
    () => writing.write_accepted(edit @review, @expected_folder, @actual_folder)
  )
  @refused = outcome.refused
  wrote = "Wrote {outcome.written.with_noun("file")}."
  @notice = if @refused.is_empty() {
    Notice { text: if outcome.written == 0 { "There's nothing to write." } else { wrote } }
  } else {
    name = @review.comparison.files[@refused.key_at(0)].name
    others = if @refused.size > 1 { " (and {@refused.size - 1} more)" } else { "" }
    Notice { text: "{wrote} Not written: {name}: {@refused.value_at(0)}{others}", is_warning: true }
  }
}

pub fn App.remove_approved_output(edit self) {
  @not_removed =
    keyboard.until_ctrl_c(() => clearing.remove_approved(@review, @expected_folder, @actual_folder))
}
