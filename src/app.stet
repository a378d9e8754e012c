// Where the user is in a review, and what each of her commands does.
import ./groups { Group }
import ./review { Review, Verdict }
import ./writing

pub data Notice { text: Text, is_warning: Bool = false }

// The review has at least one group.
pub data App {
  review: Review,
  expected_folder: Path,
  skipped_count: Size = 0,
  group_at: Size = 0,  // the selected group's position in the list
  is_asking_to_quit: Bool = false,
  notice: Notice? = none,
  refused: Map<Size, Text> = Map(),  // by file, why the last write left it out
}

pub fn App.group(self) -> read Group { @review.comparison.groups[@group_at] }

// Decides the selected group, and moves on to the next that has something undecided.
pub fn App.decide(edit self, verdict: Verdict) {
  @review.decide(:group(@group().number), verdict)
  if verdict is :undecided { return }
  later = @review.comparison.groups[@group_at..]
  if later.find_where(group => @review.tally(group).undecided > 0) is some(offset) {
    @group_at += offset
  }
}

// Takes back the latest decision, and selects what it was about.
pub fn App.undo(edit self) {
  target = @review.undo() else {
    @notice = Notice { text: "There's nothing to undo." }
    return
  }

  number = match target {
    :group(decided) => decided
    :passage(id) => @review.comparison.group_of[id]
  }

  @group_at = @review.comparison.groups.find_where(group => group.number == number)
    else panic("every group is listed")
}

pub fn App.write(edit self) {
  outcome = writing.write_accepted(edit @review, @expected_folder)
  @refused = outcome.refused
  wrote = "Wrote {outcome.written.with_noun("file")}."
  @notice = if @refused.is_empty() {
    Notice { text: if outcome.written == 0 { "There's nothing to write." } else { wrote } }
  } else {
    name = @review.comparison.files[@refused.key_at(0)].name
    others = if @refused.size > 1 { " (and {@refused.size - 1} more)" } else { "" }
    Notice { text: "{wrote} Not written: {name}: {@refused.value_at(0)}{others}", is_warning: true }
  }
}
