// A plain model of a review, for tests. Like someone who looks over the user's shoulder, it sees
// only the screen and the keys. It knows the changes because it made them, and calls none of the
// program.
import extra/term_ui as ui
import extra/tui { Frame }
import ./changed_files { Versions }

pub table Edit | before: Str | after: Str | pattern: Str {
  rename       | "color"     | "colour"   | "like “color” → “colour”"
  misspell     | "color"     | "colur"    | "like “color” → “colur”"
  recount      | "5"         | "6"        | "numbers +1"
  reverse      | "6"         | "5"        | "numbers -1"
  carry        | "9"         | "10"       | "numbers +1"
  next_line    | "41"        | "42"       | "numbers +1"
  next_year    | "2026"      | "2027"     | "numbers +1"
}

// An edited file has a line for each edit.
pub type Snapshot = edited(List<Edit>) | new | missing

type Mark = undecided | accepted | rejected

// One change, with the words that the screen should use for it, its pattern and its place.
type Spot { wording: Text, pattern: Text?, location: Text }

type Marks {
  by_pattern: Map<Text, Mark> = Map(),
  by_wording: Map<Text, Mark> = Map(),
  by_location: Map<Text, Mark> = Map(),
}

pub type Onlooker {
  snapshots: List<Snapshot>,
  marks: Marks = Marks {},
  earlier_marks: List<Marks> = [],
  written: List<Text> = [],  // the locations that were accepted at the latest write
  pub readonly disk: Map<Text, List<u8>> = Map(),  // what the folder e should hold
}

// It adds files of its own, so that the largest group isn't the first to be found.
pub fn Onlooker.new(more: [Snapshot]) -> Onlooker {
  var snapshots: List<Snapshot> = [
    :edited([:recount, :rename, :rename]),
    :edited([:rename, :misspell]),
  ]
  for snapshot in more {
    snapshots.push(
      if snapshot is :edited(edits) { :edited(copy edits.first_items(4)) } else { snapshot }
    )
  }

  var onlooker = Onlooker { snapshots }
  onlooker.write()
  onlooker
}

// What a file holds when the changes on some of its lines are taken.
fn Onlooker.contents(self, file: Size, is_taken: fn(Int) -> Bool) -> List<u8>? {
  text = match @snapshots[file] {
    :new => if is_taken(1) { "hello" } else { return none }
    :missing => if is_taken(1) { return none } else { "goodbye" }
    :edited(edits) => List
      .filled_by(edits.size, i => {
        "line{i} has {if is_taken(i + 1) { edits[i].after } else { edits[i].before }} in it\n"
      })
      .join("")
  }

  text.into_bytes()
}

pub fn Onlooker.versions(self) -> List<Versions> {
  List.filled_by(@snapshots.size, file => Versions {
    name: "f{file}",
    expected: @contents(file, _ => false),
    actual: @contents(file, _ => true),
  })
}

fn Onlooker.spots(self) -> List<Spot> {
  var spots = List<Spot>()
  for file, snapshot in @snapshots {
    wordings: List<Text> = match snapshot {
      :new => ["new file “hello”"]
      :missing => ["no actual output"]
      :edited(edits) => edits.map(one => "“{one.before}” → “{one.after}”")
    }

    for i, wording in wordings {
      pattern: Text? = if snapshot is :edited(edits) { edits[i].pattern } else { none }
      spots.push(Spot { wording, pattern, location: "f{file}:{i + 1}" })
    }
  }

  spots
}

fn Onlooker.mark(self, spot: Spot) -> Mark {
  if @marks.by_location.get(spot.location) is some(mark) { return mark }
  if @marks.by_wording.get(spot.wording) is some(mark) { return mark }
  pattern = spot.pattern else return :undecided
  @marks.by_pattern.get(pattern) else :undecided
}

// What the top of the screen should say.
pub fn Onlooker.counts(self) -> Text {
  [Mark.accepted, :rejected, :undecided]
    .map(mark => "{@spots().count(spot => @mark(spot) == mark)} {mark}")
    .join(" ")
}

pub fn Onlooker.write(edit self) {
  accepted = @spots().filter(spot => @mark(spot) is :accepted).map(spot => copy spot.location)
  @written = accepted
  @disk = Map()
  for file in 0..@snapshots.size {
    if @contents(file, line => accepted.has("f{file}:{line}")) is some(bytes) {
      @disk["e/f{file}"] = bytes
    }
  }
}

// Whether quitting now with --failures-only should leave this file's output.
pub fn Onlooker.keeps_output(self, name: Str) -> Bool {
  @spots()
    .filter(spot => spot.location.starts_with("{name}:"))
    .any(spot => @mark(spot) is not :accepted or not @written.has(spot.location))
}

// Takes note of an event that comes while this frame is on the screen.
pub fn Onlooker.watch(edit self, frame: Frame, event: tui.Event) {
  :key(:char(key), _) = event else return
  if key == 'w' { return @write() }
  if frame.text().contains("Write before quitting?") { return }
  match key {
    'a' => @decide(frame, :accepted)
    'r' => @decide(frame, :rejected)
    'c' => @decide(frame, :undecided)
    'u' => if @earlier_marks.pop() is some(marks) { @marks = marks }
    else => {}
  }
}

fn Onlooker.decide(edit self, frame: Frame, mark: Mark) {
  title = frame.text().lines()[1]
  is_group = title.contains("Group ") or title.contains("Row ")
  selected = if is_group or title.contains("Member ") {
    copy ui.highlighted_text(frame).lines()[0]
  } else {
    copy title  // A whole file is open at one of its passages.
  }

  if selected.contains(" groups ") { return @decide_family(selected, mark) }
  spots =
    @spots().filter(spot => selected.contains(if is_group { spot.wording } else { spot.location }))
  expect if is_group { selected.contains(" {spots.size}× ") } else { spots.size == 1 }

  var marks = copy @marks
  edit chosen = if is_group { marks.by_wording } else { marks.by_location }
  key = if is_group { spots[0].wording } else { spots[0].location }
  if mark is :undecided { _ = chosen.swap_remove(key) } else { chosen[key] = mark }
  @remember(marks)
}

fn Onlooker.decide_family(edit self, row: Str, mark: Mark) {
  spots = @spots().filter(spot => spot.pattern is some(words) and row.contains(words))
  group_count = Set.of(spots.map(spot => copy spot.wording)).size
  expect group_count >= 4 and row.contains(" {group_count} groups ")
  expect row.contains(" {spots.size}× ")

  var marks = copy @marks
  key = spots[0].pattern else panic("it was chosen by its pattern")
  if mark is :undecided {
    _ = marks.by_pattern.swap_remove(key)
  } else {
    marks.by_pattern[key] = mark
  }

  @remember(marks)
}

fn Onlooker.remember(edit self, take marks: Marks) {
  if marks != @marks { @earlier_marks.push(replace(edit @marks, marks)) }
}
