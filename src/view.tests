// A Session runs the view with no terminal.
import io
import system { FakeDisk }
import extra/tui
import ./changed_files { Versions }
import ./onlooker { Onlooker, Snapshot }
import ./samples {
  SampleFile, chunk_files, color_files, price_files, review_of, user_files, versions, versions_of,
}

with Fs, Disk, FileInfo, FileControl = FakeDisk.new()

const escape = "\x1b"

type Driver { app: App, session: ui.Session }

// Puts the expected files in the folder e.
fn start(files: [Versions]) -> Driver {
  io.make_folders("e")
  io.make_folders("a")
  for file in files {
    if file.expected is some(contents) { Fs.files["e/{file.name}"] = contents }
  }

  Driver {
    app: App { review: review_of(copy files), expected_folder: "e", actual_folder: "a" },
    session: ui.Session.new((80, 24)),
  }
}

// Returns the text on the screen after these keys, with one space between words.
fn Driver.press(edit self, keys: Str) -> Text {
  @session.send_keys(keys)
  @frame().text().lines().map(line => line.words().list().join(" ")).join("\n")
}

fn Driver.frame(edit self) -> Frame {
  @session.render((edit provider) => with ui.View = edit provider { show(edit @app) })
}

test "each group is shown with its count" {
  var driver = start(color_files())
  screen = driver.press("")
  expect screen.contains("2 files: 0 accepted 0 rejected 4 undecided")
  expect screen.contains(`· 3× “color” → “colour” 2 files`)
  expect screen.contains(`· 1× “5” → “6” odd 1 file`)
}

test "the examples show the selected group's change alone, in its surroundings" {
  var driver = start(color_files())
  screen = driver.press("")
  for row in ["a.snap:1", "- a color here", "+ a colour here", "sub/b.snap:2", "+ colour is 5"] {
    expect screen.contains(row)
  }

  expect driver.press("j").contains("+ color is 6")
}

test "a decision moves on to the next group, and undo comes back" {
  var driver = start(color_files())
  screen = driver.press("ar")
  expect screen.contains("✓ accepted 3×") and screen.contains("✗ rejected 1×")
  expect driver.press("uu").contains("4 undecided") and driver.app.group_at == 0
  expect driver.press("u").contains("nothing to undo")
  expect driver.press("jakc").contains("1 accepted 0 rejected 3 undecided")
}

test "a member that's rejected stays out when its group is accepted" {
  var driver = start(color_files())
  var screen = driver.press("\r")
  expect screen.contains(`Member 1 of 3: “color” → “colour”`)
  expect screen.contains("a.snap:1 a colour here")
    and screen.contains("The only change in this file")

  screen = driver.press("jr")
  expect screen.contains("✗ rejected * sub/b.snap:1") and screen.contains("One of 3 changes")
  expect driver.press(escape).contains("… partly 3×")
  expect driver.press("aw").contains("± mixed 3×")
  expect Fs.files["e/sub/b.snap"] == "color is 5\nend colour\n"
  expect driver.press("uu").contains("Member 2 of 3")
}

test "a member's file opens at its passage, and it can be decided there" {
  filler = List.filled_by(100, i => "line {i}\n").join("")
  var driver =
    start([versions("f", "top 1\n{filler}sum 5\n{filler}", "top 2\n{filler}sum 6\n{filler}")])
  screen = driver.press("j\r\r")
  expect screen.contains(`sum [-5-]{+6+}`) and not screen.contains("top")
  expect driver.press("\x1b[H").contains(`top [-1-]{+2+}`)
  expect driver.press(escape).contains("Member 1 of 1")
  expect driver.press("\ra").contains("✓ accepted * f:102")
}

test "after any keys on a screen of any size, a write follows the recorded verdicts" (
  samples: List<SampleFile>,
  choices: List<u8>,
  columns: u8,
  rows: u8,
) {
  family = if each(false, true) { user_files() } else { [] }
  var driver = start(color_files() + family + versions_of(samples.first_items(4)))
  driver.session.resize((columns / 2, rows / 6))
  _ = driver.press("")
  for choice in choices.first_items(30) {
    events = driver.session.active_events()
    driver.session.send_event(events[choice % events.size])
    _ = driver.press("")
  }

  driver.app.write()
  review = driver.app.review
  for file, changed in review.comparison.files {
    first = review.comparison.first_ids[file]
    accepted = List.filled_by(changed.lines.size, i => review.verdict(first + i) is :accepted)
    expect Fs.files.get("e/{changed.name}") == changed.contents(accepted)
  }
}

// The keys that matter are drawn more often than the rest of what the screen listens for.
table Shortcut | key: tui.Key {
  accept       | :char('a')
  reject       | :char('r')
  clear        | :char('c')
  fold         | :char('f')
  undo         | :char('u')
  write        | :char('w')
  next         | :char('j')
  up           | :up
  inspect      | :enter
  back         | :escape
}

type Step = press(Shortcut) | other(u8)

test "keys decide what's selected on the screen, and the files show just that" (
  snapshots: List<Snapshot>,
  steps: List<Step>,
) {
  check_with_onlooker(snapshots.first_items(4), steps)
}

test "keys decide what's selected in a review with a family, folded or not" (
  snapshots: List<Snapshot>,
  steps: List<Step>,
) {
  set_time_limit(120s)
  family: List<Snapshot> = [:edited([:carry, :next_line, :next_year, :recount])]
  openings: List<List<Step>> = [
    [],
    [:press(:fold)],
    [:press(:fold), :press(:accept), :press(:up), :press(:inspect)],
  ]
  check_with_onlooker(family + copy snapshots.first_items(3), each(openings) + steps)
}

fn check_with_onlooker(snapshots: [Snapshot], steps: [Step]) {
  var onlooker = Onlooker.new(snapshots)
  var driver = start(onlooker.versions())
  driver.session.resize((100, each(10, 24)))  // In ten rows, the lists scroll.
  for step in steps.first_items(40) {
    frame = driver.frame()
    listened_for = driver.session.active_events()
    event: tui.Event = match step {
      :press(shortcut) => :key(shortcut.key, :plain)
      :other(choice) => listened_for[choice % listened_for.size]
    }

    onlooker.watch(frame, event)
    driver.session.send_event(event)
    screen = driver.press("")
    expect Fs.files == onlooker.disk
    if driver.session.has_quit() { return check_removal(edit driver, onlooker) }
    expect screen.contains(onlooker.counts())
  }

  // Whatever was decided last has to reach the files too.
  onlooker.write()
  driver.app.write()
  expect Fs.files == onlooker.disk
  check_removal(edit driver, onlooker)
}

fn check_removal(edit driver: Driver, onlooker: Onlooker) {
  var wanted = copy onlooker.disk
  for file in onlooker.versions() {
    output = file.actual else continue
    Fs.files["a/{file.name}"] = output
    if onlooker.keeps_output(file.name) or file.expected == file.actual {
      wanted["a/{file.name}"] = output
    }
  }

  driver.app.remove_approved_output()
  expect Fs.files == wanted and driver.app.not_removed == []
}

test "nothing is written until w is pressed" {
  var driver = start(color_files())
  expect driver.press("a").contains("3 to write") and Fs.files["e/a.snap"] == "a color here\n"
  screen = driver.press("w")
  expect screen.contains("Wrote 2 files.") and screen.contains("✓ written")
  expect Fs.files["e/sub/b.snap"] == "colour is 5\nend colour\n"
  _ = driver.press("q")
  expect driver.session.has_quit()
}

test "quitting asks about decisions that aren't written" {
  var driver = start(color_files())
  expect driver.press("aq").contains("about 2 files aren't written")
  expect not driver.press(escape).contains("aren't written") and not driver.session.has_quit()
  answer = each("w", "d")
  _ = driver.press("q{answer}")
  expect driver.session.has_quit()
  expect Fs.files["e/a.snap"] == if answer == "w" { "a colour here\n" } else { "a color here\n" }
}

test "a refused file is named, and keeps the program open" {
  var driver = start(color_files())
  Fs.files["e/a.snap"] = copy "mine".bytes
  expect driver.press("aqw")
    .contains("Wrote 1 file. Not written: a.snap: altered since it was shown")
  expect not driver.session.has_quit() and Fs.files["e/a.snap"] == "mine"
}

test "a binary file is shown by its size, and written whole" {
  var driver = start([versions("f", "a\0", "b\0c"), versions("g", none, "\0")])
  screen = driver.press("")
  for words in ["binary, 2 bytes → 3 bytes", "new binary file, 1 byte", "binary contents"] {
    expect screen.contains(words)
  }

  _ = driver.press("aaw")
  expect Fs.files["e/f"] == "b\0c" and Fs.files["e/g"] == "\0"
}

test "an example shows its change after a terminal's color codes" {
  lead = "\x1b[1m#\x1b[m ".repeat(8)
  var driver = start([versions("f", "{lead}total 5\n", "{lead}total 6\n")])
  screen = driver.press("")
  expect screen.contains("total 5") and screen.contains("total 6")
}

test "a long word is shown where it differs" {
  stem = "data".repeat(30)
  var driver = start([versions("f", "{stem}Old\n", "{stem}New\n")])
  expect driver.press("").count("dataOld") == 2  // in the group's row and in its example
}

test "a file that's one long line opens at its passage" {
  line = List.filled_by(600, i => "id {i}").join(", ")
  var driver = start([versions("f", line, line.replace("id 400", "id NaN"))])
  expect driver.press("\r\r").contains(`{+NaN+}`)
}

test "a file opens at its passage, however its lines wrap" (
  line_lengths: List<u8>,
  columns: u8,
  rows: u8,
) {
  word = each("some words ", "x", "東京", "\x1b[0m")
  lead = line_lengths.last_items(6).map(length => word.repeat(length)).join("\n")
  rest = "more\n".repeat(50)
  var driver = start([versions("f", "{lead} 5\n{rest}", "{lead} 6\n{rest}")])
  driver.session.resize((30 + columns / 2, 8 + rows / 6))
  expect driver.press("\r\r").contains("[-5")
}

// The highlighted row, without the panel's borders.
fn Driver.selected(edit self) -> Text {
  ui.highlighted_text(@frame()).lines()[0].words().list().join(" ")
}

test "f folds each family into one row, and unfolds them again" {
  var driver = start(chunk_files())
  unfolded = driver.press("")
  expect unfolded.contains("Group 1 of 9") and unfolded.contains("f fold")
  screen = driver.press("f")
  expect screen.contains("Row 1 of 3") and screen.contains("f unfold") and screen.contains("q quit")
  expect screen.lines()[2].contains("· 4× numbers +3 4 groups 4 files")
  expect screen.lines()[3].contains("· 4× hashes of 8 characters 4 groups 4 files")
  expect screen.lines()[4].contains("· 1× “5” → “6” odd 1 file")
  expect screen.contains("+ line 13 chunk") and screen.contains("+ line 43 chunk")
  expect driver.press("f") == unfolded
}

test "the selection goes from a group to its family, and from there to its first group" {
  var driver = start(chunk_files())
  expect driver.press("jjjf").contains("Row 2 of 3")
  expect driver.press("f").contains("Group 2 of 9")
  expect driver.press("\x1b[Ff").contains("Row 3 of 3")
  expect driver.press("f").contains("Group 9 of 9")
  expect driver.press("f\x1b[A").contains("Row 2 of 3")
}

test "with no families, f only says so" {
  reviews: List<List<(Text, Text)>> = [
    [("2026", "2027"), ("2026", "2027"), ("9", "10"), ("5", "6")],
    [("1.2.3", "1.2.4"), ("2.0.3", "2.0.4"), ("9.3", "9.4"), ("v3", "v4")],
    [("aaaaaa", "ffffff"), ("bbbbbb", "ffffff"), ("cccccc", "ffffff"), ("dddddd", "ffffff")],
  ]
  var driver = start(samples.snapshots(each(reviews)))
  before = driver.press("j")
  expect driver.press("f").contains("There are no families")
  expect driver.press("x") == before  // Any key takes the notice away.
}

test "a decision on a family moves on to the next row that has something undecided" {
  var driver = start(chunk_files())
  expect driver.press("fjr").contains("Row 3 of 3")
  screen = driver.press("kka")
  expect screen.contains("Row 3 of 3") and screen.contains("4 accepted 4 rejected 1 undecided")
  expect driver.press("kc").contains("Row 2 of 3")
  unfolded = driver.press("f")
  expect unfolded.count("✓ accepted 1×") == 4 and unfolded.count("· 1×") == 5
}

test "undoing a family's decision folds the list and selects the family" {
  var driver = start(price_files())
  original = copy Fs.files
  expect driver.press("fawf").contains("Group 5 of 5") and Fs.files != original
  expect driver.press("u").contains("Row 1 of 2")
  expect driver.selected() == "· 4× like add “.00” 4 groups 4 files"
  expect driver.press("w").contains("“244” → “245.00” odd") and Fs.files == original
}

test "Enter goes from a family down to a file, and Esc goes back one step" {
  var driver = start(user_files())
  screen = driver.press("jjf\r")
  expect screen.contains("Group 1 of 4: like “User” → “Account”") and not screen.contains("fold")
  for i, name in ["User", "getUser", "setUserId", "UserList"] {
    expect screen.lines()[i + 2].contains("· 1× “{name}”")
  }

  expect driver.press("f") == screen
  expect driver.press("j\r").contains("Member 1 of 1: “getUser” → “getAccount”")
  expect driver.press("\r").contains("call [-getUser-]")
  for title in ["Member 1 of 1", "Group 2 of 4", "Row 1 of 2"] {
    expect driver.press(escape).contains(title)
  }

  expect driver.press("f").contains("Group 1 of 5")
  expect driver.press("fj\r").contains("Member 1 of 1: “Users”")
  expect driver.press(escape).contains("Row 2 of 2")
}

test "a row is odd beside the largest in the list on show" {
  var driver = start(price_files())
  expect not driver.press("").contains("odd")
  expect driver.press("f").count("odd") == 1
  expect not driver.press("\r").contains("odd")

  driver = start(price_files() + [versions("6.snap", "price: 70\n", "price: 70.00\n")])
  expect driver.press("f\r").count("odd") == 3
  expect driver.selected() == "· 2× “70” → “70.00” 2 files"
}

test "a group or a member that's rejected stays out of its family until it's cleared" {
  var driver = start(user_files())
  is_member = each(false, true)
  (down, up) = if is_member { ("\r", escape) } else { ("", "") }
  steps: List<Text> = if each(true, false) {
    ["j{down}r", up, "\x1b[Hfak"]
  } else {
    ["fakfj{down}r", up, "\x1b[Hf"]
  }

  for keys in steps { _ = driver.press(keys) }
  expect driver.selected().starts_with("± mixed 4× like “User” → “Account”")
  inside = driver.press("\r")
  expect inside.contains("✗ rejected {if is_member { "" } else { "* " }}1× “getUser”")
  expect inside.count("✓ accepted 1×") == 3
  _ = driver.press(escape)
  expect driver.press("f").count("✓ accepted 1×") == 3

  expect driver.press("w").contains("Wrote 3 files.") and renamed_files() == [1, 3, 4]
  expect driver.press("j{down}cw").contains("Wrote 1 file.") and renamed_files() == [1, 2, 3, 4]
}

fn renamed_files() -> List<Int> {
  [1, 2, 3, 4, 5].filter(i => Fs.files["e/{i}.snap"].contains("Account"))
}

test "inside a family, a decision moves on among its groups alone" {
  var driver = start(chunk_files())
  expect driver.press("f\ra").contains("Group 2 of 4: numbers +3")
  expect driver.press("aaaa").contains("Group 4 of 4: numbers +3")
}

test "clearing a group that already follows its family's verdict says so" {
  var driver = start(user_files())
  expect not driver.press("c").contains("follows")
  screen = driver.press("fak{each("\r", "f")}c")
  expect screen.contains("already follows its family's verdict") and screen.contains("4 accepted")
  cleared = driver.press("r\x1b[Hc")
  expect not cleared.contains("follows") and cleared.contains("4 accepted")
}

test "undo selects a group or a member, inside its family if the list is folded" {
  var driver = start(user_files())
  expect driver.press("jrfu").contains("Group 2 of 4: like")
  _ = driver.press("r")
  _ = driver.press(escape)
  expect driver.press("fu").contains("Group 2 of 5")

  _ = driver.press("\rr")
  _ = driver.press(escape)
  expect driver.press("fjrk\ru").contains("Row 2 of 2")
  expect driver.press("u").contains("Member 1 of 1: “getUser”")
  expect driver.press(escape).contains("Group 2 of 4: like")
}
