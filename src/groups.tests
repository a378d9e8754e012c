import random
import ./changed_files { Versions, compare_all }
import ./samples { SampleFile, spelled, versions, versions_of }

fn comparison_of(take files: List<Versions>) -> Comparison { Comparison.new(compare_all(files)) }

fn summary(comparison: Comparison) -> List<Text> {
  List.filled_by(comparison.groups.size, at => {
    found = comparison.summary(at)
    change = found.change
    odd = if comparison.groups[at].is_odd(comparison.groups[0]) { " odd" } else { "" }
    "{change.kind} {change.removed.utf8_lossy()}>{change.added.utf8_lossy()}"
      + " {found.count} in {found.file_count}{odd}"
  })
}

test "one edit to three hundred snapshots is one group, and the odd ones are apart" {
  var files = List.filled_by(300, i => {
    versions(
      "f{i}",
      "id {i}\n<p color={i}>color {i}</p>\n",
      "id {i}\n<p colour={i}>colour {i}</p>\n",
    )
  })

  files.push(versions("typo", "my color\n", "my colur\n"))
  files.push(versions("total", "color: total 5\n", "colour: total 6\n"))
  expect summary(comparison_of(files))
    == ["text color>colour 601 in 301", "text 5>6 1 in 1 odd", "text color>colur 1 in 1 odd"]
}

table Word | text: Str {
  color    | "color"
  colour   | "colour"
  other    | "other"
}

table Separator | text: Str {
  space         | " "
  comma         | ","
  newline       | "\n"
}

// The new word is often in the text already, which tempts a diff to match the wrong ones.
test "a renamed word is one group, whatever surrounds it" (texts: List<List<(Word, Separator)>>) {
  files = List.filled_by(texts.size, i => {
    text = texts[i].map(((word, separator)) => word.text + separator.text).join("")
    versions("f{i}", text, text.replace("color", "colour"))
  })

  counts = texts.map(text => text.count(((word, _)) => word is :color)).filter(count => count > 0)
  expected: List<Text> = if counts.is_empty() {
    []
  } else {
    ["text color>colour {counts.sum()} in {counts.size}"]
  }

  expect summary(comparison_of(files)) == expected
}

test "a renamed word is one group in a long table whose rows repeat" {
  var rng = random.new(1)
  table_text = List
    .filled_by(3000, _ => {
      List.filled_by(3, _ => Word.all[rng.below(3)].text).join(",") + "\n"
    })
    .join("")
  heading = each("", "heading\n")
  files = [versions("f", table_text, heading + table_text.replace("color", "colour"))]
  found = summary(comparison_of(files))
  expect found[0] == "text color>colour {table_text.count("color")} in 1"
  expect found.size == if heading.is_empty() { 1 } else { 2 }
}

test "a renamed word is one group in a table that also gains a row in its middle" {
  var rng = random.new(1)
  rows = List.filled_by(each(30, 3000), _ => {
    List.filled_by(3, _ => Word.all[rng.below(3)].text).join(",") + "\n"
  })

  (top, bottom) = (rows[..rows.size / 2].join(""), rows[rows.size / 2..].join(""))
  added = each("new row\n", "other,colour,other\n")
  before = top + bottom
  files = [versions("f", before, (top + added + bottom).replace("color", "colour"))]
  expect summary(comparison_of(files))
    == ["text color>colour {before.count("color")} in 1", "text >{added} 1 in 1 odd"]
}

test "missing files are one group, and new ones are grouped by their contents" {
  comparison = comparison_of([
    versions("a", "one", none),
    versions("b", "two", none),
    versions("c", none, "x"),
    versions("d", none, "x"),
    versions("e", none, "y"),
    versions("f", "", "y"),
  ])
  expect summary(comparison)
    == ["missing > 2 in 2", "new >x 2 in 2", "new >y 1 in 1 odd", "text >y 1 in 1 odd"]
}

test "the member in unusual surroundings is listed first, and is among the examples" {
  usual = ("color: red", "colour: red")
  texts = [usual, usual, ("import color", "import colour"), usual]
  comparison = comparison_of(List.filled_by(4, i => versions("f{i}", texts[i].0, texts[i].1)))
  expect comparison.groups[0].members == [2, 0, 1, 3]
  expect comparison.groups[0].examples == [0, 2]
}

test "each passage is listed once, in its own group" (samples: List<SampleFile>) {
  comparison = comparison_of(versions_of(samples))
  var listed = List<PassageId>()
  for found in comparison.groups {
    expect found.members.all(id => comparison.group_of[id] == found.number)
    expect found.examples.all(id => found.members.has(id))
    expect found.file_count == Set.of(found.members.map(id => comparison.places[id].file)).size
    listed.extend(found.members)
  }

  expect comparison.groups.map(found => -found.members.size).is_sorted()
  count = comparison.files.sum(file => file.patch.passages.size)
  expect listed.sorted() == List.filled_by(count, id => id)
  for id, place in comparison.places { expect comparison.first_ids[place.file] + place.index == id }
}

test "a word that becomes two is one group, whether or not a space follows it" {
  texts = ["a = True\n", "b = True if c\n"]
  files = texts.map(text => versions(text, text, text.replace("True", "not False")))
  expect summary(comparison_of(files)) == ["text True>not False 2 in 2"]
}

test "a word that becomes a phrase is one group, though the diff finds its brackets twice" {
  texts = ["a = word\n", "b = word))((\n", "c = word))((\n"]
  files = texts.map(text => versions(text, text, text.replace("word", "f)()g(h")))
  expect summary(comparison_of(files)) == ["text word>f)()g(h 3 in 3"]
}

table Mark | text: Str {
  space    | " "
  comma    | ","
  dot      | "."
  opening  | "("
  closing  | ")"
  newline  | "\n"
}

// Up to four marks, which stand between two words.
type Marks { first: Mark, more: List<Mark> }

fn Marks.text(self) -> Text {
  @first.text
    + @more.first_items(3).filter(mark => mark is not :space).map(mark => mark.text).join("")
}

// Words that appear nowhere else, with the same marks between them as surround them.
fn phrase_of(marks: [Marks]) -> Text {
  var text = "first"
  for i, between in marks.first_items(3) { text.add("{between.text()}next{i}") }
  text
}

test "a word that becomes any phrase, or the reverse, is one group whatever surrounds it" (
  inside: List<Marks>,
  surroundings: List<(Marks, Marks)>,
) {
  (removed, added) = each(("word", phrase_of(inside)), (phrase_of(inside), "word"))
  var files: List<Versions> = [versions("alone", removed, added)]
  for i, (lead, trail) in surroundings {
    (start, end) = ("start{lead.text()}", "{trail.text()}end\n")
    files.push(versions("f{i}", start + removed + end, start + added + end))
  }

  expect summary(comparison_of(files)) == ["text {removed}>{added} {files.size} in {files.size}"]
}

test "a line break after each comma is one group" {
  texts = ["f(a, b)\n", "g(c, d, e)\nh(i, j)\n"]
  files = texts.map(text => versions(text, text, text.replace(", ", ",\n")))
  expect summary(comparison_of(files)) == ["text  >\n 4 in 2"]
}

table Gap  | unbroken: Str | broken: Str {
  space    | " "           | " "
  newline  | "\n"          | "\n"
  edited   | " "           | "\n"
  indented | "   "         | "\n  "
}

test "breaking or joining lines is one group, wherever it's done" (gaps: List<Gap>) {
  var unbroken = "start", broken = "start"
  for i, gap in gaps + [:edited] {
    unbroken.add("{gap.unbroken}word{i}")
    broken.add("{gap.broken}word{i}")
  }

  count = gaps.count(gap => gap.broken != gap.unbroken) + 1
  expect summary(comparison_of([versions("f", unbroken, broken)])) == ["text  >\n {count} in 1"]
  expect summary(comparison_of([versions("f", broken, unbroken)])) == ["text \n>  {count} in 1"]
}

test "wrapping nested tags in another is an indent and two new lines" {
  before = "<a>\n  <a>\n    <a>\n      x\n    </a>\n  </a>\n</a>\n"
  after = "<main>\n" + before.lines().map(line => "  {line}\n").join("") + "</main>\n"
  expect summary(comparison_of([versions("f", before, after)]))
    == ["text >   7 in 1", "text ><main>\n 1 in 1 odd", "text ></main>\n 1 in 1 odd"]
}

test "a new row and a lost one stand out when every row has changed" {
  before = "row 1 color\nrow 2 color\nrow 3 color\nrow 4 color\n"
  after = "heading\nrow 1 colour\nrow 2 colour\nrow 4 colour\n"
  expect summary(comparison_of([versions("f", before, after)]))
    == ["text color>colour 3 in 1", "text >heading\n 1 in 1 odd", "text row 3 color\n> 1 in 1 odd"]
}

test "indenting is one group, though lines come to equal others" (lines: List<(u8, Word)>) {
  before = lines.map(((depth, word)) => "  ".repeat(depth % 4) + "{word.text}\n").join("") + "end\n"
  after = before.lines().map(line => "  {line}\n").join("")
  expect summary(comparison_of([versions("f", before, after)]))
    == ["text >   {lines.size + 1} in 1"]
}

// An edit that reaches every line.
table Sweep | removed: Str | added: Str {
  rename    | "color"      | "colour"
  endings   | "\n"         | "\r\n"
  marks     | "="          | ":"
}

type Fate = kept | gained | lost

// Those lines share no word with the rest, or they could as well be read as rows that were edited.
test "lines that come and go are apart from an edit to all the rest" (
  sweep: Sweep,
  fates: List<Fate>,
) {
  var before = "", after = "", changes = List<Text>()

  // The edit occurs alone once, or it and its neighbor could count as a phrase.
  for i, fate in [Fate.kept] + fates {
    (usual, odd) = ("row{i} color=1\n", "{fate}{i}\n")
    before.add(if fate is :lost { usual + odd } else { usual })
    after.add(if fate is :gained { usual + odd } else { usual })
    changes.push("{sweep.removed}>{sweep.added}")
    if fate is :lost { changes.push("{odd}>") }
    if fate is :gained { changes.push(">{odd.replace(sweep.removed, sweep.added)}") }
  }

  files = compare_all([versions("f", before, after.replace(sweep.removed, sweep.added))])
  expect files.flat_map(file => spelled(file.patch)) == changes
}

// A renamed row often equals another row, which tempts a diff to pair the wrong ones.
test "rows that come and go are apart from a rename, however the rest repeat" (
  rows: List<(Word, Word, Fate)>,
) {
  var before = "color color\n", after = "color color\n", odd_rows = List<Text>()
  for i, (left, right, fate) in rows {
    (usual, odd) = ("{left.text},{right.text}\n", "{fate}{i}\n")
    before.add(if fate is :lost { usual + odd } else { usual })
    after.add(if fate is :gained { usual + odd } else { usual })
    if fate is :lost { odd_rows.push("{odd}>") }
    if fate is :gained { odd_rows.push(">{odd}") }
  }

  files = compare_all([versions("f", before, after.replace("color", "colour"))])
  changes = spelled(files[0].patch)
  expect changes.filter(change => change != "color>colour") == odd_rows
  expect changes.size == before.count("color") + odd_rows.size
}

test "a word that becomes two lines is one group, though it's twice on a line" {
  text = "f(None, None)\ng(None)\n"
  files = [versions("f", text, text.replace("None", "Maybe(\n x)"))]
  expect summary(comparison_of(files)) == ["text None>Maybe(\n x) 3 in 1"]
}
