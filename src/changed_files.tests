import ./samples { SampleFile, spelled, versions, versions_of }

test "files are sorted by name, and equal ones are left out" {
  files = compare_all([
    versions("e", "a\n", "b\n"),
    versions("d", "same", "same"),
    versions("c", none, ""),
    versions("b", "gone", none),
    versions("a", "\0 x", "\0 y"),
  ])
  expect files.map(file => "{file.name} {file.kind}")
    == ["a binary", "b missing", "c new", "e text"]
}

test "a binary file changes as a whole" {
  expect spelled(compare_all([versions("a", "a\0 b", "a\0 c")])[0].patch) == ["a\0 b>a\0 c"]
}

test "each passage knows its line" {
  files =
    compare_all([versions("a", "x 1\ngone\ngone too\nsame\ny 2 and 3\n", "x 7\nsame\ny 8 and 9\n")])
  expect files[0].lines == [1, 2, 5, 5]
}

test "accepting everything gives the actual file, and nothing the expected one" (
  samples: List<SampleFile>,
) {
  differing = versions_of(samples).filter(pair => pair.expected != pair.actual)
  files = compare_all(versions_of(samples))
  expect files.size == differing.size
  for i, file in files {
    count = file.patch.passages.size
    expect file.name == differing[i].name
    expect file.contents(List.filled(count, true)) == differing[i].actual
    expect file.contents(List.filled(count, false)) == differing[i].expected
  }
}

// How the items of a list are written.
table Layout | start: Str | separator: Str | end: Str {
  object     | "\{\n"     | ",\n"          | "\n}\n"
  crlf_list  | "[\r\n"    | ",\r\n"        | "\r\n]"
  inner      | "[\n[\n"   | ",\n"          | "\n],\n[]\n]\n"
  hugged     | "("        | ",\n"          | ")\n"
  lines      | ""         | "\n"           | "\n"
  unended    | ""         | "\n"           | ""
  crlf_lines | ""         | "\r\n"         | ""
}

fn Layout.text(self, items: [Text]) -> Text { @start + items.join(@separator) + @end }

// Returns what each choice of decisions would make of a file.
fn outcomes(file: ChangedFile) -> List<Text> {
  count = file.patch.passages.size
  List.filled_by(1 << count, choice => {
    file.patch.apply(List.filled_by(count, at => ((choice >> at) & 1) == 1)).utf8_lossy()
  })
}

table Item | text: Str {
  id       | "  \"id\": 1"
  theme    | "  \"theme\": \"dark\""
  token    | "  \"token\": \"t1\""
  count    | "  \"count\": 1"
  empty    | "  \{}"
}

// A file whose list is longer in one of its versions.
type Growth { layout: Layout, first: Item, kept: List<Item>, more: List<Item>, is_removed: Bool }

fn Growth.items(self) -> List<Text> {
  [@first.text] + @kept.first_items(2).map(item => Text(item.text))
}

fn Growth.versions(self, name: Str) -> Versions {
  short = @layout.text(@items())
  long = @layout.text(@items() + @more.first_items(4).map(item => Text(item.text)))
  if @is_removed { versions(name, long, short) } else { versions(name, short, long) }
}

test "whatever is decided about a list's last lines, it's still a list of whole items" (
  growths: List<Growth>,
) {
  for file in compare_all(List.filled_by(growths.size, i => growths[i].versions("{i}"))) {
    layout = growths[try file.name.to_int()].layout
    for text in outcomes(file) {
      expect text.starts_with(layout.start) and text.ends_with(layout.end)
      for found in text[layout.start.size..text.size - layout.end.size].split_text(
        layout.separator
      ) {
        expect Item.all.any(item => item.text == found)
      }
    }
  }
}

// The other files have each change alone, so that nothing is joined into a phrase.
test "an edit to a list's old last line, and each line after it, is a decision of its own" {
  (first, old_last, c, d) = (` "a": 0`, ` "b": "old"`, ` "c": 1`, ` "d": "x"`)
  last = each(old_last, ` "b": "new"`, ` "B": "old"`, ` "b": 2`)
  layout = each(Layout.all.filter(found => found is not :hugged))  // Its lines aren't whole items.
  endings: List<List<Text>> = [[c, d], [c], [d], []]
  is_removed = each(false, true)
  files = compare_all(List.filled_by(endings.size, i => {
    (short, long) = (layout.text([first, old_last]), layout.text([first, last] + endings[i]))
    if is_removed { versions("{i}", long, short) } else { versions("{i}", short, long) }
  }))

  wanted = Set.of(
    endings.flat_map(added => [old_last, last].map(line => layout.text([first, line] + added)))
  )
  expect Set.of(outcomes(files[0])) == wanted
}

// Whole words, each of which has a likeness to another.
table Whole    | text: Str {
  acute        | "cafe\u{301}s"
  grave        | "cafe\u{300}s"
  two_accents  | "cafe\u{301}\u{323}s"
  cheetah      | "चीता"
  pyre         | "चिता"
  rice         | "ข้าว"
  news         | "ข่าว"
  manipuri     | "ꯃꯤꯇꯩ"
  meitei       | "ꯃꯩꯇꯩ"
  ka           | "か"
  ga           | "か\u{3099}"
  one          | "1"
  keycap       | "1\u{fe0f}\u{20e3}"
  hindi_12     | "१२"
  one_six      | "1.6"
  one_seven    | "1.7"
  two_six      | "2.6"
  version      | "v1.6.1"
  hindi_point  | "१.२"
  marked_point | "1\u{301}.6"
  hindi_13     | "१३"
}

table Between | text: Str {
  space       | " "
  comma       | ", "
  dash        | "-"
  newline     | "\n"
}

// A text, and the places in it that are inside a word.
type Sentence { text: Text = "", inside: Set<Int> = Set() }

fn sentence(parts: [(Whole, Between)]) -> Sentence {
  var found = Sentence {}
  for (word, between) in parts {
    for at in 1..word.text.size { found.inside.add(found.text.size + at) }
    found.text.add(word.text + between.text)
  }

  found
}

// Reviews one file among `others`.
fn check_whole_words(before: Sentence, after: Sentence, take others: List<Versions>) {
  if before.text == after.text { return }
  for passage in compare_all([versions("", before.text, after.text)] + others)[0].patch.passages {
    expect not before.inside.has(passage.before.start) and not before.inside.has(passage.before.end)
    expect not after.inside.has(passage.after.start) and not after.inside.has(passage.after.end)
  }
}

test "any two words differ as wholes" {
  for before in Whole.all {
    for after in Whole.all {
      check_whole_words(sentence([(before, :newline)]), sentence([(after, :newline)]), [])
    }
  }
}

test "no passage begins or ends inside a word" (
  before: List<(Whole, Between)>,
  after: List<(Whole, Between)>,
) {
  check_whole_words(sentence(before), sentence(after), [])
}

// Other files that add or remove each stretch of `long` which could make up the difference in size.
// Whichever of those begin or end inside a word get the most votes.
fn rivals(short: Sentence, long: Sentence, is_removed: Bool) -> List<Versions> {
  size = long.text.size - short.text.size
  var files = List<Versions>()
  for start in 0..=short.text.size {
    stretch = long.text.bytes[start..start + size].utf8() else continue
    if not long.inside.has(start) and not long.inside.has(start + size) { continue }
    (without, with_it) = ("<>", "<{stretch}>")
    files.push(
      if is_removed {
        versions("{start}", with_it, without)
      } else {
        versions("{start}", without, with_it)
      }
    )
  }

  files
}

test "an added or removed word isn't cut, whatever the other files add or remove" {
  (between, is_first, is_removed) = (each(Between.all), each(false, true), each(false, true))
  for kept in Whole.all {
    for new in Whole.all {
      short = sentence([(kept, between)])
      long = sentence(
        if is_first { [(new, between), (kept, between)] } else { [(kept, between), (new, between)] }
      )
      (before, after) = if is_removed { (long, short) } else { (short, long) }
      check_whole_words(before, after, rivals(short, long, is_removed))
    }
  }
}
