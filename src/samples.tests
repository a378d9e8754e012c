// Generated texts for tests. They're built from few fragments, so that two have much in common.
import ./changed_files { Versions, compare_all }
import ./compare
import ./groups { Comparison }
import ./patch { Patch }
import ./review { Review }

pub table Fragment | text: Str {
  color            | "color"
  colour           | "colour"
  number           | "1.5"
  accent           | "é"
  space            | " "
  comma            | ","
  newline          | "\n"
  crlf             | "\r\n"
  item             | "  a,\n"
  last             | "  a\n"
}

pub fn text_of(fragments: [Fragment]) -> List<u8> {
  fragments.map(fragment => fragment.text).join("").into_bytes()
}

pub fn patch_of(before: [u8], after: [u8]) -> Patch {
  Patch.checked(copy before, copy after, compare.changes(before, after))
    else panic("a change was missed")
}

// Returns each passage as "old>new".
pub fn spelled(patch: Patch) -> List<Text> {
  List.filled_by(
    patch.passages.size,
    i => "{patch.removed(i).utf8_lossy()}>{patch.added(i).utf8_lossy()}",
  )
}

pub fn versions(name: Str, expected: Str?, actual: Str?) -> Versions {
  Versions {
    name,
    expected: expected.map(text => copy text.bytes),
    actual: actual.map(text => copy text.bytes),
  }
}

// A file on both sides, either of which may be absent.
pub data SampleFile { expected: List<Fragment>?, actual: List<Fragment>? }

// Names each file by its position.
pub fn versions_of(files: [SampleFile]) -> List<Versions> {
  List.filled_by(files.size, i => Versions {
    name: i.zero_pad(4),
    expected: files[i].expected.map(fragments => text_of(fragments)),
    actual: files[i].actual.map(fragments => text_of(fragments)),
  })
}

pub fn review_of(take files: List<Versions>) -> Review {
  Review.new(Comparison.new(compare_all(files)))
}

// Group 0 is color to colour, in passages 0, 1 and 3. Group 1 is 5 to 6, in passage 2.
pub fn color_files() -> List<Versions> {
  [
    versions("a.snap", "a color here\n", "a colour here\n"),
    versions("sub/b.snap", "color is 5\nend color\n", "colour is 6\nend colour\n"),
  ]
}

// The files 1.snap, 2.snap and so on, from their old and new text. Each gets a last line break.
pub fn snapshots(texts: [(Text, Text)]) -> List<Versions> {
  List.filled_by(texts.size, i => versions("{i + 1}.snap", texts[i].0 + "\n", texts[i].1 + "\n"))
}

// The first group is color to colour, in both files. The second is 5 to 6, in 2.snap.
pub fn two_files() -> List<Versions> {
  snapshots([("color", "colour"), ("color is 5", "colour is 6")])
}

// Two families, and one wrong total.
pub fn chunk_files() -> List<Versions> {
  snapshots(
    [1, 2, 3, 4].map(
      i => (
        "line {i}0 chunk aaaaaaa{i} total 5",
        "line {i}3 chunk bbbbbbb{i} total {if i == 4 { 6 } else { 5 }}",
      )
    )
  )
}

// The first four are a family, and the last is a wrong price.
pub fn price_files() -> List<Versions> {
  prices = [(5, 5), (70, 70), (100, 100), (595, 595), (244, 245)]
  snapshots(prices.map(((before, after)) => ("price: {before}", "price: {after}.00")))
}

// Each file has one passage, in a group of its own. The first four are a family.
pub fn user_files() -> List<Versions> {
  names = ["User", "getUser", "setUserId", "UserList", "Users"]
  snapshots(names.map(name => ("call {name}", "call {name.replace("User", "Account")}")))
}
