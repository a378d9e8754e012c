// Puts file contents into words that are safe to print, and in which every difference can be seen.
import unicode
import extra/tui
import ./changed_files { is_binary, line_breaks }
import ./groups { Change }
import ./patterns { Pattern }

// Spells out what would be invisible, or would be taken by a terminal as a command.
pub fn visible(bytes: [u8]) -> Text {
  var text = "", at: Size = 0
  while at < bytes.size {
    if bytes.decode_char(at) is some((char, size)) {
      add_visible(edit text, char)
      at += size
    } else {
      text.add("‹{Int(bytes[at]).hex(2)}›")
      at += 1
    }
  }

  text
}

fn add_visible(edit text: Text, char: Char) {
  match char {
    ' '..='~' => text.push_char(char)
    '\n' => text.add("↵")
    '\r' => text.add("␍")
    '\t' => text.add("⇥")
    _ if is_hard_to_see(char) => text.add("‹U+{Int(char).hex(4).upper_ascii()}›")
    else => text.push_char(char)
  }
}

fn is_hard_to_see(char: Char) -> Bool {
  is_combining_accent = 0x300 <= Int(char) <= 0x36f  // With these, é has two spellings.
  char.is_unsafe_to_print()
    or not unicode.is_printable(char)
    or unicode.is_default_ignorable(char)
    or is_combining_accent
}

// The start of some contents, in at most this many columns. It takes no longer for a huge file.
pub fn clipped(bytes: [u8], columns: Size) -> Text {
  start = bytes.first_items(4 * columns + 4)
  if start.size == bytes.size { return tui.truncate(visible(bytes), columns) }
  tui.truncate(visible(start.trim_partial_char()) + "…", columns)
}

// The end of some contents, in at most this many columns after the … that marks a cut.
pub fn ending(bytes: [u8], columns: Size) -> Text {
  var start = max(bytes.size - columns, 0)
  while start < bytes.size
      and (is_inside_char(bytes, start) or tui.display_width(visible(bytes[start..])) > columns) {
    start += 1
  }

  if start == 0 { visible(bytes) } else { "…" + visible(bytes[start..]) }
}

fn is_inside_char(bytes: [u8], at: Size) -> Bool { at > 0 and bytes.get(at) is some(0x80..=0xbf) }

// How many bytes two versions share before they differ, if that's too much to show in this many
// columns. Otherwise it's 0.
pub fn long_shared_start(removed: [u8], added: [u8], columns: Size) -> Size {
  var size: Size = 0
  while size < min(removed.size, added.size) and removed[size] == added[size] { size += 1 }
  while is_inside_char(removed, size) { size -= 1 }
  if clipped(removed[..size], columns).ends_with("…") { size } else { 0 }
}

// Quotes one version of a change. Of the `shared` bytes at its start, only the last few are shown.
fn quoted(bytes: [u8], shared: Size, columns: Size) -> Text {
  lead = ending(bytes[..shared], columns / 2)
  "“{lead}{clipped(bytes[shared..], max(columns - tui.display_width(lead), 0))}”"
}

// One line that says what a change does. Each quotation takes at most `columns`. The marks are
// curly because snapshots are full of straight ones.
pub fn describe(change: Change, columns: Size) -> Text {
  shared = long_shared_start(change.removed, change.added, max(columns - 2, 0))
  removed = quoted(change.removed, shared, columns)
  added = quoted(change.added, shared, columns)
  match change.kind {
    :missing => "no actual output (accepting deletes the file)"
    :binary => "binary, {byte_count(change.removed)} → {byte_count(change.added)}"
    :new if is_binary(change.added) => "new binary file, {byte_count(change.added)}"
    :new => "new file {added}"
    :text if change.removed.is_empty() => "add {line_count(change.added)}{added}"
    :text if change.added.is_empty() => "remove {line_count(change.removed)}{removed}"
    :text => "{removed} → {added}"
  }
}

pub fn describe_pattern(pattern: Pattern, columns: Size) -> Text {
  match pattern {
    :hashes(length) => "hashes of {length} characters"
    :numbers(step) => if step < 0 { "numbers {step}" } else { "numbers +{step}" }
    :like(removed, added) => "like " + describe(Change { kind: :text, removed, added }, columns)
    :spacing => "spacing only"
  }
}

fn byte_count(bytes: [u8]) -> Text { bytes.size.with_noun("byte") }

fn line_count(block: [u8]) -> Text {
  count = line_breaks(block)
  if count > 1 { "{count.with_commas()} lines " } else { "" }
}

fn described(removed: Str, added: Str) -> Text {
  describe(Change { kind: :text, removed, added }, 8)
}

expect visible("é\t東\r\n\x1b[2J\u{a0}\u{200b}e\u{301}")
  == "é⇥東␍↵‹U+001B›[2J‹U+00A0›‹U+200B›e‹U+0301›"

expect visible([0xff, 'a']) == "‹ff›a"
expect described("color", "a long phrase") == `“color” → “a long …”`
expect described("", "a\nb\n") == `add 2 lines “a↵b↵”` and described(" ", "") == `remove “ ”`

test "no bytes can send a command to the terminal" (bytes: List<u8>) {
  expect not visible(bytes).chars.any(char => char.is_unsafe_to_print())
}
