// What changes have in common when one edit gives different text in each file.
import unicode
import ./groups { Change }
import ./words

pub type Pattern =
  | hashes(length: Size)
  | numbers(step: Int)                        // new minus old
  | like(removed: List<u8>, added: List<u8>)  // the parts that differ
  | spacing

const min_hash_length = 7
const max_number_digits = 18

pub fn pattern_of(change: Change) -> Pattern? {
  claim if change.kind is not :text { result is none }

  if change.kind is not :text { return none }
  if are_hashes(change.removed, change.added) { return :hashes(change.removed.size) }
  if number(change.removed) is some(before) and number(change.added) is some(after) {
    return :numbers(after - before)
  }

  likeness(change.removed, change.added)
}

fn are_hashes(a: [u8], b: [u8]) -> Bool {
  if a.size != b.size or a.size < min_hash_length { return false }
  for at in 0..a.size {
    are_hex = a[at].to_digit(16) is not none and b[at].to_digit(16) is not none
    if not (are_hex or (a[at] == '-' and b[at] == '-')) { return false }
  }

  a.any(byte => byte.is_letter()) or b.any(byte => byte.is_letter())
}

fn is_digits(text: [u8]) -> Bool { not text.is_empty() and text.all(byte => byte.is_digit()) }

fn number(text: [u8]) -> Int? {
  if text.size <= max_number_digits and is_digits(text) { text.to_int() } else { none }
}

fn likeness(before: [u8], after: [u8]) -> Pattern? {
  start = shared_start(before, after)
  end = shared_end(before[start..], after[start..])
  removed = unindented(before[start..before.size - end])
  added = unindented(after[start..after.size - end])
  if removed.is_empty() and added.is_empty() { return :spacing }
  if is_digits(removed) and is_digits(added) { return none }
  :like(removed, added)
}

// The size in bytes of the parts that both texts start with.
fn shared_start(a: [u8], b: [u8]) -> Size {
  var size: Size = 0
  while size < min(a.size, b.size) {
    part = first_part(a[size..])
    if part != first_part(b[size..]) { break }
    size += part.size
  }

  size
}

// The size in bytes of the parts that both texts end with.
fn shared_end(a: [u8], b: [u8]) -> Size {
  var same: Size = 0
  while same < min(a.size, b.size) and a[a.size - 1 - same] == b[b.size - 1 - same] { same += 1 }

  // Parts are found from the front, so drop them until the same bytes are left of both.
  var a_left = a.size, b_left = b.size
  while a_left != b_left or a_left > same {
    if a_left > b_left {
      a_left -= first_part(a.last_items(a_left)).size
    } else {
      b_left -= first_part(b.last_items(b_left)).size
    }
  }

  a_left
}

// A run of digits, a run of letters, any other character, or a byte that isn't UTF-8.
fn first_part(text: [u8]) -> [u8] {
  (first, first_size) = text.decode_char(0) else return text[..1]
  var previous = first, end: Size = first_size
  while text.decode_char(end) is some((char, size)) and continues_part(previous, char) {
    previous = char
    end += size
  }

  text[..end]
}

fn continues_part(previous: Char, next: Char) -> Bool {
  if previous.is_digit() { return next.is_digit() }
  unicode.is_letter(previous)
    and unicode.is_letter(next)
    and not (unicode.is_lower(previous) and unicode.is_upper(next))
}

// Drops the spaces and tabs that begin each line.
fn unindented(text: [u8]) -> List<u8> {
  var kept = List<u8>()
  for byte in text {
    is_indent = words.is_blank(byte) and kept.last() is none | some('\n')
    if not is_indent { kept.push(byte) }
  }

  kept
}
