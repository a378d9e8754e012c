// Says which lines, or which tokens, are the same in two versions.
import diff
import ./words

// A stretch with more changes than this is left as the diff found it, which bounds the work.
const max_changes_to_retry = 500

// Returns the positions of the items that are kept, in order.
//
// From "on off" to "off off", a diff may remove "on" and add an "off" at the end. That would never
// be grouped with the other changes of "on" to "off". So wherever additions and removals cancel
// out, the items are compared in place instead, unless that keeps fewer of them.
pub fn matches(before: [[u8]], after: [[u8]]) -> List<(Size, Size)> {
  // The first and the last pair stand just outside the lists.
  var kept: List<(Int, Int)> = [(-1, -1)], latest_by_shift = Map<Int, Size>.of_pairs([(0, 0)])
  for change in diff.items(before, after) + [:same(before.size, after.size)] {
    :same(i, j) = change else continue
    shift = j - i
    if latest_by_shift.get(shift) is some(at)
        and at < kept.size - 1
        and kept[at].1 - kept[at].0 == shift {
      start = kept[at].0 + 1
      count = kept.size - at - 1
      if i - start - count <= max_changes_to_retry
          and in_place(before, after, start, i, shift, count) is some(pairs) {
        kept.truncate(at + 1)
        kept.append(pairs)
      }
    }

    latest_by_shift[shift] = kept.size
    kept.push((i, j))
  }

  best = all_in_place(before, after, kept.size - 1) else copy kept[1..kept.size - 1]
  best.map(((i, j)) => (Size(i), Size(j)))
}

// Pairs the lines that are the same apart from the spacing at their ends.
pub fn ignoring_indents(before: [[u8]], after: [[u8]]) -> List<(Size, Size)> {
  matches(before.map(line => line.trim()), after.map(line => line.trim()))
}

// Pairs the lines that would be the same if the word that has lost the most occurrences were
// spelled like the one that has gained the most.
pub fn ignoring_rename(before: [[u8]], after: [[u8]]) -> List<(Size, Size)> {
  ranked = gains(before, after)
    .entry_list()
    .filter(entry => words.has_word(entry.key))
    .sorted_by(entry => entry.value)
  [old_word, .., new_word] = ranked else return matches(before, after)

  old_keys = before.map(line => renamed(line, old_word.key, new_word.key))
  new_keys = after.map(line => renamed(line, old_word.key, new_word.key))
  matches(old_keys.map(key => key[..]), new_keys.map(key => key[..]))
}

fn renamed(line: [u8], old_word: [u8], new_word: [u8]) -> List<u8> {
  concat(words.tokens(line).map(token => if token == old_word { new_word } else { token }))
}

// How many more times each token occurs afterwards.
fn gains(before: [[u8]], after: [[u8]]) -> Map<[u8], Int> {
  var gained = Map<[u8], Int>()
  for line in before {
    for token in words.tokens(line) { gained.get_or_insert(token, 0) -= 1 }
  }

  for line in after {
    for token in words.tokens(line) { gained.get_or_insert(token, 0) += 1 }
  }

  gained
}

// Pairs the lines that have the same words, apart from those that were edited. A word counts as
// edited if one version has more of it than the other.
pub fn ignoring_edits(before: [[u8]], after: [[u8]]) -> List<(Size, Size)> {
  gained = gains(before, after)
  (old_keys, new_keys) = (unedited_words(before, gained), unedited_words(after, gained))
  matches(old_keys.map(key => key.words[..]), new_keys.map(key => key.words[..]))
    .map(((i, j)) => (old_keys[i].line, new_keys[j].line))
}

type LineKey { line: Size, words: List<u8> }

// Leaves out the lines that have none, since nothing says that two of those belong together.
fn unedited_words(lines: [[u8]], gained: Map<[u8], Int>) -> List<LineKey> {
  var keys = List<LineKey>()
  for line, text in lines {
    kept = words.tokens(text).filter(token => gained[token] == 0 and words.has_word(token))
    if not kept.is_empty() { keys.push(LineKey { line, words: concat(kept) }) }
  }

  keys
}

// The diff only estimates when there are very many changes, and in a long table whose rows repeat
// it can do badly. This lines the two versions up by their starts, or else by their ends.
fn all_in_place(before: [[u8]], after: [[u8]], needed: Int) -> List<(Int, Int)>? {
  shared = min(before.size, after.size)
  in_place(before, after, 0, shared, 0, needed) else in_place(
    before,
    after,
    before.size - shared,
    before.size,
    after.size - before.size,
    needed,
  )
}

// Matches each item from `start` up to `end` with the one that's `shift` further on in `after`.
// Returns none if fewer than `needed` are equal.
fn in_place(
  before: [[u8]],
  after: [[u8]],
  start: Int,
  end: Int,
  shift: Int,
  needed: Int,
) -> List<(Int, Int)>? {
  var spare = end - start - needed, pairs = List<(Int, Int)>()
  if spare < 0 { return none }
  for i in start..end {
    if before[i] == after[i + shift] {
      pairs.push((i, i + shift))
    } else {
      if spare == 0 { return none }
      spare -= 1
    }
  }

  pairs
}

fn of_letters(before: Str, after: Str) -> List<(Size, Size)> {
  matches(before.bytes.chunks(1).list(), after.bytes.chunks(1).list())
}

expect of_letters("aba", "bbb") == [(1, 1)] and of_letters("xaba", "nxbbb") == [(0, 1), (2, 3)]
expect of_letters("abc", "bcd") == [(1, 0), (2, 1)] and of_letters("", "") == []
