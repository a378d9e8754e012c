// Finds the smallest changes between two texts: first the lines that differ, and then the words.
import diff
import ./matching
import ./patch { Passage, Span }
import ./words

// The one passage that replaces all of a text.
pub fn whole(before: [u8], after: [u8]) -> Passage {
  Passage { before: Span { start: 0, end: before.size }, after: Span { start: 0, end: after.size } }
}

// Returns the changes in order. Lines that are added or removed together are one change.
pub fn changes(before: [u8], after: [u8]) -> List<Passage> {
  old_lines = lines(before)
  new_lines = lines(after)
  var finder = Finder { before, after }, next_old: Size = 0, next_new: Size = 0
  for (i, j) in matching.matches(old_lines, new_lines) {
    finder.compare_lines(old_lines[next_old..i], new_lines[next_new..j])
    finder.keep(old_lines[i].size)
    (next_old, next_new) = (i + 1, j + 1)
  }

  finder.compare_lines(old_lines[next_old..], new_lines[next_new..])
  finder.found
}

// Each line has its ending.
fn lines(text: [u8]) -> List<[u8]> {
  var found = List<[u8]>(), rest = text
  while not rest.is_empty() {
    size = min(rest.find_or_end('\n') + 1, rest.size)
    found.push(rest[..size])
    rest = rest[size..]
  }

  found
}

// Goes through both texts from start to end.
type Finder {
  before: [u8],
  after: [u8],
  before_at: Size = 0,
  after_at: Size = 0,
  found: List<Passage> = [],
}

fn Finder.keep(edit self, size: Size) {
  @before_at += size
  @after_at += size
}

fn Finder.replace(edit self, removed: Size, added: Size) {
  if removed == 0 and added == 0 { return }
  @found.push(Passage {
    before: Span { start: @before_at, end: @before_at + removed },
    after: Span { start: @after_at, end: @after_at + added },
  })

  @before_at += removed
  @after_at += added
}

fn total_size(parts: [[u8]]) -> Size { parts.sum(part => part.size) }

fn Finder.compare_lines(edit self, removed: [[u8]], added: [[u8]]) {
  if removed.is_empty() or added.is_empty() {
    return @replace(total_size(removed), total_size(added))
  }

  if gains_items(removed, added) or gains_items(added, removed) {
    kept = min(removed[0].size, added[0].size)
    ending = line_ending_size(removed[0])
    @keep(kept - ending)
    @replace(total_size(removed) - kept, total_size(added) - kept)
    return @keep(ending)
  }

  var next_removed: Size = 0, next_added: Size = 0
  for (i, j) in diff.pair_lines(removed, added, line => line) {
    @replace(total_size(removed[next_removed..i]), total_size(added[next_added..j]))
    @compare_words(words.tokens(removed[i]), words.tokens(added[j]))
    (next_removed, next_added) = (i + 1, j + 1)
  }

  @replace(total_size(removed[next_removed..]), total_size(added[next_added..]))
}

fn line_ending_size(line: [u8]) -> Size {
  if line.ends_with("\r\n") { 2 } else if line.ends_with("\n") { 1 } else { 0 }
}

// Whether the last item of a list has gained a comma because more items now follow it. The comma
// and those items are one change, since neither makes sense alone.
fn gains_items(fewer: [[u8]], more: [[u8]]) -> Bool {
  [line] = fewer else return false
  item_end = line.size - line_ending_size(line)
  more.size > 1
    and more[0] == concat([line[..item_end], ",", line[item_end..]])
    and line_ending_size(more[more.size - 1]) == line_ending_size(line)
}

fn Finder.compare_words(edit self, before: [[u8]], after: [[u8]]) {
  var next_before: Size = 0, next_after: Size = 0
  for (i, j) in matching.matches(before, after) {
    @replace_tokens(before[next_before..i], after[next_after..j])
    @keep(before[i].size)
    (next_before, next_after) = (i + 1, j + 1)
  }

  @replace_tokens(before[next_before..], after[next_after..])
}

// Tokens that are replaced one for one are separate changes, so that $5 to €6 and $7 to €8 have one
// in common.
fn Finder.replace_tokens(edit self, removed: [[u8]], added: [[u8]]) {
  if removed.size != added.size {
    return @replace_beyond_blanks(total_size(removed), total_size(added))
  }

  for i, token in removed { @replace_beyond_blanks(token.size, added[i].size) }
}

// Keeps the blanks that both sides start with, so that indenting is one substitution at any depth.
fn Finder.replace_beyond_blanks(edit self, removed: Size, added: Size) {
  var kept: Size = 0
  while kept < min(removed, added)
      and words.is_blank(@before[@before_at + kept])
      and @before[@before_at + kept] == @after[@after_at + kept] {
    kept += 1
  }

  @keep(kept)
  @replace(removed - kept, added - kept)
}
