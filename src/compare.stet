// Finds the smallest changes between two texts: first the lines that differ, and then the words.
import diff
import ./patch { Passage, Span }
import ./words

// The one passage that replaces all of a text.
pub fn whole(before: [u8], after: [u8]) -> Passage {
  Passage { before: Span { start: 0, end: before.size }, after: Span { start: 0, end: after.size } }
}

// Returns the changes in order. Lines that are added or removed together are one change.
pub fn changes(before: [u8], after: [u8]) -> List<Passage> {
  var finder = Finder { before, after }, removed = List<[u8]>(), added = List<[u8]>()
  for row in diff.lines(before, after, 0) {
    match row.kind {
      :removed => removed.push(row.text)
      :added => added.push(row.text)
      :same | :collapsed => {
        finder.compare_lines(removed, added)
        removed.clear()
        added.clear()
        finder.keep(row.text.size)
      }
    }
  }

  finder.compare_lines(removed, added)
  finder.found
}

// Goes through both texts from start to end.
type Finder {
  before: [u8],
  after: [u8],
  before_at: Size = 0,
  after_at: Size = 0,
  found: List<Passage> = [],
}

fn Finder.keep(edit self, size: Size) {
  @before_at += size
  @after_at += size
}

fn Finder.replace(edit self, removed: Size, added: Size) {
  if removed == 0 and added == 0 { return }
  @found.push(Passage {
    before: Span { start: @before_at, end: @before_at + removed },
    after: Span { start: @after_at, end: @after_at + added },
  })

  @before_at += removed
  @after_at += added
}

fn total_size(parts: [[u8]]) -> Size { parts.sum(part => part.size) }

fn Finder.compare_lines(edit self, removed: [[u8]], added: [[u8]]) {
  if removed.is_empty() or added.is_empty() {
    return @replace(total_size(removed), total_size(added))
  }

  if gains_items(removed, added) or gains_items(added, removed) {
    kept = min(removed[0].size, added[0].size)
    ending = line_ending_size(removed[0])
    @keep(kept - ending)
    @replace(total_size(removed) - kept, total_size(added) - kept)
    return @keep(ending)
  }

  var next_removed: Size = 0, next_added: Size = 0
  for (i, j) in diff.pair_lines(removed, added, line => line) {
    @replace(total_size(removed[next_removed..i]), total_size(added[next_added..j]))
    @compare_words(words.tokens(removed[i]), words.tokens(added[j]))
    (next_removed, next_added) = (i + 1, j + 1)
  }

  @replace(total_size(removed[next_removed..]), total_size(added[next_added..]))
}

fn line_ending_size(line: [u8]) -> Size {
  if line.ends_with("\r\n") { 2 } else if line.ends_with("\n") { 1 } else { 0 }
}

// Whether the last item of a list has gained a comma because more items now follow it. The comma
// and those items are one change, since neither makes sense alone.
fn gains_items(fewer: [[u8]], more: [[u8]]) -> Bool {
  [line] = fewer else return false
  item_end = line.size - line_ending_size(line)
  more.size > 1
    and more[0] == concat([line[..item_end], ",", line[item_end..]])
    and line_ending_size(more[more.size - 1]) == line_ending_size(line)
}

fn Finder.compare_words(edit self, before: [[u8]], after: [[u8]]) {
  var next_before: Size = 0, next_after: Size = 0
  for change in diff.items(before, after) {
    :same(i, j) = change else continue
    @replace_tokens(before[next_before..i], after[next_after..j])
    @keep(before[i].size)
    (next_before, next_after) = (i + 1, j + 1)
  }

  @replace_tokens(before[next_before..], after[next_after..])
}

// Tokens that are replaced one for one are separate changes, so that $5 to €6 and $7 to €8 have one
// in common.
fn Finder.replace_tokens(edit self, removed: [[u8]], added: [[u8]]) {
  if removed.size != added.size {
    return @replace_beyond_blanks(total_size(removed), total_size(added))
  }

  for i, token in removed { @replace_beyond_blanks(token.size, added[i].size) }
}

// Keeps the blanks that both sides start with, so that indenting is one substitution at any depth.
fn Finder.replace_beyond_blanks(edit self, removed: Size, added: Size) {
  var kept: Size = 0
  while kept < min(removed, added)
      and words.is_blank(@before[@before_at + kept])
      and @before[@before_at + kept] == @after[@after_at + kept] {
    kept += 1
  }

  @keep(kept)
  @replace(removed - kept, added - kept)
}
