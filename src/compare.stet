// Finds the smallest changes between two texts: first the lines that differ, and then the words.
import diff
import ./last_item
import ./matching
import ./patch { Passage, Span, Substitution }
import ./words

// The one passage that replaces all of a text.
pub fn whole(before: [u8], after: [u8]) -> Passage {
  Passage { before: Span { start: 0, end: before.size }, after: Span { start: 0, end: after.size } }
}

// Returns the changes in order. Lines that are added or removed together are one change.
pub fn changes(before: [u8], after: [u8]) -> List<Passage> {
  old_lines = lines(before)
  new_lines = lines(after)
  var all = Finder { before, after }

  // Once lines have been indented, those that are still equal may be so by chance.
  all.smaller_of(
    (edit finder) => finder.compare_lines(
      old_lines,
      new_lines,
      matching.matches(old_lines, new_lines),
    ),
    (edit finder) => finder.compare_lines(
      old_lines,
      new_lines,
      matching.ignoring_indents(old_lines, new_lines),
    ),
  )

  // A line in which a word was renamed may have come to equal another line.
  if not all.changes_a_word_in_two_ways() { return all.found }
  var rival = Finder { before, after }
  rival.compare_lines(old_lines, new_lines, matching.ignoring_rename(old_lines, new_lines))
  if rival.bytes_to_review() < all.bytes_to_review() { rival.found } else { all.found }
}

// Each line has its ending.
fn lines(text: [u8]) -> List<[u8]> {
  var found = List<[u8]>(), rest = text
  while not rest.is_empty() {
    size = min(rest.find_or_end('\n') + 1, rest.size)
    found.push(rest[..size])
    rest = rest[size..]
  }

  found
}

// Goes through both texts from start to end.
type Finder {
  before: [u8],
  after: [u8],
  before_at: Size = 0,
  after_at: Size = 0,
  found: List<Passage> = [],
}

fn Finder.keep(edit self, size: Size) {
  @before_at += size
  @after_at += size
}

fn Finder.replace(edit self, removed: Size, added: Size) {
  if removed == 0 and added == 0 { return }
  @found.push(Passage {
    before: Span { start: @before_at, end: @before_at + removed },
    after: Span { start: @after_at, end: @after_at + added },
  })

  @before_at += removed
  @after_at += added
}

// Compares the next part of the texts in the usual way, unless the other way changes fewer bytes.
fn Finder.smaller_of(edit self, usual: fn(edit Finder), other: fn(edit Finder)) {
  var reading = @fork()
  usual(edit reading)
  if @smaller_than(reading, other) is some(rival) { @adopt(rival) } else { @adopt(reading) }
}

// Returns the other way's reading of the next part, if it changes fewer bytes than the usual one.
// That can only be so if the usual one removes something that it also adds.
fn Finder.smaller_than(self, usual: Finder, other: fn(edit Finder)) -> Finder? {
  if not usual.adds_what_it_removes() { return none }
  var rival = @fork()
  other(edit rival)
  if rival.changed_bytes() < usual.changed_bytes() { rival } else { none }
}

// Starts at the same place, with nothing found.
fn Finder.fork(self) -> Finder {
  Finder { before: @before, after: @after, before_at: @before_at, after_at: @after_at }
}

// Takes over what a fork has found, and goes on from where it stopped.
fn Finder.adopt(edit self, fork: Finder) {
  (@before_at, @after_at) = (fork.before_at, fork.after_at)
  @found.extend(fork.found)
}

fn Finder.changed_bytes(self) -> Int {
  @found.sum(passage => passage.before.size() + passage.after.size())
}

fn Finder.removed_words(self) -> Int {
  @found.sum(passage => tokens_in(@before, passage.before).count(token => words.has_word(token)))
}

fn Finder.adds_what_it_removes(self) -> Bool {
  var removed = Set<[u8]>()
  for passage in @found { removed.extend(tokens_in(@before, passage.before)) }
  @found.any(passage => tokens_in(@after, passage.after).any(token => removed.has(token)))
}

// Whether one change has the start of a line, and another has more of it. Deciding them differently
// would put that part on the line above. Changes of spacing alone don't count.
fn Finder.mixes_lines(self) -> Bool {
  var is_in_new_line = false, end: Size = 0
  for passage in @found {
    if @before[end..passage.before.start].has('\n') { is_in_new_line = false }
    end = passage.before.end
    text =
      concat([@before[passage.before.start..end], @after[passage.after.start..passage.after.end]])
    if text.trim().is_empty() { continue }
    if is_in_new_line { return true }
    is_in_new_line = text.has('\n')
  }

  false
}

// A run of blanks counts as one, since a part of it can be kept.
fn tokens_in(text: [u8], span: Span) -> List<[u8]> {
  words.tokens(text[span.start..span.end])
    .map(token => if words.is_blank(token[0]) { token[..1] } else { token })
}

// Each is listed once, however often it's made.
fn Finder.substitutions(self) -> List<Substitution> {
  all = @found.map(passage => Substitution {
    removed: @before[passage.before.start..passage.before.end],
    added: @after[passage.after.start..passage.after.end],
  })

  Set.of(all).keys()
}

fn Finder.bytes_to_review(self) -> Int {
  @substitutions().sum(change => change.removed.size + change.added.size)
}

fn Finder.changes_a_word_in_two_ways(self) -> Bool {
  var seen = Set<[u8]>()
  for change in @substitutions() {
    changed = tokens_of([change.removed, change.added]).filter(token => words.has_word(token))
    if changed.any(word => seen.has(word)) { return true }
    seen.extend(changed)
  }

  false
}

fn tokens_of(block: [[u8]]) -> List<[u8]> { block.flat_map(line => words.tokens(line)) }

fn total_size(parts: [[u8]]) -> Size { parts.sum(part => part.size) }

// Compares the two lines of each pair by their words, and passes on the lines between the pairs.
// But if a pair is a list's last item, the lines that one side has after it are compared along with
// it.
fn Finder.compare_pairs(
  edit self,
  before: [[u8]],
  after: [[u8]],
  pairs: [(Size, Size)],
  between: fn(edit Finder, [[u8]], [[u8]]),
) {
  var next_before: Size = 0, next_after: Size = 0
  for at, (i, j) in pairs {
    between(edit self, before[next_before..i], after[next_after..j])
    (next_before, next_after) = (i + 1, j + 1)
    if before[i] == after[j] {
      @keep(before[i].size)
      continue
    }

    (before_end, after_end) = pairs.get(at + 1) else (before.size, after.size)
    (removed, added) = (before[i..before_end], after[j..after_end])
    if last_item.is_followed(removed, added, :paired) {
      @compare_last_item(removed, added)
      (next_before, next_after) = (before_end, after_end)
    } else {
      @compare_words(words.tokens(before[i]), words.tokens(after[j]))
    }
  }

  between(edit self, before[next_before..], after[next_after..])
}

fn Finder.compare_lines(edit self, before: [[u8]], after: [[u8]], pairs: [(Size, Size)]) {
  @compare_pairs(
    before,
    after,
    pairs,
    (edit finder, removed, added) => finder.compare_block(removed, added),
  )
}

// Takes lines for which nothing was found on the other side.
fn Finder.compare_block(edit self, removed: [[u8]], added: [[u8]]) {
  if removed.is_empty() or added.is_empty() {
    return @replace(total_size(removed), total_size(added))
  }

  if last_item.is_followed(removed, added, :unpaired) { return @compare_last_item(removed, added) }

  var in_pairs = @fork()
  in_pairs.compare_in_pairs(removed, added)

  // If lines were broken or joined, there are no pairs to find, so the words are tried alone.
  by_words = @smaller_than(
    in_pairs,
    (edit finder) => finder.compare_words(tokens_of(removed), tokens_of(added)),
  )
  if by_words is some(rival) and not mistakes_new_lines(removed, added, rival, in_pairs) {
    @adopt(rival)
  } else {
    @adopt(in_pairs)
  }
}

// Whether the reading by words has taken lines that were added after an edited one for parts of it,
// as if it had been broken. The same goes for lines that were removed, as if they'd been joined.
//
// From `b: "old"` to `b: 2↵c: "x"`, it keeps both quotes by adding `2↵c: ` and changing old to x.
// That's fewer bytes, but accepting just the second change would give b the value of c.
fn mistakes_new_lines(removed: [[u8]], added: [[u8]], by_words: Finder, in_pairs: Finder) -> Bool {
  (fewer, more) = if removed.size < added.size { (removed, added) } else { (added, removed) }
  last = fewer.size - 1

  // New lines are indented like the one that they follow, and the rest of a broken one seldom is.
  ends_alike = words.indent(more[more.size - 1]) == words.indent(fewer[last])
  if more.size == fewer.size or not ends_alike { return false }

  // The mistake does no harm unless some choice of decisions would put two lines' text on one.
  if not by_words.mixes_lines() { return false }

  // A new separator shows that a list has grown. Without one, the line counts as broken only if
  // that keeps more of its words, and not just a quote or a space.
  last_item.is_followed(fewer[last..], more[last..], :paired)
    or by_words.removed_words() >= in_pairs.removed_words()
}

fn Finder.compare_in_pairs(edit self, removed: [[u8]], added: [[u8]]) {
  // Pairing them in order goes astray if one line was added and another was removed.
  @smaller_of(
    (edit finder) => finder.pair_in_order(removed, added),
    (edit finder) => finder.compare_pairs(
      removed,
      added,
      matching.ignoring_edits(removed, added),
      (edit inner, gone, new) => inner.pair_in_order(gone, new),
    ),
  )
}

// Every line of the shorter side gets a partner.
fn Finder.pair_in_order(edit self, removed: [[u8]], added: [[u8]]) {
  @compare_pairs(
    removed,
    added,
    diff.pair_lines(removed, added, line => line),
    (edit finder, gone, new) => finder.replace(total_size(gone), total_size(new)),
  )
}

// Takes a list's last item, and on the other side, that item and the lines that follow it. They and
// the separator before them are one change, since neither makes sense alone.
fn Finder.compare_last_item(edit self, removed: [[u8]], added: [[u8]]) {
  (before, after) = (last_item.parts(removed, added[0]), last_item.parts(added, removed[0]))
  @compare_words(words.tokens(before.item), words.tokens(after.item))
  @replace(before.following_size, after.following_size)
  @compare_words(words.tokens(before.ending), words.tokens(after.ending))
}

fn Finder.compare_words(edit self, before: [[u8]], after: [[u8]]) {
  var next_before: Size = 0, next_after: Size = 0
  for (i, j) in matching.matches(before, after) {
    @replace_tokens(before[next_before..i], after[next_after..j])
    @keep(before[i].size)
    (next_before, next_after) = (i + 1, j + 1)
  }

  @replace_tokens(before[next_before..], after[next_after..])
}

// Tokens that are replaced one for one are separate changes, so that $5 to €6 and $7 to €8 have one
// in common.
fn Finder.replace_tokens(edit self, removed: [[u8]], added: [[u8]]) {
  if removed.size != added.size {
    return @replace_beyond_blanks(total_size(removed), total_size(added))
  }

  for i, token in removed { @replace_beyond_blanks(token.size, added[i].size) }
}

// Keeps the blanks that both sides start or end with, so that indenting a line, or joining it to
// the one above, is one substitution at any depth.
fn Finder.replace_beyond_blanks(edit self, removed: Size, added: Size) {
  var head: Size = 0, tail: Size = 0
  while head < min(removed, added) and @is_same_blank(head, head) { head += 1 }
  while head + tail < min(removed, added) and @is_same_blank(removed - tail - 1, added - tail - 1) {
    tail += 1
  }

  @keep(head)
  @replace(removed - head - tail, added - head - tail)
  @keep(tail)
}

fn Finder.is_same_blank(self, before_offset: Size, after_offset: Size) -> Bool {
  byte = @before[@before_at + before_offset]
  words.is_blank(byte) and byte == @after[@after_at + after_offset]
}
