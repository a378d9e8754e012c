// Two versions of a file, the passages in which they differ, and the text that results from
// accepting some of those. It doesn't matter here how the passages were found.

// The bytes from `start` up to `end`.
pub data Span { start: Size, end: Size }

pub fn Span.size(self) -> Int { @end - @start }

// A part of the expected text, and the part of the actual text that takes its place.
pub data Passage { before: Span, after: Span }

// The two texts, with passages that account for every difference between them.
pub type Patch {
  pub readonly before: List<u8>,
  pub readonly after: List<u8>,
  pub readonly passages: List<Passage>,
}
  claim covers(@before, @after, @passages)

// Returns none if the passages overlap, are out of order or miss a difference.
pub fn Patch.checked(
  take before: List<u8>,
  take after: List<u8>,
  take passages: List<Passage>,
) -> Patch? {
  claim if result is some(patch) {
    patch.before == before and patch.after == after and patch.passages == passages
  }

  if not covers(before, after, passages) { return none }
  Patch { before, after, passages }
}

// Divides the same differences into other passages.
pub fn Patch.recut(edit self, take passages: List<Passage>) {
  require covers(@before, @after, passages)
  claim @before == old @before and @after == old @after

  @passages = passages
}

// Whether these are patches of the same texts, however their passages are cut.
pub spec fn have_same_texts(a: [Patch], b: [Patch]) -> Bool {
  a.size == b.size
    and every i, patch in a { patch.before == b[i].before and patch.after == b[i].after }
}

// Returns where the first `count` passages end, in the expected text and in the actual one.
pub fn end_of(passages: [Passage], count: Int) -> (Size, Size) {
  last = passages.get(count - 1) else return (0, 0)
  (last.before.end, last.after.end)
}

// Whether a passage is inside both texts, and they agree between it and the passage before it.
fn is_in_place(before: [u8], after: [u8], passages: [Passage], index: Int) -> Bool {
  passage = passages.get(index) else return false
  (before_at, after_at) = end_of(passages, index)
  before_at <= passage.before.start <= passage.before.end <= before.size
    and after_at <= passage.after.start <= passage.after.end <= after.size
    and before[before_at..passage.before.start] == after[after_at..passage.after.start]
}

fn covers(before: [u8], after: [u8], passages: [Passage]) -> Bool {
  (before_at, after_at) = end_of(passages, passages.size)
  (every index in 0..passages.size { is_in_place(before, after, passages, index) })
    and before_at <= before.size
    and after_at <= after.size
    and before[before_at..] == after[after_at..]
}

// What a passage takes out of the expected text.
pub fn Patch.removed(self, index: Size) -> [u8] {
  require index < @passages.size

  @before[@passages[index].before.start..@passages[index].before.end]
}

// What a passage puts in its place.
pub fn Patch.added(self, index: Size) -> [u8] {
  require index < @passages.size

  @after[@passages[index].after.start..@passages[index].after.end]
}

// What a passage does, without regard to where it is.
pub data Substitution { removed: [u8], added: [u8] }

pub fn Patch.substitution(self, index: Size) -> Substitution {
  Substitution { removed: @removed(index), added: @added(index) }
}

// The same for a passage that isn't one of this patch's yet.
pub fn Patch.substitution_of(self, passage: Passage) -> Substitution {
  Substitution {
    removed: @before[passage.before.start..passage.before.end],
    added: @after[passage.after.start..passage.after.end],
  }
}

// The unchanged text ahead of a passage. With the number of passages, it's the text after the last.
pub fn Patch.unchanged(self, index: Size) -> [u8] {
  require index <= @passages.size

  end = if index < @passages.size { @passages[index].before.start } else { @before.size }
  @before[end_of(@passages, index).0..end]
}

// Returns the expected text, with the accepted passages replaced. `accepted` has a flag for each.
pub fn Patch.apply(self, accepted: [Bool]) -> List<u8> {
  require accepted.size == @passages.size

  // Only the accepted passages are replaced, and every other byte is kept in its order.
  claim result == @applied(accepted, 0, accepted.size) + @unchanged(accepted.size)

  // With every passage accepted, the result is the actual text.
  claim if accepted.all(flag => flag) { result == @after }

  // With none accepted, it's the expected text.
  claim if accepted.all(flag => not flag) { result == @before }

  var text = List<u8>()
  for index, is_accepted in accepted {
    // The text so far ends with the previous passage.
    invariant text == @applied(accepted, 0, index)
    invariant if accepted.all(flag => flag) { text == @after[..end_of(@passages, index).1] }

    text.extend(@unchanged(index))
    text.extend(if is_accepted { @added(index) } else { @removed(index) })
  }

  text.extend(@unchanged(accepted.size))
  text
}

// The text from the end of the first `first` passages to the end of the first `count`.
spec fn Patch.applied(self, accepted: [Bool], first: Int, count: Int) -> [u8] {
  if not 0 <= first < count <= min(accepted.size, @passages.size) { return [] }
  passage = @passages[count - 1]
  @applied(accepted, first, count - 1)
    + @before[end_of(@passages, count - 1).0..passage.before.start]
    + if accepted[count - 1] {
      @after[passage.after.start..passage.after.end]
    } else {
      @before[passage.before.start..passage.before.end]
    }
}

// Whatever has been decided about the others, accepting one more passage swaps its old bytes for
// its new ones, and leaves all that's before and after them as it was.
pub proof fn accepting_touches_nothing_else(
  patch: Patch,
  fewer: [Bool],
  more: [Bool],
  index: Size,
) {
  require index < fewer.size and fewer.size == more.size and more.size == patch.passages.size
  require more[index] and not fewer[index]
  require every other in 0..more.size { other == index or more[other] == fewer[other] }

  spec head = patch.applied(more, 0, index) + patch.unchanged(index)
  spec tail = patch.applied(more, index + 1, more.size) + patch.unchanged(more.size)
  claim patch.apply(fewer) == head + patch.removed(index) + tail
  claim patch.apply(more) == head + patch.added(index) + tail

  splits(patch, fewer, index + 1, more.size)
}

proof fn splits(patch: Patch, accepted: [Bool], middle: Size, count: Size) {
  require middle <= count <= accepted.size and accepted.size == patch.passages.size
  claim patch.applied(accepted, 0, count)
    == patch.applied(accepted, 0, middle) + patch.applied(accepted, middle, count)

  if count > middle { splits(patch, accepted, middle, count - 1) }
}
