// An insertion can often be placed in several ways. Going from "(a, b)" to "(a, x, b)" adds either
// "x, " or ", x", and a diff's choice depends on the surroundings. This module chooses the way that
// the most passages can share, across all files. The same goes for deletions.
//
// A diff may also scatter one change, by matching a part of it with its surroundings. Going from
// "f(a)" to "f(g(b))", it may keep the first closing bracket and add the second, though elsewhere
// it finds that "a" became "g(b)". That's settled first, and in the same way.
import ./patch { Passage, Patch, Span, Substitution, end_of, have_same_texts }
import ./words

// How many bytes a passage may move. This bounds the work on text that repeats itself.
const reach = 200

// How many passages may be read as one. This bounds the work too.
const max_parts = 12

// How many sites could be read as one substitution, and how many passages the diff read that way. A
// site is a passage, or else several that could be one.
type Votes { possible: Int = 0, found: Int = 0, last_site: Int = -1 }

fn Votes.add(edit self, site: Int) {
  if site != @last_site { @possible += 1 }
  @last_site = site
}

pub fn align(edit patches: [Patch]) {
  claim have_same_texts(patches, old patches)

  for index, passages in aligned_passages(patches) { patches[index].recut(passages) }
}

fn aligned_passages(patches: [Patch]) -> List<List<Passage>> {
  votes = count_votes(patches)
  patches.map(patch => {
    var passages = gathered(votes, patch)
    for index in 0..passages.size {
      ways = placements(patch, passages, index).into_list()
      if ways.max_by(((way, _)) => rank(votes, way)) is some((_, best)) { passages[index] = best }
    }

    passages
  })
}

fn count_votes(patches: [Patch]) -> Map<Substitution, Votes> {
  from patches

  var votes = Map<Substitution, Votes>(), site = 0
  for patch in patches {
    var site_end = 0
    for index in 0..patch.passages.size {
      if index >= site_end { site += 1 }
      for way, _ in placements(patch, patch.passages, index) {
        votes.get_or_insert(way, Votes {}).add(site)
      }

      for run in runs_from(patch, index) {
        votes.get_or_insert(patch.substitution_of(run.whole), Votes {}).add(site)
        site_end = max(site_end, run.end)
      }

      votes[patch.substitution(index)].found += 1
    }
  }

  votes
}

// The passages from `start` up to `end`, and one passage that could take their place.
type Run { start: Size, end: Size, whole: Passage }

fn gathered(votes: Map<Substitution, Votes>, patch: Patch) -> List<Passage> {
  var passages = List<Passage>(), index: Size = 0
  while index < patch.passages.size {
    best = runs_from(patch, index).last_where(run => is_better_whole(votes, patch, run))
      else Run { start: index, end: index + 1, whole: patch.passages[index] }
    passages.push(best.whole)
    index = best.end
  }

  passages
}

// Whether another site could share the whole, and none of its parts is commoner.
fn is_better_whole(votes: Map<Substitution, Votes>, patch: Patch, run: Run) -> Bool {
  shared = votes[patch.substitution_of(run.whole)].possible
  shared > 1
    and every part in run.start..run.end { votes[patch.substitution(part)].possible <= shared }
}

// Returns the runs of two or more that begin with this passage, the shortest first.
fn runs_from(patch: Patch, start: Size) -> List<Run> {
  var runs = List<Run>(), between = 0
  for last in start + 1..min(start + max_parts, patch.passages.size) {
    between += patch.unchanged(last).size
    if between > reach { break }
    if as_one(patch, patch.passages[start], patch.passages[last], between) is some(whole) {
      runs.push(Run { start, end: last + 1, whole })
    }
  }

  runs
}

// Returns a passage that does the work of all from `first` to `last`, and changes no more bytes.
// There is one if as many bytes as are kept `between` them could be kept at the two ends instead.
fn as_one(patch: Patch, first: Passage, last: Passage, between: Size) -> Passage? {
  removed = patch.before[first.before.start..last.before.end]
  added = patch.after[first.after.start..last.after.end]
  (head_bytes, tail_bytes) = shared_ends(removed, added)  // This quickly rules out nearly all.
  if head_bytes + tail_bytes < between or removed == added { return none }

  tokens = words.tokens(removed)
  (head_tokens, tail_tokens) = shared_ends(tokens, words.tokens(added))
  head = tokens.first_items(head_tokens).sum(token => token.size)
  tail = tokens.last_items(tail_tokens).sum(token => token.size)
  if head + tail < between { return none }
  Passage {
    before: Span { start: first.before.start + head, end: last.before.end - tail },
    after: Span { start: first.after.start + head, end: last.after.end - tail },
  }
}

// Returns how many items two lists share at their start, and how many others at their end.
fn shared_ends<T: Equal>(a: [T], b: [T]) -> (Size, Size) {
  most = min(a.size, b.size)
  var head: Size = 0, tail: Size = 0
  while tail < most and a[a.size - tail - 1] == b[b.size - tail - 1] { tail += 1 }
  while head + tail < most and a[head] == b[head] { head += 1 }
  (head, tail)
}

// The position breaks ties, so that every passage breaks them alike. A way has no votes if it only
// became possible when the passage before it moved.
fn rank(votes: Map<Substitution, Votes>, way: Substitution) -> (Int, Int, Int) {
  position = votes.position(way) else return (0, 0, 0)
  (votes.value_at(position).possible, votes.value_at(position).found, -position)
}

// Returns each substitution that a passage can be read as, with a place for it between its
// neighbors. A replacement can't move.
fn placements(patch: Patch, passages: [Passage], index: Size) -> Map<Substitution, Passage> {
  from patch

  var ways = Map<Substitution, Passage>()
  passage = passages[index]
  is_insertion = passage.before.size() == 0
  if not is_insertion and passage.after.size() > 0 {
    ways[patch.substitution_of(passage)] = passage
    return ways
  }

  text = if is_insertion { patch.after[..] } else { patch.before[..] }
  span = if is_insertion { passage.after } else { passage.before }
  next_start = passages.get(index + 1)?.before.start else patch.before.size
  room_left = min(passage.before.start - end_of(passages, index).0, reach)
  room_right = min(next_start - passage.before.end, reach)

  var left = 0, right = 0
  while left < room_left and text[span.start - left - 1] == text[span.end - left - 1] { left += 1 }
  while right < room_right and text[span.start + right] == text[span.end + right] { right += 1 }

  for by in -left..=right {
    place = Passage { before: moved(passage.before, by), after: moved(passage.after, by) }
    if by != 0 and (cuts_word(patch.before, place.before) or cuts_word(patch.after, place.after)) {
      continue
    }

    way = patch.substitution_of(place)
    if by == 0 or not ways.has(way) { ways[way] = place }
  }

  ways
}

fn moved(span: Span, by: Int) -> Span { Span { start: span.start + by, end: span.end + by } }

fn cuts_word(text: [u8], span: Span) -> Bool {
  words.may_be_inside(text, span.start) or words.may_be_inside(text, span.end)
}
