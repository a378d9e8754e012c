// An insertion can often be placed in several ways. Going from "(a, b)" to "(a, x, b)" adds either
// "x, " or ", x", and a diff's choice depends on the surroundings. This module chooses the way that
// the most passages can share, across all files. The same goes for deletions.
import ./patch { Passage, Patch, Span, Substitution, end_of, have_same_texts }

// How many bytes a passage may move. This bounds the work on text that repeats itself.
const reach = 200

// How many passages could be read as one substitution, and how many the diff read that way.
type Votes { possible: Int = 0, found: Int = 0 }

pub fn align(edit patches: [Patch]) {
  claim have_same_texts(patches, old patches)

  for index, passages in aligned_passages(patches) { patches[index].recut(passages) }
}

fn aligned_passages(patches: [Patch]) -> List<List<Passage>> {
  var votes = Map<Substitution, Votes>()
  for patch in patches {
    for index in 0..patch.passages.size {
      for way, _ in placements(patch, patch.passages, index) {
        votes.get_or_insert(way, Votes {}).possible += 1
      }

      if edit votes.get(patch.substitution(index)) is some(own) { own.found += 1 }
    }
  }

  patches.map(patch => {
    var passages = copy patch.passages
    for index in 0..passages.size {
      ways = placements(patch, passages, index).into_list()
      if ways.max_by(((way, _)) => rank(votes, way)) is some((_, best)) { passages[index] = best }
    }

    passages
  })
}

// The position breaks ties, so that every passage breaks them alike. A way has no votes if it only
// became possible when the passage before it moved.
fn rank(votes: Map<Substitution, Votes>, way: Substitution) -> (Int, Int, Int) {
  position = votes.position(way) else return (0, 0, 0)
  (votes.value_at(position).possible, votes.value_at(position).found, -position)
}

// Returns each substitution that an insertion or a deletion can be read as, with a place for it
// between its neighbors. There are none for a replacement.
fn placements(patch: Patch, passages: [Passage], index: Size) -> Map<Substitution, Passage> {
  from patch

  var ways = Map<Substitution, Passage>()
  passage = passages[index]
  is_insertion = passage.before.size() == 0
  if not is_insertion and passage.after.size() > 0 { return ways }

  text = if is_insertion { patch.after[..] } else { patch.before[..] }
  span = if is_insertion { passage.after } else { passage.before }
  next_start = passages.get(index + 1)?.before.start else patch.before.size
  room_left = min(passage.before.start - end_of(passages, index).0, reach)
  room_right = min(next_start - passage.before.end, reach)

  var left = 0, right = 0
  while left < room_left and text[span.start - left - 1] == text[span.end - left - 1] { left += 1 }
  while right < room_right and text[span.start + right] == text[span.end + right] { right += 1 }

  for by in -left..=right {
    if by != 0 and (splits_word(text, span.start + by) or splits_word(text, span.end + by)) {
      continue
    }

    place = Passage { before: moved(passage.before, by), after: moved(passage.after, by) }
    way = patch.substitution_of(place)
    if by == 0 or not ways.has(way) { ways[way] = place }
  }

  ways
}

fn moved(span: Span, by: Int) -> Span { Span { start: span.start + by, end: span.end + by } }

// Whether a cut here may be inside a word, a character or a CR LF.
fn splits_word(text: [u8], at: Size) -> Bool {
  0 < at < text.size
    and ((is_word_byte(text[at - 1]) and is_word_byte(text[at])) or text[at - 1] == '\r')
}

fn is_word_byte(byte: u8) -> Bool { byte.is_letter() or byte.is_digit() or byte >= 0x80 }
