// Decides where one passage ends and the next begins, by looking at all of the files.
//
// "Sign in" to "Log on" should take one decision, and so should a block of new lines. But a new
// version number that stands beside a different checksum in each file should take one too. So
// changes are first cut into pieces, and neighboring pieces are joined if they usually occur
// together and neither ever occurs alone.
import ./last_item
import ./patch { Passage, Patch, Span, Substitution, have_same_texts }
import ./words

// A changed word, or a line of a block that's added or removed.
type Piece {
  passage: Passage,
  kind: Int,    // the same for all pieces that make one substitution
  origin: Int,  // the same for the lines of one block
}

// Two kinds of piece that follow each other, and the text between them.
type Link { left: Int, gap: [u8], right: Int }

// Counts origins, so that a line that's repeated within a block counts once.
type Tally { count: Int = 0, last_origin: Int = -1 }

fn Tally.add(edit self, origin: Int) {
  if origin != @last_origin { @count += 1 }
  @last_origin = origin
}

type Census {
  kinds: Map<Substitution, Tally> = Map(),
  links: Map<Link, Tally> = Map(),
  kinds_found_alone: Set<Int> = Set(),
  origins: Int = 0,
}

pub fn regroup(edit patches: [Patch]) {
  claim have_same_texts(patches, old patches)

  for index, passages in regrouped_passages(patches) { patches[index].recut(passages) }
}

fn regrouped_passages(patches: [Patch]) -> List<List<Passage>> {
  var census = Census {}, pieces_by_file = List<List<Piece>>()
  for patch in patches {
    pieces = cut(patch, edit census)
    count_links(patch, pieces, edit census)
    pieces_by_file.push(pieces)
  }

  List.filled_by(patches.size, file => joined(patches[file], pieces_by_file[file], census))
}

fn cut(patch: Patch, edit census: Census) -> List<Piece> {
  from patch

  var pieces = List<Piece>()
  for whole in patch.passages {
    census.origins += 1
    for passage in lines_of(patch, whole) {
      kind = census.kinds.position_or_insert(patch.substitution_of(passage), Tally {})
      census.kinds.value_at(kind).add(census.origins)
      pieces.push(Piece { passage, kind, origin: census.origins })
    }
  }

  pieces
}

// Cuts an insertion or a deletion into lines, and leaves a replacement whole.
fn lines_of(patch: Patch, passage: Passage) -> List<Passage> {
  starts_line = is_line_start(patch.before, passage.before.start)
    and is_line_start(patch.after, passage.after.start)
  if passage.before.size() == 0 {
    line_spans(patch.after, passage.after, starts_line)
      .map(line => Passage { ..passage, after: line })
  } else if passage.after.size() == 0 {
    line_spans(patch.before, passage.before, starts_line)
      .map(line => Passage { ..passage, before: line })
  } else {
    [passage]
  }
}

fn is_line_start(text: [u8], at: Size) -> Bool { at == 0 or text[at - 1] == '\n' }

// Any of the spans may be accepted without the others, so each has to begin as the block does:
// at the start of a line, or else with the separator that ends the line above.
//
// A line with no word, such as a closing brace, stays with a neighbor. By itself it would be
// grouped with the braces of unrelated blocks.
fn line_spans(text: [u8], block: Span, starts_line: Bool) -> List<Span> {
  contents = text[block.start..block.end]
  sizes = if starts_line {
    words.line_ends(contents)
  } else {
    last_item.cuts(contents, text[block.end..])
  }

  var spans = List<Span>(), start = block.start, at = block.start, has_seen_word = false
  for size in sizes + [contents.size] {
    end = block.start + size
    if words.has_word(text[at..end]) {
      if has_seen_word {
        spans.push(Span { start, end: at })
        start = at
      }

      has_seen_word = true
    }

    at = end
  }

  spans.push(Span { start, end: block.end })
  spans
}

fn count_links(patch: Patch, pieces: [Piece], edit census: Census) {
  from patch

  for index, piece in pieces {
    if link_before(patch, pieces, index) is some(link) {
      census.links.get_or_insert(link, Tally {}).add(piece.origin)
    } else if link_before(patch, pieces, index + 1) is none {
      census.kinds_found_alone.add(piece.kind)
    }
  }
}

// The unchanged text ahead of a piece, or after the last.
fn gap_before(patch: Patch, pieces: [Piece], index: Size) -> [u8] {
  from patch

  start = pieces.get(index - 1)?.passage.before.end else 0
  end = pieces.get(index)?.passage.before.start else patch.before.size
  patch.before[start..end]
}

// Returns none unless this piece and the one before it are neighbors: parts of one phrase or name,
// or of lines that were rewritten without keeping a word.
fn link_before(patch: Patch, pieces: [Piece], index: Size) -> Link? {
  from patch

  left = try pieces.get(index - 1)
  right = try pieces.get(index)

  // A column of the same change is that change many times, however long the column is.
  if left.kind == right.kind and left.origin != right.origin { return none }

  gap = gap_before(patch, pieces, index)
  is_in_phrase =
    gap.all(byte => words.is_blank(byte)) or gap is ['.' | '-' | '_' | '/' | ':' | '\'']
  if not is_in_phrase and not is_in_rewrite(patch, pieces, index) { return none }
  Link { left: left.kind, gap, right: right.kind }
}

fn is_in_rewrite(patch: Patch, pieces: [Piece], index: Size) -> Bool {
  (earlier, line_start) = gap_before(patch, pieces, index - 1).cut_last('\n')
  (line_end, _) = gap_before(patch, pieces, index + 1).cut('\n')
  not words.has_word(gap_before(patch, pieces, index))
    and not words.has_word(line_start else earlier)
    and not words.has_word(line_end)
}

fn Census.joins(self, link: Link) -> Bool {
  together = @links[link].count
  [link.left, link.right].all(kind => {
    2 * together > @kinds.value_at(kind).count and not @kinds_found_alone.has(kind)
  })
}

fn joined(patch: Patch, pieces: [Piece], census: Census) -> List<Passage> {
  var passages = List<Passage>()
  for index, piece in pieces {
    if link_before(patch, pieces, index) is some(link) and census.joins(link) {
      edit last = passages[passages.size - 1]
      last.before.end = piece.passage.before.end
      last.after.end = piece.passage.after.end
    } else {
      passages.push(piece.passage)
    }
  }

  passages
}
