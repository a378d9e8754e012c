// What happens when lines are added or removed after the last item of a list.
//
// An item is a line, and its separator is its line ending with any comma before that. The last item
// lacks the comma, or at the end of a file it may lack the ending. It gains what it lacked when
// lines are added after it, and loses that again when they're removed. So those lines have to take
// the separator that comes before each of them, or accepting one alone would join two lines.
import ./words { without_ending }

fn has_comma(line: [u8]) -> Bool { without_ending(line).ends_with(",") }

fn without_separator(line: [u8]) -> [u8] {
  text = without_ending(line)
  text.strip_suffix(",") else text
}

// What's known of the first lines of two blocks. If they're `paired`, they've been found to be two
// versions of one line.
pub type FirstLines = paired | unpaired

// Whether one block is a list's last item, and the other is that item with more lines after it.
pub fn is_followed(removed: [[u8]], added: [[u8]], first_lines: FirstLines) -> Bool {
  (fewer, more) = if removed.size < added.size { (removed, added) } else { (added, removed) }
  ([line], [first, .., last]) = (fewer, more) else return false
  match first_lines {
    // The item may have been edited too, so this goes by the separators alone.
    :paired =>
      not line.ends_with("\n") or (has_comma(first) and not has_comma(line) and not has_comma(last))

    // The two may have nothing to do with each other, so only the separator may differ.
    :unpaired => without_ending(first) == line
      or (has_comma(first) and without_separator(first) == without_ending(line))
  }
}

// One of two such blocks, in three parts. In the shorter block, nothing follows the item.
pub data Parts {
  item: [u8],
  following_size: Size,  // of the lines that follow it, each with the separator before it
  ending: [u8],          // of the block's last line
}

// Takes the first line of the other block too, since a comma that both have isn't new.
pub fn parts(block: [[u8]], other: [u8]) -> Parts {
  from block

  is_comma_new = block.size > 1 and not has_comma(other)
  item = if is_comma_new { without_separator(block[0]) } else { without_ending(block[0]) }
  last = block[block.size - 1]
  ending = last[without_ending(last).size..]
  Parts { item, following_size: block.sum(line => line.size) - item.size - ending.size, ending }
}

// Returns where such following lines may be cut apart, which is before each of their separators.
// There's nowhere if `lines` doesn't begin with a separator. `later` is the text after them.
pub fn cuts(lines: [u8], later: [u8]) -> List<Size> {
  first_end = lines.find('\n') else return []
  (separator, items) = (lines[..first_end + 1], lines[first_end + 1..])
  if not without_separator(separator).is_empty() or not ends_with_item(lines, later) { return [] }

  has_commas = has_comma(separator)
  words.line_ends(lines).filter_map(end => {
    (above, below) = (lines[..end], lines[end..])
    if not has_commas { return without_ending(above).size }

    // A comma only counts between lines of one indent, so a nested item stays whole.
    is_between_items = has_comma(above) and words.indent(below) == words.indent(items)
    if is_between_items { without_separator(above).size } else { none }
  })
}

// Whether the text after some lines could as well follow any of them. It could if the rest of that
// line is nothing, or is punctuation that comes after an item, as a comma or a bracket may.
fn ends_with_item(lines: [u8], later: [u8]) -> Bool {
  (trail, _) = later.cut('\n')
  (_, last_line) = lines.cut_last('\n')
  trail.trim().is_empty() or (words.has_word(last_line else lines) and not words.has_word(trail))
}
