// Draws one passage where it stands, before and after accepting it and nothing else.
import extra/tui { Run, Style }
import ./changed_files { ChangedFile, is_binary, line_breaks }
import ./styles
import ./wording { clipped, ending, long_shared_start }

// What's drawn across one row of the terminal.
pub type StyledLine = List<Run>

pub data Room {
  columns: Size,
  context_lines: Size,  // unchanged lines above and below
  changed_lines: Size,  // for each of the two versions
}

pub fn rows(file: ChangedFile, index: Size, room: Room) -> List<StyledLine> {
  removed = file.patch.removed(index)
  added = file.patch.added(index)
  if is_binary(file.patch.before) or is_binary(file.patch.after) {
    return [[Run { text: "  binary contents", style: styles.muted }]]
  }

  (lead, rest_of_line) = around(file, index, room.columns)
  ends_line =
    [removed, added].all(side => side.ends_with("\n") or (side.is_empty() and lead.is_empty()))
  trail = if ends_line { "" } else { rest_of_line }

  // A long word is shown from shortly before the place where it differs.
  shared = long_shared_start(removed, added, room.columns / 4)
  start = if shared == 0 {
    lead
  } else {
    ending(concat([file.surroundings(index, room.columns).0, removed[..shared]]), room.columns / 2)
  }

  span = file.patch.passages[index].before
  var found = lines_above(file.patch.before[..span.start], room)
  found.append(version_rows("- ", start, removed[shared..], trail, styles.removed, room))
  found.append(version_rows("+ ", start, added[shared..], trail, styles.added, room))
  below = file.patch.before[span.end..]
  found + lines_below(if ends_line { below } else { below.cut('\n').1 else [] }, room)
}

// Returns the text on each side of a passage. What leads up to it is kept short, so that the
// passage is in sight however long its line is.
pub fn around(file: ChangedFile, index: Size, columns: Size) -> (Text, Text) {
  (lead, trail) = file.surroundings(index, 4 * columns + 4)
  (ending(lead, columns / 2), clipped(trail, columns))
}

fn version_rows(
  sign: Str,
  lead: Str,
  change: [u8],
  trail: Str,
  style: Style,
  room: Room,
) -> List<StyledLine> {
  if lead.is_empty() and change.is_empty() and trail.is_empty() { return [] }

  mark = Run { text: sign, style: Style { color: style.color } }
  var found = List<StyledLine>(), row: StyledLine = [mark, Run { text: lead }], rest = change
  loop {
    line_size = min(rest.find_or_end('\n') + 1, rest.size)
    row.push(Run { text: clipped(rest[..line_size], room.columns), style })
    is_line_over = rest[..line_size].ends_with("\n")
    rest = rest[line_size..]
    if not is_line_over or (rest.is_empty() and trail.is_empty()) { break }

    found.push(replace(edit row, [mark]))
    if found.size >= room.changed_lines and not rest.is_empty() {
      hidden = line_breaks(rest[..rest.size - 1]) + 1
      return found
        + [[mark, Run { text: "… {hidden.with_noun("more line")}", style: styles.muted }]]
    }
  }

  row.push(Run { text: trail })
  found + [row]
}

fn context_row(line: [u8], room: Room) -> StyledLine {
  [Run { text: "  " + clipped(line, room.columns), style: styles.muted }]
}

// The whole lines at the end of a text.
fn lines_above(text: [u8], room: Room) -> List<StyledLine> {
  var found = List<StyledLine>(), end = text.find_last('\n')
  while found.size < room.context_lines and end is some(line_end) {
    end = text[..line_end].find_last('\n')
    found.insert(0, context_row(text[(end else -1) + 1..line_end], room))
  }

  found
}

fn lines_below(text: [u8], room: Room) -> List<StyledLine> {
  var found = List<StyledLine>(), rest = text
  while found.size < room.context_lines and not rest.is_empty() {
    (line, later) = rest.cut('\n')
    found.push(context_row(line, room))
    rest = later else []
  }

  found
}
