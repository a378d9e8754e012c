// Draws all of a file with each of its passages in full, as in "a [-red-]{+blue+} hat".
import extra/tui { Run, Style }
import ./changed_files { ChangedFile }
import ./excerpt { StyledLine }
import ./styles
import ./wording { visible }

// A longer line continues in another row, so that a frame never has to lay out all of a huge one.
const max_row_bytes = 1000

pub data Page {
  rows: List<StyledLine> = [[]],
  marked_row: Size = 0,   // where the passage that's being inspected starts
  marked_byte: Size = 0,  // and where it starts in that row
  last_row_bytes: Size = 0,
}

pub fn page(file: ChangedFile, marked: Size) -> Page {
  var page = Page {}
  for index in 0..file.patch.passages.size {
    page.add(file.patch.unchanged(index), Style {}, is_change: false)
    if index == marked { page.mark() }
    page.add_change("[-", file.patch.removed(index), "-]", Style {
      ..styles.removed,
      reverse: index == marked,
    })

    page.add_change("\{+", file.patch.added(index), "+}", Style {
      ..styles.added,
      reverse: index == marked,
    })

    if ends_line(file, index) { page.start_row() }
  }

  page.add(file.patch.unchanged(file.patch.passages.size), Style {}, is_change: false)
  page
}

// A row that's wider than the screen wraps. This says how far down in its row the marked passage
// is.
pub fn Page.marked_depth(self, columns: Size) -> Size {
  var ahead: Int = @marked_byte, depth: Size = 0
  for line in tui.wrap(@rows[@marked_row], columns) {
    ahead -= text_size(line)
    if ahead >= 0 { depth += 1 }
  }

  depth
}

fn Page.mark(edit self) {
  @marked_row = @rows.size - 1
  @marked_byte = text_size(@rows[@marked_row])
}

fn text_size(row: [Run]) -> Size { row.sum(run => run.text.size) }

fn ends_line(file: ChangedFile, index: Size) -> Bool {
  file.patch.removed(index).ends_with("\n") or file.patch.added(index).ends_with("\n")
}

fn Page.add_change(edit self, opening: Str, change: [u8], closing: Str, style: Style) {
  if change.is_empty() { return }
  @add(opening, style, is_change: true)
  @add(change, style, is_change: true)
  @add(closing, style, is_change: true)
}

// A line break that's part of a change is shown. If it comes last, the row is left open for the
// closing bracket.
fn Page.add(edit self, text: [u8], style: Style, is_change: Bool) {
  var rest = text
  while not rest.is_empty() {
    if @last_row_bytes >= max_row_bytes { @start_row() }
    most = if rest.size > max_row_bytes { rest[..max_row_bytes].trim_partial_char() } else { rest }
    part = most[..min(most.find_or_end('\n') + 1, most.size)]
    rest = rest[part.size..]

    shown = if is_change { part } else { part.strip_suffix("\n") else part }
    @rows[@rows.size - 1].push(Run { text: visible(shown), style })
    @last_row_bytes += part.size
    if part.ends_with("\n") and not (is_change and rest.is_empty()) { @start_row() }
  }
}

fn Page.start_row(edit self) {
  @rows.push([])
  @last_row_bytes = 0
}
