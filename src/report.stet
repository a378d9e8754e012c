// The list to investigate: every difference that's left, one on each line.
import ./changed_files { line_breaks }
import ./clearing { NotRemoved }
import ./folders { NotCompared }
import ./groups { PassageId }
import ./review { Review }
import ./wording { describe, visible }

const quotation_columns = 60

// Returns the passages that aren't both accepted and written.
pub fn unsettled(review: Review) -> List<PassageId> {
  claim every id in result { id < review.comparison.places.size }
  claim every id in 0..review.comparison.places.size {
    result.has(id) == not (review.verdict(id) is :accepted and review.is_written(id))
  }

  var ids = List<PassageId>()
  for id in 0..review.comparison.places.size {
    if review.verdict(id) is not :accepted or not review.is_written(id) { ids.push(id) }
  }

  ids
}

// The lines look like a compiler's messages, so that an editor can go to each. The members of a
// group are together. `refused` says, by file, why the last write left it out.
pub fn to_investigate(
  review: Review,
  refused: Map<Size, Text>,
  not_compared: [NotCompared],
  expected_folder: Str,
) -> List<Text> {
  // There's a line for each passage that's left and each name that wasn't compared, and no other.
  claim result.size == unsettled(review).size + not_compared.size
  claim every id in unsettled(review) {
    current_lines(review).get(id) is some(line)
      and result.has(passage_line(review, refused, expected_folder, id, line))
  }

  claim every entry in not_compared { result.has(not_compared_line(expected_folder, entry)) }

  line_of = current_lines(review)
  var ids = unsettled(review)
  ids.sort_by_int(id => review.comparison.group_of[id])
  ids.map(id => passage_line(review, refused, expected_folder, id, line_of[id]))
    + not_compared.map(entry => not_compared_line(expected_folder, entry))
}

fn passage_line(
  review: Review,
  refused: Map<Size, Text>,
  folder: Str,
  id: PassageId,
  line: Int,
) -> Text {
  claim result.starts_with(shown_path(folder, review.comparison.file_of(id).name))

  path = shown_path(folder, review.comparison.file_of(id).name)
  change = describe(review.comparison.change(id), quotation_columns)
  "{path}:{line}: {status(review, refused, id)}: {change}"
}

fn not_compared_line(folder: Str, entry: NotCompared) -> Text {
  claim result.starts_with(shown_path(folder, entry.name))

  "{shown_path(folder, entry.name)}: not compared: {entry.reason}"
}

pub fn not_removed_line(actual_folder: Str, entry: NotRemoved) -> Text {
  claim result.starts_with(shown_path(actual_folder, entry.name))

  "{shown_path(actual_folder, entry.name)}: not removed: {entry.reason}"
}

fn shown_path(folder: Str, name: Str) -> Text { visible(folder.trim_suffix("/") + "/" + name) }

fn status(review: Review, refused: Map<Size, Text>, id: PassageId) -> Text {
  verdict = review.verdict(id)
  if verdict is not :accepted and not review.is_written(id) { return verdict.name }
  state = if review.is_written(id) {
    "{verdict} but still written"
  } else {
    "accepted but not written"
  }

  if refused.get(review.comparison.places[id].file) is some(reason) {
    "{state} ({reason})"
  } else {
    state
  }
}

// The line of each passage in its expected file, where those that were written may have moved it.
fn current_lines(review: Review) -> List<Int> {
  var lines = List<Int>()
  for file, changed in review.comparison.files {
    var shift = 0
    for index, is_written in review.written_in(file) {
      lines.push(changed.lines[index] + shift)
      if is_written {
        shift += line_breaks(changed.patch.added(index)) - line_breaks(changed.patch.removed(index))
      }
    }
  }

  lines
}
