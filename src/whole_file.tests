import ./changed_files { compare_all }
import ./samples { versions }

fn page_of(before: Str?, after: Str?, marked: Size = 0) -> Page {
  page(compare_all([versions("f", before, after)])[0], marked)
}

fn Page.lines(self) -> List<Text> { @rows.map(row => row.map(run => run.text).join("")) }

test "every passage is shown, and one is marked" {
  shown = page_of("a red hat\nsame\nend", "a blue hat\nsame\none\ntwo\nend", 1)
  expect shown.lines() == [`a [-red-]{+blue+} hat`, "same", `{+one↵`, `two↵+}`, "end"]
  expect shown.marked_row == 2
  expect shown.rows.map(row => row.any(run => run.style.reverse))
    == [false, false, true, true, false]
}

test "a huge line is spread over rows, with nothing lost" {
  text = "x" + "東".repeat(2000)
  lines = page_of(none, text).lines()
  expect lines.size > 3 and lines.join("") == "\{+{text}+}"
}
