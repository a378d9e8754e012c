import ./changed_files { compare_all }
import ./groups { Comparison }
import ./samples { versions }

// Draws the first passage, with brackets around what's in reverse video.
fn drawn(before: Str?, after: Str?, context_lines: Size = 0) -> List<Text> {
  files = compare_all([versions("f", before, after)])
  rows(files[0], 0, Room { columns: 20, context_lines, changed_lines: 2 }).map(row => {
    row
      .map(run => if run.style.reverse and run.text != "" { "[{run.text}]" } else { run.text })
      .join("")
  })
}

test "a changed word is shown in its line, with the lines around it" {
  expect drawn("0\n1\nx is 5.\n2\n3", "0\n1\nx is 6.\n2\n3", 1)
    == ["  1", "- x is [5].", "+ x is [6].", "  2"]
  expect drawn("x y", "x y z", 3) == ["- x y", "+ x y[ z]"]
}

test "whole lines have only one version" {
  expect drawn("a\nb\n", "a\nnew\nb\n", 1) == ["  a", "+ [new↵]", "  b"]
  expect drawn("a\nb", none) == ["- [a↵]", "- [b]"]
  expect drawn(none, "1\n2\n3\n4\n") == ["+ [1↵]", "+ [2↵]", "+ … 2 more lines"]
}

test "a change far along a line is still in sight" {
  lead = "é".repeat(500)
  expect drawn("{lead} 5", "{lead} 6") == ["- …éééé [5]", "+ …éééé [6]"]
}

test "a change of line ending can be seen" {
  expect drawn("a\nb\n", "a\r\nb\n") == ["- a[↵]", "+ a[␍↵]"]
}

// Some of these take many more columns than bytes, and some take fewer.
table Glyph | text: Str {
  letter    | "x"
  accent    | "é"
  wide      | "東"
  code      | "\x1b[0m"
  control   | "\x01"
  tab       | "\t"
}

test "whatever comes before a difference, it's in sight" (lead: List<Glyph>, stem: u8, extra: u8) {
  start = lead.map(glyph => glyph.text).join("") + " " + each("x", "é").repeat(stem)
  (before, after) = ("{start}Y\n", "{start}Z\n")
  files = compare_all([versions("f", before, after)])
  columns = 30 + extra / 2
  shown = rows(files[0], 0, Room { columns, context_lines: 0, changed_lines: 1 })
    .map(row => tui.truncate(row.map(run => run.text).join(""), columns))
  expect shown[0].contains("Y") and shown[1].contains("Z")

  words = wording.describe(Comparison.new(files).change(0), columns / 3)
  expect words.contains("Y") and words.contains("Z")
}
