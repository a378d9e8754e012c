import ./samples { SampleFile, spelled, versions, versions_of }

test "files are sorted by name, and equal ones are left out" {
  files = compare_all([
    versions("e", "a\n", "b\n"),
    versions("d", "same", "same"),
    versions("c", none, ""),
    versions("b", "gone", none),
    versions("a", "\0 x", "\0 y"),
  ])
  expect files.map(file => "{file.name} {file.kind}")
    == ["a binary", "b missing", "c new", "e text"]
}

test "a binary file changes as a whole" {
  expect spelled(compare_all([versions("a", "a\0 b", "a\0 c")])[0].patch) == ["a\0 b>a\0 c"]
}

test "each passage knows its line" {
  files =
    compare_all([versions("a", "x 1\ngone\ngone too\nsame\ny 2 and 3\n", "x 7\nsame\ny 8 and 9\n")])
  expect files[0].lines == [1, 2, 5, 5]
}

test "accepting everything gives the actual file, and nothing the expected one" (
  samples: List<SampleFile>,
) {
  differing = versions_of(samples).filter(pair => pair.expected != pair.actual)
  files = compare_all(versions_of(samples))
  expect files.size == differing.size
  for i, file in files {
    count = file.patch.passages.size
    expect file.name == differing[i].name
    expect file.contents(List.filled(count, true)) == differing[i].actual
    expect file.contents(List.filled(count, false)) == differing[i].expected
  }
}
