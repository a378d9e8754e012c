import ./samples { color_files, review_of, versions }

test "all that isn't accepted and written is listed, with the reason" {
  var review = review_of(color_files())
  review.decide(:group(0), :accepted)
  review.decide(:passage(3), :rejected)
  review.mark_written(0)
  skipped = [NotCompared { name: "odd\nname", reason: "a link" }]
  expect to_investigate(review, Map.of_pairs([(1, "altered")]), skipped, "e/") == [
    `e/sub/b.snap:1: accepted but not written (altered): “color” → “colour”`,
    `e/sub/b.snap:2: rejected: “color” → “colour”`,
    `e/sub/b.snap:1: undecided: “5” → “6”`,
    `e/odd↵name: not compared: a link`,
  ]
}

test "a line number allows for the lines that were written above it" {
  var review = review_of([versions("f", "top\nsum 5\n", "one\ntwo\ntop\nsum 6\n")])
  review.decide(:passage(0), :accepted)
  review.mark_written(0)
  expect to_investigate(review, Map(), [], "e") == [`e/f:4: undecided: “5” → “6”`]
}

test "a passage that was taken back after it was written is listed" {
  var review = review_of([versions("f", "x", none)])
  review.decide(:group(0), :accepted)
  review.mark_written(0)
  expect to_investigate(review, Map(), [], "e") == []
  review.decide(:group(0), :rejected)
  expect to_investigate(review, Map(), [], "e")
    == ["e/f:1: rejected but still written: no actual output (accepting deletes the file)"]
}
