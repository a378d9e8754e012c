import ./samples { Fragment, patch_of, spelled, text_of }

fn aligned(files: [(Str, Str)]) -> List<Text> {
  var patches = files.map(((before, after)) => patch_of(before, after))
  align(edit patches)
  patches.flat_map(patch => spelled(patch))
}

test "an argument is the same insertion in the middle of a call and at its end" {
  expect aligned([("f(a, b)", "f(a, x, b)"), ("g(c)", "g(c, x)")]) == [">, x", ">, x"]
  expect aligned([("f(a, x, b)", "f(a, b)"), ("g(x, c)", "g(c)")]) == ["x, >", "x, >"]
}

test "a field is the same insertion in the middle of an object and at its end" {
  middle = ("[\n a,\n b\n]\n", "[\n a,\n new,\n b\n]\n")
  last = ("[\n a\n]\n", "[\n a,\n new\n]\n")
  expect aligned([middle, middle]) == ["> new,\n", "> new,\n"]
  expect aligned([middle, last]) == [">,\n new", ">,\n new"]
}

test "a block is the same insertion after one that ends as it does" {
  block = "<p>\nnew\n</p>\n"
  found =
    aligned([("<p>\nold\n</p>\n", "<p>\nold\n</p>\n{block}"), ("<p>\nb\n", "{block}<p>\nb\n")])
  expect found == [">{block}", ">{block}"]
}

test "a word isn't cut to make two insertions alike" {
  expect aligned([("ax", "ab ax"), ("ca", "cab a")]) == [">ab ", "ca>cab a"]
}

test "aligning keeps every difference" (files: List<(List<Fragment>, List<Fragment>)>) {
  var patches = files.map(((before, after)) => patch_of(text_of(before), text_of(after)))
  align(edit patches)
  for i, patch in patches {
    expect patch.apply(List.filled(patch.passages.size, true)) == text_of(files[i].1)
  }
}

test "an insertion joins the replacement beside it, unless one of them is commoner alone" {
  expect aligned([("a;", "g(b);"), ("f(a)", "f(g(b))")]) == ["a>g(b)", "a>g(b)"]

  both = ("color red", "colour dark red")
  expect aligned([both, both, ("color", "colour")]).count(found => found == "color>colour") == 3
  expect aligned([both, both, ("a red", "a dark red")]).count(found => found == ">dark ") == 3
}

test "a number isn't cut to gather two changes" {
  file = ("v 1.2.3, a", "v 1.2.4, b")
  expect aligned([file, file]) == ["1.2.3>1.2.4", "a>b", "1.2.3>1.2.4", "a>b"]
}
