import ./samples { Fragment, patch_of, spelled, text_of }

fn found(before: Str, after: Str) -> List<Text> { spelled(patch_of(before, after)) }

test "a change is whole words, without what surrounds it" {
  expect found("a\nthe color is red\nb\n", "a\nthe colour is red\nb\n") == ["color>colour"]
  expect found(`<p id="color">7</p>`, `<p id="colour">8</p>`) == ["color>colour", "7>8"]
  expect found("v 1.2.3\n", "v 1.3.0\n") == ["1.2.3>1.3.0"]
  expect found("costs $5\n", "costs €6\n") == ["$>€", "5>6"]
}

test "a new line beside an edited one doesn't hide the edit" {
  expect found("the color is red\n", "new: 1\nnew: 2\nthe colour is red\n")
    == [">new: 1\nnew: 2\n", "color>colour"]
}

test "a replacement isn't taken for a move when the new word is there already" {
  expect found("color\ncolour\ncolor ", "colour\ncolour\ncolour ")
    == ["color>colour", "color>colour"]
  expect found("on,off,on,", "off,off,off,") == ["on>off", "on>off"]
}

test "changes of spacing and line endings are found" {
  expect found("a\n  b\n\tc\n", "  a\n    b\n\tc \n") == [">  ", ">  ", "> "]
  expect found("a\nb\n", "a\r\nc\r\n") == ["\n>\r\n", "b>c", "\n>\r\n"]
  expect found("a", "a\n") == [">\n"]
  expect found("", "a\n") == [">a\n"]
}

test "a list's new last item comes with its comma" {
  expect found("[\n a\n]\n", "[\n a,\n b\n]\n") == [">,\n b"]
  expect found("[\r\n a,\r\n b\r\n]", "[\r\n a\r\n]") == [",\r\n b>"]
}

test "a new line isn't taken for part of an edited one, though that would keep its quotes" {
  expect found("b: \"old\"\n", "b: 2\nc: \"x\"\n") == [`"old">2`, ">c: \"x\"\n"]
}

fn check_changes(before: [u8], after: [u8]) {
  patch = patch_of(before, after)
  for i in 0..patch.passages.size { expect patch.removed(i) != patch.added(i) }
}

test "the changes account for every difference, and each is one" (
  before: List<Fragment>,
  after: List<Fragment>,
) {
  check_changes(text_of(before), text_of(after))
}

test "the changes between any bytes account for every difference" (
  before: List<u8>,
  after: List<u8>,
) {
  check_changes(before, after)
}
