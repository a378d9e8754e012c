import ./samples { Fragment, patch_of, spelled, text_of }

// Returns each file's passages, with bars between them.
fn regrouped(files: [(Str, Str)]) -> List<Text> {
  var patches = files.map(((before, after)) => patch_of(before, after))
  regroup(edit patches)
  patches.map(patch => spelled(patch).join("|"))
}

test "a phrase is one passage" {
  expect regrouped([("<b>Sign in</b>", "<b>Log on</b>"), ("Please Sign in.", "Please Log on.")])
    == ["Sign in>Log on", "Sign in>Log on"]
  expect regrouped([("on 2026-01-05.", "on 2027-02-06.")]) == ["2026-01-05>2027-02-06"]
}

test "a common change is kept apart from a neighbor that varies" {
  expect regrouped([("v 1.0 abc", "v 1.1 def"), ("v 1.0 ghi", "v 1.1 jkl")])
    == ["1.0>1.1|abc>def", "1.0>1.1|ghi>jkl"]
}

test "a change that also occurs alone is never part of a phrase" {
  phrase = ("a color red", "a colour blue")
  expect regrouped([phrase, phrase, ("a color", "a colour")])
    == ["color>colour|red>blue", "color>colour|red>blue", "color>colour"]
}

test "changes on lines that keep a word are separate, even if they always come together" {
  expect regrouped([("v: 1\ncolor: red\n", "v: 2\ncolour: red\n")]) == ["1>2|color>colour"]
}

test "lines that are rewritten are one passage" {
  expect regrouped([("a\nall is\nwell\nz\n", "a\nError: no\nfile\nz\n")])
    == ["all is\nwell>Error: no\nfile"]
}

test "a column of one change is many passages" {
  expect regrouped([("no\nno\nno\n", "yes\nyes\nyes\n")]) == ["no>yes|no>yes|no>yes"]
}

test "a block stays whole, and an odd line beside it stands apart" {
  block = "<p>\nx\n</p>\n<p>\ny\n</p>\n"
  usual = "a\n{block}z\n"
  expect regrouped([("a\nz\n", usual), ("a\nz\n", usual), ("a\nz\n", "a\n{block}odd\nz\n")])
    == [">{block}", ">{block}", ">{block}|>odd\n"]
}

test "unrelated blocks aren't cut at their brackets" {
  expect regrouped([("", "[\na\n]\n"), ("", "[\nb\n]\n")]) == [">[\na\n]\n", ">[\nb\n]\n"]
}

test "regrouping keeps every difference" (files: List<(List<Fragment>, List<Fragment>)>) {
  var patches = files.map(((before, after)) => patch_of(text_of(before), text_of(after)))
  regroup(edit patches)
  for i, patch in patches {
    expect patch.apply(List.filled(patch.passages.size, true)) == text_of(files[i].1)
  }
}

test "a nested last item stays whole, and so do lines that are added inside a line" {
  nested = ",\n b: [\n  x,\n  y\n ]"
  expect regrouped([("[\n a\n]", "[\n a{nested},\n c\n]"), ("[\n a\n]", "[\n a,\n c\n]")])
    == [">{nested}|>,\n c", ">,\n c"]
  expect regrouped([("[]", "[\n b,\n c\n]"), ("[]", "[\n b,\n d\n]"), ("[]", "[\n b,\n e\n]")])
    == [">\n b,\n c\n", ">\n b,\n d\n", ">\n b,\n e\n"]
}
