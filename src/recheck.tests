import file_details
import system { FakeDisk }
import ./samples { review_of, versions }
import ./writing

with Fs, Disk, FileInfo, FileControl = FakeDisk.new()

// The folder e has a file to edit and one to delete, and lacks a new one.
fn start() -> Review {
  io.make_folders("e")
  io.make_folders("a")
  io.save("e/edit", "a")
  io.save("e/gone", "x")
  review_of([
    versions("edit", "a", "b"),
    versions("gone", "x", none),
    versions("sub/new", none, "y"),
  ])
}

fn write_all(edit review: Review) {
  for number in 0..review.comparison.groups.size { review.decide(:group(number), :accepted) }
  expect writing.write_accepted(edit review, "e", "a").refused.is_empty()
}

fn changed_names(review: Review) -> List<Text> {
  find_altered(review, "e").map(entry => copy entry.name)
}

test "a file that's edited is found, whether or not it was written" {
  var review = start()
  if each(true, false) { write_all(edit review) }
  expect changed_names(review) == []

  name = each("edit", "gone", "sub/new")
  Fs.files["e/{name}"] = copy "mine".bytes
  expect changed_names(review) == [name]
}

test "a written file that has gone, or can't be read, is found" {
  var review = start()
  write_all(edit review)
  io.remove("e/sub/new")
  file_details.chmod("e/edit", 0)
  expect changed_names(review) == ["edit", "sub/new"]
}

test "a file that was renamed to another case isn't taken for changed" {
  Fs.ignores_case = true
  folder = each("", "sub/")
  io.make_folders("e/sub")
  Fs.files["a/{folder}name"] = copy "x".bytes
  Fs.files["e/{folder}Name"] = copy "x".bytes
  var review = review_of([versions("{folder}Name", "x", none), versions("{folder}name", none, "x")])
  expect changed_names(review) == []
  write_all(edit review)
  expect changed_names(review) == []
}
