import file_details
import system { FakeDisk }
import ./samples { review_of }
import ./writing

with Fs, Disk, FileInfo, FileControl = FakeDisk.new()

// The files f, g and sub/h have been changed from "old" to "new", which their output still holds.
fn approved_review() -> Review {
  for name in ["sub/h", "g", "f"] {
    Fs.files["e/{name}"] = copy "old".bytes
    Fs.files["a/{name}"] = copy "new".bytes
  }

  var review = review_of(folders.scan("e", "a", failures_only: true).differing)
  review.decide(:group(0), :accepted)
  expect writing.write_accepted(edit review, "e", "a").written == 3
  review
}

fn clear(review: Review) -> List<Text> {
  remove_approved(review, "e", "a").map(entry => "{entry.name}: {entry.reason}")
}

fn outputs() -> List<Text> {
  Fs.files.keys().filter(name => name.starts_with("a/")).sorted()
}

// What may happen to the file f once it's written, and why its output then stays.
table Mishap       | reason: Str {
  newer_output     | "altered since it was shown"
  output_is_link   | "altered since it was shown"
  output_is_folder | "it's a folder"
  read_only_output | "access is denied"
  snapshot_edited  | "its snapshot has changed"
  snapshot_gone    | "its snapshot has changed"
  snapshot_is_link | "its snapshot has changed"
}

fn Mishap.make(self) {
  if self is :output_is_link | :output_is_folder { io.remove("a/f") }
  if self is :snapshot_gone | :snapshot_is_link { io.remove("e/f") }
  match self {
    :newer_output => io.save("a/f", "newer")
    :output_is_link => file_details.make_symlink("g", "a/f")
    :output_is_folder => io.make_folders("a/f")
    :read_only_output => file_details.chmod("a/f", 0o444)
    :snapshot_edited => io.save("e/f", "old")
    :snapshot_is_link => file_details.make_symlink("../a/f", "e/f")
    :snapshot_gone => {}
  }
}

test "output stays if it or its snapshot isn't as the review left it" {
  review = approved_review()
  mishap = each(Mishap.all)
  mishap.make()
  before = copy Fs.files.get("a/f")
  expect clear(review) == ["f: {mishap.reason}"]
  expect io.list_names("a") == ["f", "sub"] and io.list_names("a/sub") == []
  expect Fs.files.get("a/f") == before
}

test "output that's open for writing stays, and is listed in order of names" {
  review = approved_review()
  _open = (io.open_to_write("a/sub/h"), io.open_to_write("a/f"))
  expect remove_approved(review, "e", "a").map(entry => copy entry.name) == ["f", "sub/h"]
  expect outputs() == ["a/f", "a/sub/h"]
}

test "output that has already gone isn't listed" {
  review = approved_review()
  if each(true, false) { io.remove("a/f") } else { io.remove_tree("a") }
  expect clear(review) == [] and outputs() == []
}

test "no snapshot is removed if the actual folder has become a link to the expected one" {
  review = approved_review()
  io.remove_tree("a")
  file_details.make_symlink("e", "a")
  expect clear(review) == ["f", "g", "sub/h"].map(name => "{name}: the two folders now overlap")
  expect Fs.files.keys().sorted() == ["e/f", "e/g", "e/sub/h"]
}

test "a disk that fails at any call holds up one file at most, which is listed" {
  review = approved_review()
  call = each(0..=200)
  Disk.failing_calls = [call]
  left = remove_approved(review, "e", "a")
  if call == 200 { expect not Disk.failing_calls.is_empty() }  // So no call was left out.

  expect outputs().size <= left.size <= 1
  for path in outputs() {
    expect path == "a/{left[0].name}" or path.contains("/.snapreview-")
  }

  for name in ["f", "g", "sub/h"] { expect Fs.files["e/{name}"] == "new" }
}
