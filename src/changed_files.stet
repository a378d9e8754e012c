// A snapshot that differs from its actual output, which may also be new or have lost its output.
import ./align
import ./compare
import ./patch { Patch }
import ./phrases

// What the two folders hold under one name.
pub data Versions { name: Text, expected: List<u8>?, actual: List<u8>? }

// A `new` file is only in the actual folder, and a `missing` one is only in the expected folder.
pub type Kind = text | binary | new | missing

pub type ChangedFile {
  pub readonly name: Text,
  pub readonly kind: Kind,
  pub readonly patch: Patch,
  pub readonly lines: List<Int>,  // the line of the expected text on which each passage starts
} where kind is :text or patch.passages.size == 1

// The actual output that was read, or none if there was none.
pub spec fn ChangedFile.actual(self) -> [u8]? {
  if @kind is :missing { none } else { @patch.after }
}

// Whether this has the name and the two sides that were read.
pub spec fn ChangedFile.is_from(self, versions: Versions) -> Bool {
  @name == versions.name
    and (if @kind is :new { versions.expected is none } else { versions.expected == @patch.before })
    and versions.actual == @actual()
}

// Compares each pair of versions that differ. The result is sorted by name.
pub fn compare_all(take all_versions: List<Versions>) -> List<ChangedFile> {
  // No file that differs is left out, and none is made up or gets another's name or text.
  claim every versions in all_versions {
    versions.expected == versions.actual or any file in result { file.is_from(versions) }
  }

  claim every file in result {
    any versions in all_versions { file.is_from(versions) }
  }

  spec all = all_versions
  var files = List<ChangedFile>(), text_names = List<Text>(), text_patches = List<Patch>()
  for at, versions in take all_versions {
    invariant text_names.size == text_patches.size
    invariant every done in all[..at] {
      done.expected == done.actual
        or (any file in files { file.is_from(done) })
        or any i, patch in text_patches { is_text_from(text_names[i], patch, done) }
    }

    invariant every file in files {
      any source in all { file.is_from(source) }
    }

    invariant every i, patch in text_patches {
      any source in all { is_text_from(text_names[i], patch, source) }
    }

    if versions.expected == versions.actual { continue }
    kind = kind_of(versions)
    Versions { name, expected, actual } = take versions
    before = expected else []
    after = actual else []
    passages = if kind is :text {
      compare.changes(before, after)
    } else {
      [compare.whole(before, after)]
    }

    patch = Patch.checked(before, after, passages) else panic("a difference in {name} was missed")
    if kind is :text {
      text_names.push(name)
      text_patches.push(patch)
    } else {
      files.push(changed_file(name, kind, patch))
    }
  }

  files.append(text_files(text_names, text_patches))
  files.sort_by(file => file.name[..])
  files
}

spec fn is_text_from(name: Str, patch: Patch, versions: Versions) -> Bool {
  name == versions.name and versions.expected == patch.before and versions.actual == patch.after
}

// The passages of text files are settled together, so that one change is cut alike in all of them.
fn text_files(names: [Text], take patches: List<Patch>) -> List<ChangedFile> {
  claim result.size == patches.size
  claim every i, file in result {
    file.kind is :text
      and file.name == names[i]
      and file.patch.before == patches[i].before
      and file.patch.after == patches[i].after
  }

  align.align(edit patches)
  phrases.regroup(edit patches)
  var files = List<ChangedFile>()
  for index, patch in take patches { files.push(changed_file(names[index], :text, patch)) }
  files
}

fn kind_of(versions: Versions) -> Kind {
  before = versions.expected else return :new
  after = versions.actual else return :missing
  if is_binary(before) or is_binary(after) { :binary } else { :text }
}

pub fn is_binary(contents: [u8]) -> Bool { contents.has(0) }

fn changed_file(take name: Text, kind: Kind, take patch: Patch) -> ChangedFile {
  var lines = List<Int>(), line = 1
  for index in 0..patch.passages.size {
    line += line_breaks(patch.unchanged(index))
    lines.push(line)
    line += line_breaks(patch.removed(index))
  }

  ChangedFile { name, kind, patch, lines }
}

pub fn line_breaks(text: [u8]) -> Int { text.count(byte => byte == '\n') }

// Returns what the expected file should hold when these passages are accepted, or none if there
// should be no such file.
pub fn ChangedFile.contents(self, accepted: [Bool]) -> List<u8>? {
  require accepted.size == @patch.passages.size
  claim if @kind is :text { result == @patch.apply(accepted) }

  // With every change accepted, it's the actual file, or gone if there is none.
  claim if accepted.all(flag => flag) {
    if @kind is :missing { result is none } else { result == @patch.after }
  }

  // With none accepted, it's the file that was read, or absent if there was none.
  claim if accepted.all(flag => not flag) {
    if @kind is :new { result is none } else { result == @patch.before }
  }

  if (@kind is :new and not accepted[0]) or (@kind is :missing and accepted[0]) { return none }
  @patch.apply(accepted)
}

// Returns the expected text on each side of a passage, as far as the line goes, up to `max_bytes`.
pub fn ChangedFile.surroundings(self, index: Size, max_bytes: Size) -> ([u8], [u8]) {
  span = @patch.passages[index].before
  (earlier, line_start) = @patch.before[..span.start].last_items(max_bytes).cut_last('\n')
  (line_end, _) = @patch.before[span.end..].first_items(max_bytes).cut('\n')
  (line_start else earlier, line_end)
}
