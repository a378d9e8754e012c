// The kinds of disk that tests write to.
import system { FakeDisk }

with Fs, Disk, FileInfo, FileControl = FakeDisk.new()

// What a disk can do in one step.
pub table DiskKind | swaps: Bool | renames_new: Bool | links: Bool {
  local            | true        | true              | true
  no_swaps         | false       | true              | true
  nfs              | false       | false             | true
  fat              | false       | true              | false
  bare             | false       | false             | false
}

// Makes the caller's fake disk one of this kind.
pub fn use_disk(kind: DiskKind) {
  Fs.supports_swaps = kind.swaps
  Fs.supports_new_renames = kind.renames_new
  Fs.supports_links = kind.links
}
