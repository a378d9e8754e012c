// A file's name is its path below the expected or the actual folder, such as sub/1.snap.

// The subfolder that it's in, or none if it's at the top.
pub fn parent(name: Str) -> Str? { split(name).0 }

// What it's called within its parent.
pub fn own_name(name: Str) -> Str { split(name).1 }

fn split(name: Str) -> (Str?, Str) {
  if name.cut_last('/') is (first, some(last)) { (first, last) } else { (none, name) }
}

expect parent("a/b/c") == "a/b" and own_name("a/b/c") == "c"
expect parent("c") is none and own_name("c") == "c"
