// Generated texts for tests. They're built from few fragments, so that two have much in common.

pub table Fragment | text: Str {
  color            | "color"
  colour           | "colour"
  number           | "1.5"
  accent           | "é"
  space            | " "
  comma            | ","
  newline          | "\n"
  crlf             | "\r\n"
  item             | "  a,\n"
  last             | "  a\n"
}

pub fn text_of(fragments: [Fragment]) -> List<u8> {
  fragments.map(fragment => fragment.text).join("").into_bytes()
}
