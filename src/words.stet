// Splits text into the tokens that are compared. The text needn't be valid UTF-8.
import unicode

const blank = ascii_set(" \t")
const color_code_parameter = ascii_set("0123456789;")

// From here on come Chinese and Japanese, which put no spaces between words, and then Korean, which
// does.
const first_unspaced = 0x2e80
const first_hangul = 0xac00

// Returns tokens that cover the text. A token is a word or a number such as 1.2.3, a run of blanks,
// a line ending, a terminal's color code, or any other single character.
pub fn tokens(text: [u8]) -> List<[u8]> {
  var found = List<[u8]>(), at: Size = 0
  while at < text.size {
    end = token_end(text, at)
    found.push(text[at..end])
    at = end
  }

  found
}

fn token_end(text: [u8], start: Size) -> Size {
  if blank.has(text[start]) { return text.skip(start, blank) }
  if text[start..].starts_with("\r\n") { return start + 2 }
  if text[start..].starts_with("\x1b[") {
    last = text.skip(start + 2, color_code_parameter)
    if text.get(last) == 'm' { return last + 1 }
  }

  var end = start
  while text.decode_char(end) is some((char, size)) {
    if not (is_spelled_out(char) or (end > start and is_decimal_point(text, end))) {
      return if end == start { start + size } else { end }
    }

    end += size
  }

  max(end, start + 1)
}

fn is_word_char(char: Char) -> Bool { char.is_digit() or unicode.is_letter(char) }

// Whether a character makes one word with its neighbors, and isn't a word by itself.
fn is_spelled_out(char: Char) -> Bool {
  is_word_char(char) and not first_unspaced <= Int(char) < first_hangul
}

fn is_decimal_point(text: [u8], at: Size) -> Bool {
  text[at] == '.' and text[at - 1].is_digit() and text.get(at + 1) is some('0'..='9')
}

// Whether there is anything here but spacing and punctuation.
pub fn has_word(text: [u8]) -> Bool {
  for at in 0..text.size {
    if text.decode_char(at) is some((char, _)) and is_word_char(char) { return true }
  }

  false
}

pub fn is_blank(byte: u8) -> Bool { blank.has(byte) }

pub fn indent(line: [u8]) -> [u8] { line[..line.skip(0, blank)] }

pub fn without_ending(line: [u8]) -> [u8] {
  line.strip_suffix("\r\n") else line.strip_suffix("\n") else line
}

fn split(text: Str) -> Text { tokens(text).map(token => token.utf8_lossy()).join("|") }

expect split("user_id:  42px, v1.20.3.\r\n") == "user|_|id|:|  |42px|,| |v1.20.3|.|\r\n"
expect split("\x1b[1;31mcafé’s 東京") == "\x1b[1;31m|café|’|s| |東|京"
expect has_word("— é") and not has_word("},\n — ")

test "tokens cover any bytes" (text: List<u8>) { expect concat(tokens(text)) == text }
