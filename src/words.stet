// Splits text into the tokens that are compared. The text needn't be valid UTF-8.
import unicode

const blank = ascii_set(" \t")
const color_code_parameter = ascii_set("0123456789;")

// Chinese, Japanese and Yi, which put no spaces between words.
const first_unspaced = 0x2e80
const last_unspaced = 0xa4cf

// Returns tokens that cover the text. A token is a word or a number such as 1.2.3, a run of blanks,
// a line ending, a terminal's color code, or any other single character.
pub fn tokens(text: [u8]) -> List<[u8]> {
  var found = List<[u8]>(), at: Size = 0
  while at < text.size {
    end = token_end(text, at)
    found.push(text[at..end])
    at = end
  }

  found
}

fn token_end(text: [u8], start: Size) -> Size {
  if blank.has(text[start]) { return text.skip(start, blank) }
  if text[start..].starts_with("\r\n") { return start + 2 }
  if text[start..].starts_with("\x1b[") {
    last = text.skip(start + 2, color_code_parameter)
    if text.get(last) == 'm' { return last + 1 }
  }

  (first, first_size) = text.decode_char(start) else return start + 1
  var end = start + first_size
  if not is_word_char(first) { return end }

  may_go_on = is_spelled_out(first)
  while text.decode_char(end) is some((char, size))
      and ((may_go_on and (is_spelled_out(char) or is_decimal_point(text, end))) or is_mark(char)) {
    end += size
  }

  end
}

// Most text is ASCII, for which Unicode's tables would be slow.
fn is_word_char(char: Char) -> Bool {
  if Int(char) < 0x80 { return char is 'a'..='z' | 'A'..='Z' | '0'..='9' }
  unicode.is_letter(char) or unicode.is_digit(char)
}

// A vowel sign, a tone mark or an accent, which belongs with the letter or digit before it.
fn is_mark(char: Char) -> Bool {
  Int(char) >= 0x80 and unicode.category(char) is :nonspacing_mark | :spacing_mark | :enclosing_mark
}

// Whether a character makes one word with its neighbors, and isn't a word by itself.
fn is_spelled_out(char: Char) -> Bool {
  is_word_char(char) and not first_unspaced <= Int(char) <= last_unspaced
}

fn is_decimal_point(text: [u8], at: Size) -> Bool {
  text[at] == '.'
    and text.decode_char(at + 1) is some((next, _))
    and unicode.is_digit(next)
    and ends_with_digit(text[..at])
}

fn ends_with_digit(text: [u8]) -> Bool {
  for at in reverse 0..text.size {
    if text.decode_char(at) is some((char, _)) and not is_mark(char) {
      return unicode.is_digit(char)
    }
  }

  false
}

// Whether a cut here may be inside a word, a number, a character or a CR LF.
//
// `token_end` reads characters, since it starts where a token does and has to be exact. This is
// asked about every byte that a passage could move to, which may be in the middle of a character,
// and a wrong yes only rules out one place. So it takes any byte beyond ASCII for part of a word.
pub fn may_be_inside(text: [u8], at: Size) -> Bool {
  0 < at < text.size
    and ((is_word_byte(text[at - 1]) and is_word_byte(text[at]))
      or is_decimal_point(text, at - 1)
      or is_decimal_point(text, at)
      or text[at - 1] == '\r')
}

fn is_word_byte(byte: u8) -> Bool { byte.is_letter() or byte.is_digit() or byte >= 0x80 }

// Whether there is anything here but spacing and punctuation.
pub fn has_word(text: [u8]) -> Bool {
  for at in 0..text.size {
    if text.decode_char(at) is some((char, _)) and is_word_char(char) { return true }
  }

  false
}

pub fn is_blank(byte: u8) -> Bool { blank.has(byte) }

pub fn indent(line: [u8]) -> [u8] { line[..line.skip(0, blank)] }

pub fn without_ending(line: [u8]) -> [u8] {
  line.strip_suffix("\r\n") else line.strip_suffix("\n") else line
}

// The place after each line break.
pub fn line_ends(text: [u8]) -> List<Size> {
  var ends = List<Size>()
  for at, byte in text {
    if byte == '\n' { ends.push(at + 1) }
  }

  ends
}

fn split(text: Str) -> Text { tokens(text).map(token => token.utf8_lossy()).join("|") }

expect split("user_id:  42px, v1.20.3.\r\n") == "user|_|id|:|  |42px|,| |v1.20.3|.|\r\n"
expect split("\x1b[1;31mcafé’s 東京") == "\x1b[1;31m|café|’|s| |東|京"
expect split("चीता १.५ か\u{3099}a -\u{301}a") == "चीता| |१.५| |か\u{3099}|a| |-|\u{301}|a"
expect has_word("— é") and not has_word("},\n — ")
expect may_be_inside("東京", 3) and may_be_inside("a—", 1) and not may_be_inside("a-", 1)

test "tokens cover any bytes" (text: List<u8>) { expect concat(tokens(text)) == text }
