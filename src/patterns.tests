import ./changed_files { Kind }
import ./wording

fn worded(removed: [u8], added: [u8]) -> Text? {
  wording.describe_pattern(try pattern_of(Change { kind: :text, removed, added }), 40)
}

test "hashes are alike if they're equally long" {
  expect worded("aaaaaaa1", "BBBBBBB1") == "hashes of 8 characters"
  expect worded("1234567", "123456f") == "hashes of 7 characters"
  expect worded("abc-123", "456-789") == "hashes of 7 characters"
  expect worded("aaaaaa", "ffffff") == "like “aaaaaa” → “ffffff”"
  expect worded("aaaaaaa", "ffffffff") == "like “aaaaaaa” → “ffffffff”"
  expect worded("aaaaaaa", "ffffffg") == "like “aaaaaaa” → “ffffffg”"
  expect worded("aaa-aaa", "ff-ffff") == "like “aaa-aaa” → “ff-ffff”"
}

test "numbers of up to 18 digits are alike if they move equally far" {
  expect worded("10", "13") == "numbers +3" and worded("10", "8") == "numbers -2"
  expect worded("007", "7") == "numbers +0"
  expect worded("1234567", "1234568") == "numbers +1"
  expect worded("9".repeat(18), "0") == "numbers -" + "9".repeat(18)
  expect worded("1".repeat(19), "0") is none and worded("0", "0".repeat(19)) is none
  expect worded("5", "-5") == "like add “-”" and worded("+5", "+6") is none
}

test "other changes are alike in the parts that differ" {
  expect worded("setUserId", "setAccountId") == "like “User” → “Account”"
  expect worded("Users", "Accounts") == "like “Users” → “Accounts”"
  expect worded("DBUser", "DBAccount") == "like “DBUser” → “DBAccount”"
  expect worded("caféÉté", "caféÈre") == "like “Été” → “Ère”"
  expect worded("100", "100.00") == "like add “.00”"
  expect worded("100.00", "100") == "like remove “.00”"
  expect worded("244", "245.00") == "like “244” → “245.00”"
  expect worded("a", "a.a") == "like add “.a”"  // The start is dropped first.
  expect worded([0xff, 'a', 0xc3], [0xff, 'b', 0xc3]) == "like “a” → “b”"
}

test "indentation doesn't count, but other spaces do" {
  expect worded("", " \thidden\n") == "like add “hidden↵”"
  expect worded("", "  hidden \n") == "like add “hidden ↵”"
  expect worded("", " a b\r\n\tc\r\n") == "like add 2 lines “a b␍↵c␍↵”"
  expect worded("  ", "\t") == "spacing only" and worded("a b", "a   b") == "spacing only"
  expect worded("a\n b\n c", "a\n  b\n  c") == "like “b↵” → “b↵”"
}

test "digits that change inside something else have no pattern" {
  expect worded("1.2.3", "1.2.4") is none and worded("v3", "v 4") is none
  expect worded("v", "v2") == "like add “2”"
}

test "new, missing and binary files have no pattern" {
  kind = each(Kind.new, :missing, :binary)
  expect pattern_of(Change { kind, removed: "1", added: "2" }) is none
}

type Class = digit | small | capital | caseless | other

// Some of these share their first or last byte.
table Symbol | text: Str | class: Class {
  one        | "1"       | :digit
  two        | "2"       | :digit
  x          | "x"       | :small
  big_x      | "X"       | :capital
  acute      | "é"       | :small
  big_acute  | "É"       | :capital
  east       | "東"      | :caseless
  copyright  | "©"       | :other
  space      | " "       | :other
  tab        | "\t"      | :other
  newline    | "\n"      | :other
}

fn spell(symbols: [Symbol]) -> Text { symbols.map(symbol => symbol.text).join("") }

fn model_parts(symbols: [Symbol]) -> List<Text> {
  var parts = List<Text>(), previous = Class.other
  for symbol in symbols {
    is_joined = match (previous, symbol.class) {
      (:digit, :digit) => true
      (:small, :capital) => false
      (:small | :capital | :caseless, :small | :capital | :caseless) => true
      else => false
    }

    if is_joined { parts[parts.size - 1].add(symbol.text) } else { parts.push(symbol.text) }
    previous = symbol.class
  }

  parts
}

// The third rule, word for word, on lists of parts.
fn model_likeness(before: [Symbol], after: [Symbol]) -> Pattern? {
  var a = model_parts(before), b = model_parts(after)
  while not a.is_empty() and a.first() == b.first() { _ = (a.remove(0), b.remove(0)) }
  while not a.is_empty() and a.last() == b.last() { _ = (a.pop(), b.pop()) }
  sides = [a, b].map(parts => parts.join("").split('\n').map(line => line.trim_start()).join("\n"))
  if sides.all(side => side.is_empty()) { return :spacing }
  if sides.all(side => side != "" and side.replace("1", "").replace("2", "") == "") { return none }
  :like(copy sides[0].bytes, copy sides[1].bytes)
}

test "the parts that differ are those that a plain model finds" (
  start: List<Symbol>,
  removed: List<Symbol>,
  added: List<Symbol>,
  end: List<Symbol>,
) {
  for size in [1, 2, 20] {
    before = start + copy removed.first_items(size) + end
    after = start + copy added.first_items(size) + end
    expect likeness(spell(before), spell(after)) == model_likeness(before, after)
  }
}

test "any bytes keep their pattern after a shared start" (a: List<u8>, b: List<u8>) {
  expect likeness(concat(["f(", a]), concat(["f(", b])) == likeness(a, b)
}
