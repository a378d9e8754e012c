// What the real main puts in one passage, one group and one family, and what it then writes.
import server/scenarios { read_file, read_file_bytes, write_file }
import ./changed_files { Versions }
import ./machine { finish, press, screen, start_review, with_folders }
import ./samples { chunk_files, price_files, snapshots, versions }

// The files 0.snap to 11.snap. N stands for each one's number.
fn dozen(before: Str, after: Str) -> List<Versions> {
  List.filled_by(
    12,
    n => versions("{n}.snap", before.replace("N", "{n}"), after.replace("N", "{n}")),
  )
}

fn all_hold(text: Str) -> Bool {
  every n in 0..12 { read_file("e/{n}.snap") == text.replace("N", "{n}") }
}

// Accepts the first of two groups, and expects the change in odd.snap to be the second.
fn check_stray(usual: (Str, Str), stray: (Str, Str), rows: [Str]) {
  with_folders(dozen(usual.0, usual.1) + [versions("odd.snap", stray.0, stray.1)], () => {
    process = start_review()
    for text in ["Group 1 of 2", " odd "] + rows { expect screen(process).contains(text) }

    expect finish(process, "awq") == 1 and all_hold(usual.1) and read_file("e/odd.snap") == stray.0
    expect process.stdout().lines().size == 1 and process.stdout().starts_with("e/odd.snap:1: ")
  })
}

const one_field = "\{\n  \"id\": 1\n}\n"
const three_fields = "\{\n  \"id\": 1,\n  \"token\": \"tN\",\n  \"theme\": \"dark\"\n}\n"

test "one of two new last fields gets a line of its own, and its comma" with scenarios {
  with_folders(dozen(one_field, three_fields), () => {
    process = start_review()
    expect process.terminal_output().contains("12×")
    if each(true, false) {
      expect finish(process, "awq") == 1 and process.stdout().lines().size == 12
      expect all_hold("\{\n  \"id\": 1,\n  \"theme\": \"dark\"\n}\n")
    } else {
      expect finish(process, "jawq") == 1
      expect read_file("e/0.snap") == "\{\n  \"id\": 1,\n  \"token\": \"t0\"\n}\n"
    }
  })
}

test "one of two last fields is removed with its line and its comma" with scenarios {
  before = "\{\n  \"owner\": \"heidi\",\n  \"theme\": \"dark\",\n  \"token\": \"tN\"\n}\n"
  with_folders(dozen(before, "\{\n  \"owner\": \"heidi\"\n}\n"), () => {
    process = start_review()
    expect finish(process, "awq") == 1 and process.stdout().lines().size == 12
    expect all_hold("\{\n  \"owner\": \"heidi\",\n  \"token\": \"tN\"\n}\n")
  })
}

test "a line isn't glued to the end of a file that has no final line break" with scenarios {
  odd = versions("odd.snap", "owner: dave", "owner: dave\ntheme: dark\nerror: boom")
  with_folders(dozen("owner: dave", "theme: dark\nowner: dave") + [odd], () => {
    expect finish(start_review(), "awq") == 1
    expect all_hold("theme: dark\nowner: dave") and read_file("e/odd.snap") == "owner: dave"
  })
}

test "two words that change in the same mark are two groups" with scenarios {
  (usual, stray) = each(
    (("लिखीए\n", "लिखिए\n"), ("चीता\n", "चिता\n")),
    (("ไม้\n", "ไม่\n"), ("ข้าว\n", "ข่าว\n")),
    (("cafe\u{301}\n", "cafe\u{300}\n"), ("pre\u{301}\n", "pre\u{300}\n")),
  )
  check_stray(usual, stray, [])
}

test "a word that changes on both sides of a mark is one group" with scenarios {
  with_folders(dozen("मिटाना\n", "दिखाना\n"), () => {
    process = start_review()
    expect process.terminal_output().contains("Group 1 of 1")
    expect finish(process, "awq") == 0 and all_hold("दिखाना\n")
  })
}

test "a decimal number isn't cut to make a stray change like the rest" with scenarios {
  check_stray(("[1.7]\n", "[1.6, 1.7]\n"), ("[2.6]\n", "[2.6, 1.6]\n"), [
    "12× add “1.6, ”", " 1× add “, 1.6”",
  ])
}

test "a comma ends a number" with scenarios {
  with_folders(snapshots([("page 1", "page 2"), ("total 1,200", "total 2,200")]), () => {
    shown = screen(start_review())
    expect shown.contains("Group 1 of 1") and shown.contains(" 2× “1” → “2” ")
  })
}

test "a group is odd at a tenth of the largest, and not above" with scenarios {
  texts: List<(Text, Text)> = List.filled(20, ("color", "colour"))
    + List.filled(3, ("red", "blue"))
    + List.filled(2, ("on", "off"))
  with_folders(snapshots(texts), () => {
    shown = screen(start_review())
    expect shown.contains("Group 1 of 3") and shown.count("odd") == 1
    expect shown.contains(" 2× “on” → “off” odd ")
  })
}

test "a minus sign isn't part of a number, so -50 to -53 is in the family +3" with scenarios {
  files = snapshots([("n 10", "n 13"), ("n 20", "n 23"), ("n 30", "n 33"), ("n -50", "n -53")])
  with_folders(files, () => {
    process = start_review()
    press(process, "f")
    shown = screen(process)
    expect shown.contains("Row 1 of 1") and shown.contains(" 4× numbers +3 4 groups ")
  })
}

test "accepting two families leaves the one real regression" with scenarios {
  with_folders(chunk_files(), () => {
    process = start_review()
    expect finish(process, "faawq") == 1
    expect process.stdout() == "e/4.snap:1: undecided: “5” → “6”\n"
  })
}

test "a wrong price isn't accepted with those that only gained decimals" with scenarios {
  with_folders(price_files(), () => {
    process = start_review()
    expect finish(process, "farwq") == 1
    for i in 1..=4 { expect read_file("e/{i}.snap") == read_file("a/{i}.snap") }
    expect process.stdout() == "e/5.snap:1: rejected: “244” → “245.00”\n"
  })
}

test "one undo and a write restore all of a family's files" with scenarios {
  with_folders(price_files(), () => {
    process = start_review()
    expect finish(process, "fawfuwq") == 1
    for file in price_files() { expect read_file_bytes("e/{file.name}") == file.expected }

    expect process.stdout().lines().size == 5 and process.stdout().count(": undecided: ") == 5
  })
}

test "an altered file is left alone, and the rest of its family is written" with scenarios {
  with_folders(price_files(), () => {
    process = start_review()
    write_file("e/2.snap", "mine")
    expect finish(process, "fawqd") == 1 and read_file("e/2.snap") == "mine"
    for i in [1, 3, 4] { expect read_file("e/{i}.snap") == read_file("a/{i}.snap") }
    expect process.stdout().lines() == [
      "e/2.snap:1: accepted but not written (altered since it was shown): “70” → “70.00”",
      "e/5.snap:1: undecided: “244” → “245.00”",
    ]
  })
}
