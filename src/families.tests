import ./changed_files { Versions, compare_all }
import ./samples { SampleFile, chunk_files, snapshots, user_files, versions_of }
import ./wording

// Each folded row's words, and how many passages and files it has.
fn folded(take files: List<Versions>) -> List<Text> {
  comparison = Comparison.new(compare_all(files))
  families = Families.new(comparison)
  families.folded.map(row => {
    words = match row {
      :family(number) => wording.describe_pattern(families.all[number].pattern, 40)
      :group_at(at) => wording.describe(comparison.summary(at).change, 40)
    }

    passages = row.passages(comparison.groups, families.all)
    "{words}: {passages.members.size} in {passages.file_count}"
  })
}

test "rows that tie go in the order of their first groups" {
  expect folded(chunk_files())
    == ["numbers +3: 4 in 4", "hashes of 8 characters: 4 in 4", "“5” → “6”: 1 in 1"]

  // The group is found last, but it's listed before any of the family's.
  expect folded(snapshots([
    ("a 1 b 2 c 3 d 4", "a 11 b 12 c 13 d 14"),
    ("x\n".repeat(4), "y\n".repeat(4)),
  ])) == ["“x” → “y”: 4 in 1", "numbers +10: 4 in 1"]
}

test "a name is a family wherever it's a whole part" {
  expect folded(user_files()) == ["like “User” → “Account”: 4 in 4", "“Users” → “Accounts”: 1 in 1"]
}

test "a line that's added at several depths is a family" {
  lines = ["hidden", "  hidden", "    hidden", "\thidden", "  hidden "]
  expect folded(snapshots(lines.map(line => (copy "<p>\n</p>", "<p>\n{line}\n</p>"))))
    == ["like add “hidden↵”: 4 in 4", "add “  hidden ↵”: 1 in 1"]
}

test "new ids with hyphens are a family" {
  ids = [1, 2, 3, 4].map(
    i => (
      "id {i}23e4567-e89{i}-12d{i}-a45{i}-42661417400{i} ends",
      "id {i}50e8400-e29{i}-41d{i}-a71{i}-44665544000{i} ends",
    )
  )
  expect folded(snapshots(ids)) == ["hashes of 36 characters: 4 in 4"]
}

test "the part of an id that changes alike in every file is still a group of its own" {
  ids = [1, 2, 3, 4].map(
    i => (
      "id {i}23e4567-e89b-12d3-a456-426614174000 ends",
      "id {i}50e8400-e29b-41d4-a716-446655440000 ends",
    )
  )
  expect folded(snapshots(ids)) == [
    "“e89b-12d3-a456-426614174000” → “e29b-41d4-a716-446655440000”: 4 in 4",
    "hashes of 8 characters: 4 in 4",
  ]
}

test "a family's examples go by the surroundings of all its passages" {
  lines = [("rare", 1), ("some", 1), ("some", 1), ("most", 2), ("most", 3), ("most", 4)]
  files = snapshots(lines.map(((word, number)) => ("{word} {number}", "{word} 1{number}")))
  families = Families.new(Comparison.new(compare_all(files)))
  expect families.all[0].passages.examples == [3, 1, 0]
}

test "families are the patterns of four groups, and the folded list has each passage once" (
  moves: List<List<(u8, u8)>>,
  others: List<SampleFile>,
) {
  texts = moves.first_items(6).map(
    lines => (
      lines.map(((start, _)) => "line {start % 6}0 ends\n").join(""),
      lines.map(((start, step)) => "line {start % 6}{step % 4} ends\n").join(""),
    )
  )
  comparison = Comparison.new(compare_all(snapshots(texts) + versions_of(others.first_items(6))))
  families = Families.new(comparison)
  positions = List.filled_by(comparison.groups.size, at => Size(at))
  patterns = comparison.groups.map(group => pattern_of(comparison.change(group.members[0])))
  for at, group in comparison.groups {
    alike = positions.filter(other => patterns[at] is not none and patterns[other] == patterns[at])
    if families.family_of[group.number] is some(number) {
      family = families.all[number]
      expect alike.size >= 4 and family.groups == alike and family.pattern == patterns[at]
      expect group.members.all(id => family.passages.members.has(id))
    } else {
      expect alike.size < 4
    }
  }

  rows = families.folded.map(row => copy row.passages(comparison.groups, families.all))
  expect rows.flat_map(row => copy row.members).sorted()
    == List.filled_by(comparison.places.size, id => Size(id))
  expect rows.map(row => -row.members.size).is_sorted()
  for row in rows {
    expect row.file_count == Set.of(row.members.map(id => comparison.places[id].file)).size
  }
}
