// Gathers the groups that have one pattern into families.
import ./groups { Comparison, Group }
import ./patterns { Pattern, pattern_of }

pub data Family {
  pattern: Pattern,
  groups: List<Size>,  // their positions in the unfolded list, in order
  passages: Group,     // all of theirs, as if they were one group
}

// A row of a list is a family, by its number, or a group, by its position in the unfolded list.
pub type Row = family(Size) | group(Size)

pub type Families {
  pub readonly all: List<Family>,       // by number
  pub readonly family_of: List<Size?>,  // by the number of a group, that of its family
  pub readonly folded: List<Row>,       // the largest first
}

// Fewer than this may agree by chance.
const min_groups = 4

pub fn Families.new(comparison: Comparison) -> Families {
  patterns = List.filled_by(comparison.groups.size, at => pattern_of(comparison.summary(at).change))
  common = common_patterns(patterns)
  all = List.filled_by(common.size, number => Family {
    pattern: common.key_at(number),
    groups: common.value_at(number),
    passages: comparison.merged(number, common.value_at(number)),
  })

  family_of = family_numbers(comparison.groups, all)
  folded = folded_rows(comparison.groups, all, family_of)
  Families { all, family_of, folded }
}

// The positions of each pattern that has enough of them for a family.
fn common_patterns(patterns: [Pattern?]) -> Map<Pattern, List<Size>> {
  var found = Map<Pattern, List<Size>>()
  for at, pattern in patterns {
    if pattern is some(key) { found.get_or_insert(key, []).push(at) }
  }

  found.retain((_, positions) => positions.size >= min_groups)
  found
}

fn family_numbers(groups: [Group], all: [Family]) -> List<Size?> {
  var family_of: List<Size?> = List.filled(groups.size, none)
  for number, family in all {
    for at in family.groups { family_of[groups[at].number] = number }
  }

  family_of
}

// Each family takes the place of its first group, which settles ties.
fn folded_rows(groups: [Group], all: [Family], family_of: [Size?]) -> List<Row> {
  var rows = List<Row>()
  for at, group in groups {
    if family_of[group.number] is some(number) {
      if all[number].groups[0] == at { rows.push(:family(number)) }
    } else {
      rows.push(:group(at))
    }
  }

  rows.sort_by_int(row => -row.passages(groups, all).members.size)
  rows
}

pub fn Row.passages(self, groups: [Group], families: [Family]) -> read Group {
  match self {
    :family(number) => families[number].passages
    :group(at) => groups[at]
  }
}
