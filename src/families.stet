// Gathers the groups that have one pattern into families.
import ./groups { Comparison, Group, PassageId }
import ./patterns { Pattern, pattern_of }

pub data Family {
  pattern: Pattern,
  groups: List<Size>,  // their positions in the unfolded list, in order
  passages: Group,     // all of theirs, as if they were one group
}

// A row of a list is a family, by its number, or a group, by its position in the unfolded list.
pub type Row = family(Size) | group_at(Size)

pub type Families {
  pub readonly all: List<Family>,       // by number
  pub readonly family_of: List<Size?>,  // by the number of a group, that of its family
  pub readonly folded: List<Row>,       // the largest first
}
  claim every family in @family_of {
    if family is some(number) { number < @all.size }
  }

// Fewer than this may agree by chance.
const min_groups = 4

pub fn Families.new(comparison: Comparison) -> Families {
  // The families are the patterns that four or more groups have, each with just those groups.
  claim are_families(patterns_by_position(comparison), result.all)
  claim result.family_of.size == comparison.groups.size
  claim is_index(comparison.groups, result.all, result.family_of)

  // A family has the passages of its groups, and the folded list has each passage once.
  claim every family in result.all { comparison.is_merger(family.passages, family.groups) }
  claim every id in 0..comparison.places.size {
    is_on_one_row(comparison, result.all, result.family_of, result.folded, id)
  }

  all = gather(comparison, patterns_by_position(comparison))
  family_of = family_numbers(comparison.groups, all)
  folded = folded_rows(comparison.groups, all, family_of)
  prove every id in 0..comparison.places.size {
    is_on_one_row(comparison, all, family_of, folded, id)
  } by {
    on_one_row(comparison, all, family_of, folded, id)
  }

  Families { all, family_of, folded }
}

// Whether folding neither hides this passage nor shows it twice, and a family shows it just if a
// decision on that family can reach it.
spec fn is_on_one_row(
  comparison: Comparison,
  all: [Family],
  family_of: [Size?],
  rows: [Row],
  id: PassageId,
) -> Bool {
  (any row in rows { row.passages(comparison.groups, all).members.has(id) })
    and (every j in 0..rows.size {
      every i in 0..j {
        not (rows[i].passages(comparison.groups, all).members.has(id)
          and rows[j].passages(comparison.groups, all).members.has(id))
      }
    })
    and every number, family in all {
      family.passages.members.has(id) == (family_of[comparison.group_of[id]] == number)
    }
}

// A passage is in one group, whose row is its family's, or else its own.
proof fn on_one_row(
  comparison: Comparison,
  all: [Family],
  family_of: [Size?],
  rows: [Row],
  id: PassageId,
) {
  require id < comparison.places.size
  require every family in all {
    family.groups.size > 0 and comparison.is_merger(family.passages, family.groups)
  }

  require is_index(comparison.groups, all, family_of)
  require are_rows_before(comparison.groups.size, comparison.groups, all, family_of, rows)
  claim is_on_one_row(comparison, all, family_of, rows, id)

  group = comparison.group_of[id]
  at = comparison.groups.find_where(listed => listed.number == group) else return
  prove every other, listed in comparison.groups { listed.members.has(id) == (other == at) }
  prove every family in all { family.passages.members.has(id) == family.groups.has(at) }

  own: Row = if family_of[group] is some(number) { :family(number) } else { :group_at(at) }
  prove rows.has(own)
}

fn patterns_by_position(comparison: Comparison) -> List<Pattern?> {
  claim result.size == comparison.groups.size
  claim every at, pattern in result { pattern == pattern_of(comparison.summary(at).change) }

  List.filled_by(comparison.groups.size, at => pattern_of(comparison.summary(at).change))
}

spec fn are_families(patterns: [Pattern?], all: [Family]) -> Bool {
  (every family in all {
    family.groups.size >= 4 and are_positions(patterns, family.pattern, family.groups)
  })
    and (every pattern in patterns {
      pattern is none
        or patterns.count_of(pattern) < 4
        or any family in all { family.pattern == pattern }
    })
    and every j in 0..all.size {
      every i in 0..j { all[i].pattern != all[j].pattern }
    }
}

// Whether these are the positions that have this pattern, once each.
spec fn are_positions(patterns: [Pattern?], pattern: Pattern, positions: [Size]) -> Bool {
  positions.size == patterns.count_of(pattern)
    and (every at in positions { at < patterns.size and patterns[at] == pattern })
    and every at, other in patterns { other != pattern or positions.has(at) }
}

fn gather(comparison: Comparison, patterns: [Pattern?]) -> List<Family> {
  proved require patterns.size == comparison.groups.size
  claim are_families(patterns, result)
  claim every family in result { comparison.is_merger(family.passages, family.groups) }

  var common = positions_by_pattern(patterns)
  common.retain((_, positions) => positions.size >= min_groups)
  List.filled_by(common.size, number => Family {
    pattern: common.key_at(number),
    groups: common.value_at(number),
    passages: comparison.merged(number, common.value_at(number)),
  })
}

fn positions_by_pattern(patterns: [Pattern?]) -> Map<Pattern, List<Size>> {
  claim every pattern, positions in result { are_positions(patterns, pattern, positions) }
  claim every pattern in patterns {
    if pattern is some(key) { result.has(key) }
  }

  var found = Map<Pattern, List<Size>>()
  for at, pattern in patterns {
    invariant every key, positions in found { are_positions(patterns[..at], key, positions) }
    invariant every earlier in patterns[..at] {
      if earlier is some(key) { found.has(key) }
    }

    if pattern is some(key) { found.get_or_insert(key, []).push(at) }
  }

  found
}

// Whether `family_of` gives each group the family that lists it, if there is one.
spec fn is_index(groups: [Group], all: [Family], family_of: [Size?]) -> Bool {
  every at, group in groups {
    group.number < family_of.size
      and (if family_of[group.number] is some(number) {
        number < all.size and all[number].groups.has(at)
      })
      and every number, family in all {
        if family.groups.has(at) { family_of[group.number] == number }
      }
  }
}

fn family_numbers(groups: [Group], all: [Family]) -> List<Size?> {
  proved require every j, group in groups {
    group.number < groups.size and every i in 0..j { groups[i].number != group.number }
  }

  proved require every j, family in all {
    every i in 0..j {
      every at in family.groups { not all[i].groups.has(at) }
    }
  }

  claim result.size == groups.size and is_index(groups, all, result)
  claim every family in result {
    if family is some(number) { number < all.size }
  }

  var family_of: List<Size?> = List.filled(groups.size, none)
  for number, family in all {
    spec before = family_of
    for done, at in family.groups {
      invariant every other, group in groups {
        if family.groups[..done].has(other) {
          family_of[group.number] == number
        } else {
          family_of[group.number] == before[group.number]
        }
      }

      family_of[groups[at].number] = number
    }
  }

  family_of
}

// Each family takes the place of its first group, which settles ties.
fn folded_rows(groups: [Group], all: [Family], family_of: [Size?]) -> List<Row> {
  proved require is_index(groups, all, family_of)
  proved require every family in all { family.groups.size > 0 and family.groups[0] < groups.size }
  claim are_rows_before(groups.size, groups, all, family_of, result)

  var rows = List<Row>()
  for at, group in groups {
    invariant are_rows_before(at, groups, all, family_of, rows)

    if family_of[group.number] is some(number) {
      if all[number].groups[0] == at { rows.push(:family(number)) }
    } else {
      rows.push(:group_at(at))
    }
  }

  rows.sort_by_int(row => -row.passages(groups, all).members.size)
  rows
}

// Up to a position in the unfolded list, each family and each group outside one has just one row.
spec fn are_rows_before(
  end: Int,
  groups: [Group],
  all: [Family],
  family_of: [Size?],
  rows: [Row],
) -> Bool {
  (every row in rows {
    match row {
      :family(number) => number < all.size and all[number].groups[0] < end
      :group_at(at) => at < end and family_of[groups[at].number] is none
    }
  })
    and (every number, family in all { family.groups[0] >= end or rows.has(:family(number)) })
    and (every at in 0..end {
      family_of[groups[at].number] is not none or rows.has(:group_at(at))
    })
    and every j in 0..rows.size {
      every i in 0..j { rows[i] != rows[j] }
    }
}

pub fn Row.passages(self, groups: [Group], families: [Family]) -> read Group {
  match self {
    :family(number) => families[number].passages
    :group_at(at) => groups[at]
  }
}
