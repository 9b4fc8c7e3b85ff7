// Why one tangle can stand for each group of settings that always changed together.
part of tangles

pub proof fn repeats_change_nothing(rows: [Row], repeated: [Row], width: Size) {
  require every row in rows { repeated.has(row) }, every row in repeated { rows.has(row) }
  claim every setting: Int { is_tangled(rows, setting) == is_tangled(repeated, setting) }
  claim every tangle: Tangle {
    if is_accurate(tangle, rows, width) { is_accurate(tangle, repeated, width) }
  }

  prove every setting: Int {
    every other: Int {
      only_changed_with(rows, setting, other) == only_changed_with(repeated, setting, other)
    }
  }
}

spec fn changed_together(rows: [Row], a: Int, b: Int) -> Bool {
  only_changed_with(rows, a, b) and only_changed_with(rows, b, a)
}

// A fair pair for the other would differ in the setting as well.
proof fn partner_is_tangled(rows: [Row], setting: Int, other: Int) {
  require is_tangled(rows, setting), changed_together(rows, setting, other)
  claim is_tangled(rows, other)
}

proof fn same_members(a: Tangle, b: Tangle, shared: Size, rows: [Row], width: Size) {
  require is_accurate(a, rows, width), is_accurate(b, rows, width)
  require a.together.has(shared), b.together.has(shared)
  claim a.together.first() == b.together.first()

  prove changed_together(rows, a.setting, shared) and changed_together(rows, b.setting, shared)
  prove changed_together(rows, a.setting, b.setting)
  prove changed_together(rows, b.setting, a.together[0])
    and changed_together(rows, a.setting, b.together[0])
}

proof fn first_member_stands_for(tangle: Tangle, tangles: [Tangle], rows: [Row], width: Size) {
  require is_accurate(tangle, rows, width), is_tangled(rows, tangle.setting)
  require every found in tangles { is_accurate(found, rows, width) }
  require every setting in 0..width {
    tangles.any(found => found.setting == setting) == is_tangled(rows, setting)
  }

  claim any found in tangles {
    found.together.first() == found.setting and found.together.has(tangle.setting)
  }

  first = tangle.together[0]

  // The group has at least the setting itself, so it has a first member.
  prove first < width and changed_together(rows, tangle.setting, first)

  // The group's first member is tangled too, so it has a tangle of its own.
  partner_is_tangled(rows, tangle.setting, first)
  if tangles.first_where(found => found.setting == first) is some(found) {
    same_members(tangle, found, tangle.setting, rows, width)
  }
}

pub proof fn first_members_cover(tangles: [Tangle], groups: [Tangle], rows: [Row], width: Size) {
  require tangles.all_distinct(tangle => tangle.setting),
    every tangle in tangles { is_accurate(tangle, rows, width) }
  require every setting in 0..width {
    tangles.any(tangle => tangle.setting == setting) == is_tangled(rows, setting)
  }

  require groups == tangles.filter(tangle => tangle.together.first() == tangle.setting)
  claim are_groups(groups, rows, width)

  prove every tangle in tangles { groups.any(group => group.together.has(tangle.setting)) } by {
    first_member_stands_for(tangle, tangles, rows, width)
  }

  prove every group in groups {
    every member in group.together { is_tangled(rows, member) }
  } by {
    // A member changed together with the group's own setting, which is tangled.
    prove member < width and changed_together(rows, group.setting, member)
    partner_is_tangled(rows, group.setting, member)  // So the member is tangled too.
  }

  prove every first in 0..groups.size {
    every second in first + 1..groups.size {
      every setting in groups[first].together { not groups[second].together.has(setting) }
    }
  } by {
    if groups[second].together.has(setting) {
      same_members(groups[first], groups[second], setting, rows, width)
    }
  }
}
