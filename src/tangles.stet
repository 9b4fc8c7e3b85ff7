// Finds the settings that vary but have no fair pair, and what each of them changed with.
import ./comparisons { Pair, differ_only_in, has_pair }
import ./equipment { Value }
import ./expansion { Row }

part proofs/tangles

// Whenever two rows differ in `setting`, they differ in `other` too.
spec fn only_changed_with(rows: [Row], setting: Int, other: Int) -> Bool {
  every a in rows {
    every b in rows {
      if a.get(setting) != b.get(setting) { a.get(other) != b.get(other) }
    }
  }
}

pub spec fn varies(rows: [Row], setting: Int) -> Bool {
  any a in rows {
    any b in rows { a.get(setting) != b.get(setting) }
  }
}

pub spec fn is_tangled(rows: [Row], setting: Int) -> Bool {
  varies(rows, setting) and not has_pair(rows, setting)
}

fn never_changes_without(rows: [Row], setting: Size, other: Size) -> Bool {
  require rows.all(row => setting < row.size and other < row.size)
  claim result == only_changed_with(rows, setting, other)

  // That's so if the other's value decides the setting's, which takes just one pass to see.
  var first_row_with = Map<Value, Size>()
  for at, row in rows {
    invariant every value, index in first_row_with { index < at and rows[index][other] == value }
    invariant every done in rows[..at] {
      first_row_with.get(done[other]) is some(index) and rows[index][setting] == done[setting]
    }

    first = first_row_with.get_or_insert(row[other], at)
    if rows[first][setting] != row[setting] { return false }
  }

  true
}

pub data Tangle {
  setting: Size,
  together: List<Size>,    // These always changed together, and include the setting itself.
  along_with: List<Size>,  // These changed whenever it did, and at other times too.
}

fn tangle_of(rows: [Row], width: Size, setting: Size) -> Tangle {
  require setting < width, rows.all(row => row.size == width)
  claim result.setting == setting
  claim is_accurate(result, rows, width)

  var together = List<Size>(), along_with = List<Size>()
  for other in 0..width {
    invariant are_in_order(together, other) and are_in_order(along_with, other)

    if not never_changes_without(rows, setting, other) { continue }
    if never_changes_without(rows, other, setting) {
      together.push(other)
    } else {
      along_with.push(other)
    }
  }

  Tangle { setting, together, along_with }
}

spec fn are_in_order(settings: [Size], width: Int) -> Bool {
  every at, setting in settings {
    setting < width and every later in settings[at + 1..] { setting < later }
  }
}

pub spec fn is_accurate(tangle: Tangle, rows: [Row], width: Size) -> Bool {
  tangle.setting < width
    and are_in_order(tangle.together, width)
    and are_in_order(tangle.along_with, width)
    and every other in 0..width {
      follows = only_changed_with(rows, tangle.setting, other)
      leads = only_changed_with(rows, other, tangle.setting)
      tangle.together.has(other) == (follows and leads)
        and tangle.along_with.has(other) == (follows and not leads)
    }
}

// Returns the settings that vary among the rows, but have none of these pairs.
pub fn settings_with_no_pair(rows: [Row], width: Size, pairs: [Pair]) -> List<Size> {
  require rows.all(row => row.size == width)
  claim result.all_distinct(setting => setting)
  claim every setting: Size {
    result.has(setting)
      == (varies(rows, setting) and not pairs.any(pair => pair.setting == setting))
  }

  List
    .filled_by(width, at => Size(at))
    .filter(
      at => rows.any(row => row[at] != rows[0][at]) and not pairs.any(pair => pair.setting == at)
    )
}

// `pairs` are the rows' fair pairs.
pub fn find(rows: [Row], width: Size, pairs: [Pair]) -> List<Tangle> {
  require rows.all(row => row.size == width)
  claim every tangle in result { is_accurate(tangle, rows, width) }
  claim result.all_distinct(tangle => tangle.setting)

  // A setting is tangled just if it varies and has no fair pair.
  claim every setting in 0..width {
    result.any(tangle => tangle.setting == setting)
      == (rows.any(row => row[setting] != rows[0][setting])
        and pairs.all(pair => pair.setting != setting))
  }

  settings_with_no_pair(rows, width, pairs).map(setting => tangle_of(rows, width, setting))
}

// Every tangled setting is in just one of the groups, and no other setting is in any.
pub spec fn are_groups(groups: [Tangle], rows: [Row], width: Size) -> Bool {
  (every group in groups { is_accurate(group, rows, width) })
    and (every setting in 0..width {
      is_tangled(rows, setting) == groups.any(group => group.together.has(setting))
    })
    and every first in 0..groups.size {
      every second in first + 1..groups.size {
        every setting in groups[first].together { not groups[second].together.has(setting) }
      }
    }
}

// Of the settings that always changed together, the first stands for them all.
pub fn one_for_each_group(tangles: [Tangle]) -> List<Tangle> {
  tangles.filter(tangle => tangle.together.first() == tangle.setting)
}
