// Finds the values that are in no fair pair, though their setting has one at other values.
import ./comparisons { differ_only_in, has_pair }
import ./equipment { Value }
import ./expansion { Wafer }
import ./findings { Runs, rows_of }
import ./tangles { is_tangled }

// Some wafer with this value differs from another in just this setting.
spec fn is_paired(wafers: [Wafer], setting: Size, value: Value) -> Bool {
  any a in wafers {
    any b in wafers {
      differ_only_in(a.values, b.values, setting) and a.values[setting] == value
    }
  }
}

// One of the setting's lines under "Fair comparisons" has the value.
spec fn is_shown(runs: Runs, setting: Size, value: Value) -> Bool {
  any pair in runs.pairs {
    pair.setting == setting
      and (runs.rows.get(pair.first)?.get(setting) == value
        or runs.rows.get(pair.second)?.get(setting) == value)
  }
}

proof fn shown_values_are_paired(wafers: [Wafer], runs: Runs, setting: Size, value: Value) {
  require runs.group(wafers), runs.pair_fairly(wafers)
  claim is_shown(runs, setting, value) == is_paired(wafers, setting, value)

  prove every run in 0..runs.rows.size {
    any wafer in wafers {
      wafer.values == runs.rows[run] and runs.wafers[run].has(wafer)
    }
  }

  prove every pair in runs.pairs {
    differ_only_in(runs.rows[pair.first], runs.rows[pair.second], pair.setting)
      and differ_only_in(runs.rows[pair.second], runs.rows[pair.first], pair.setting)
  }
}

fn paired_values(runs: Runs, setting: Size) -> Set<Value> {
  claim every value: Value { result.has(value) == is_shown(runs, setting, value) }

  // A run may be in thousands of pairs, so it's marked first and its value is hashed just once.
  var is_in_pair = List.filled(runs.rows.size, false)
  for at, pair in runs.pairs {
    invariant every run in 0..runs.rows.size {
      is_in_pair[run] == runs.pairs[..at].any(
        done => done.setting == setting and (done.first == run or done.second == run)
      )
    }

    if pair.setting != setting { continue }
    is_in_pair[pair.first] = true
    is_in_pair[pair.second] = true
  }

  var values = Set<Value>()
  for run, row in runs.rows {
    if is_in_pair[run] { values.add(row[setting]) }
  }

  values
}

// Returns the setting's unpaired values with the names of their wafers, in the wafers' order.
pub fn find(wafers: [Wafer], runs: Runs, setting: Size) -> Map<Value, List<Text>> {
  require wafers.all(wafer => setting < wafer.values.size)
  proved require runs.group(wafers), runs.pair_fairly(wafers)

  claim every value: Value {
    result.has(value)
      == (has_pair(rows_of(wafers), setting)
        and wafers.any(wafer => wafer.values[setting] == value)
        and not is_paired(wafers, setting, value))
  }

  claim every value, names in result {
    names == wafers.filter(wafer => wafer.values[setting] == value).map(wafer => wafer.name)
  }

  // If the setting varies, the report passes over none of its values.
  claim every wafer in wafers {
    value = wafer.values[setting]
    if wafers.any(other => other.values[setting] != value) {
      is_shown(runs, setting, value) or result.has(value) or is_tangled(rows_of(wafers), setting)
    }
  }

  paired = paired_values(runs, setting)
  prove every value: Value { paired.has(value) == is_paired(wafers, setting, value) } by {
    shown_values_are_paired(wafers, runs, setting, value)
  }

  prove has_pair(rows_of(wafers), setting)
    == any wafer in wafers { is_paired(wafers, setting, wafer.values[setting]) }
  prove paired.is_empty() != has_pair(rows_of(wafers), setting)

  var unpaired = Map<Value, List<Text>>()
  if paired.is_empty() { return unpaired }
  for at, wafer in wafers {
    invariant every value: Value {
      unpaired.has(value)
        == (not paired.has(value) and wafers[..at].any(done => done.values[setting] == value))
    }

    invariant every value, names in unpaired {
      names == wafers[..at].filter(done => done.values[setting] == value).map(done => done.name)
    }

    value = wafer.values[setting]
    if not paired.has(value) { unpaired.get_or_insert(value, []).push(wafer.name) }
  }

  unpaired
}
