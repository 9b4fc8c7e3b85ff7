// Reads what was measured on each wafer, or says why its results can't be used. That comes after
// the wafers have been expanded, so that results have no say in which of them are compared.
import ./expansion { LeftOut, Reason, Wafer }
import ./notebook { Measurement, Notebook }
import ./overrides { BadOverride }
import ./ratio { Ratio }
import ./records { Record }
import ./suboptions { Suboption }
import ./units { Quantity }
import ./value_reader

// One wafer's results, by the position of their measurement. Each is in its dimension's base unit,
// and the unit that it was written in isn't kept.
pub type Amounts = Map<Size, Ratio>

pub data Results {
  measurements: List<Measurement>,
  by_wafer: Map<Text, Amounts>,
  left_out: List<LeftOut>,  // Each has the line of its wafer's first problem.
}

fn add_amount(edit amounts: Amounts, measurements: [Measurement], given: Suboption) {
  match given {
    :unknown(written) => fail BadOverride.unknown_key(written)
    :known(key, written) => {
      Measurement { name, unit } = measurements[key]
      if amounts.has(key) { fail BadOverride.repeated_key(name) }
      text = written else fail BadOverride.no_value(name)
      amounts[key] = value_reader.amount_for(unit, Quantity.parse(text)) catch reason {
        fail BadOverride.bad_value(name, text, reason, none)
      }
    }
  }
}

// Reads one wafer's lines as a single list.
fn read_lines(measurements: [Measurement], lines: [Record]) -> Amounts {
  claim if fails LeftOut(left) { lines.any(line => line.entry == left.entry) }

  var amounts = Amounts()
  for line in lines {
    for given in line.overrides {
      add_amount(edit amounts, measurements, given) catch problem {
        fail LeftOut { entry: line.entry, reason: :bad_override(problem) }
      }
    }

    if line.has_hidden_overrides {
      fail LeftOut { entry: line.entry, reason: :hidden_overrides }
    }
  }

  amounts
}

pub fn Results.new(notebook: Notebook, compared: [Wafer]) -> Results {
  claim every name, _ in result.by_wafer { compared.any(wafer => wafer.name == name) }

  // A wafer's results are either used or reported, and never both.
  claim every entry in notebook.results {
    result.by_wafer.has(entry.name) != result.left_out.any(left => left.entry.name == entry.name)
  }

  keys = notebook.measurements.map(measurement => copy measurement.name)
  records = notebook.results.map(entry => Record(entry, keys))
  prove records.map(record => record.entry) == notebook.results
  groups = records.group_by(record => copy record.entry.name)

  names = Set.of(compared.map(wafer => copy wafer.name))
  var by_wafer = Map<Text, Amounts>(), left_out = List<LeftOut>()
  for name, lines in groups {
    invariant every other: Text {
      is_reported = left_out.any(left => left.entry.name == other)
      if groups.has(other) and not _rest.has(other) {
        by_wafer.has(other) != is_reported
      } else {
        not by_wafer.has(other) and not is_reported
      }
    }

    if not names.has(name) {
      left_out.push(LeftOut { entry: lines[0].entry, reason: :not_compared })
      continue
    }

    by_wafer[name] = read_lines(notebook.measurements, lines) catch left {
      left_out.push(left)
      continue
    }
  }

  Results { measurements: notebook.measurements, by_wafer, left_out }
}

// One measurement's results, by the name of their wafer.
pub data Column { measurement: Measurement, amounts: Map<Text, Ratio> }

// Returns the measurements that have a usable result, in file order.
pub fn Results.columns(self) -> List<Column> {
  var columns = List<Column>()
  for key, measurement in @measurements {
    var amounts = Map<Text, Ratio>()
    for name, given in @by_wafer {
      if given.get(key) is some(amount) { amounts[name] = amount }
    }

    if not amounts.is_empty() { columns.push(Column { measurement, amounts }) }
  }

  columns
}
