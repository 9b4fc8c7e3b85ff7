// Reads what was measured on each wafer, or says why its results can't be used. That comes after
// the wafers have been expanded, so that results have no say in which of them are compared.
import ./expansion { Wafer }
import ./key_lists { BadKey }
import ./notebook { Measurement, Notebook, ResultLine }
import ./ratio { Ratio }
import ./suboptions
import ./units { Quantity }
import ./value_reader { BadValue, amount_for }

pub type BadResult =
  | bad_key(BadKey)
  | bad_value(measurement: Size, written: Text, BadValue)
  | hidden_results
  | not_compared

pub fn BadResult.message(self, measurements: [Measurement]) -> Text {
  match self {
    :bad_key(problem) => problem.message(key => copy measurements[key].name)
    :bad_value(at, written, problem) => problem.message(measurements[at].name, written)
    :hidden_results => key_lists.comment_message
    :not_compared => "there's no compared wafer of that name"
  }
}

// The first problem in a wafer's results, which leaves them all out, and the line that has it.
pub data ResultsLeftOut { source: ResultLine, reason: BadResult }

// One wafer's results, by the position of their measurement. Each is in its dimension's base unit,
// and the unit that it was written in isn't kept.
pub type Amounts = Map<Size, Ratio>

pub data Results {
  measurements: List<Measurement>,
  by_wafer: Map<Text, Amounts>,
  left_out: List<ResultsLeftOut>,
}

// `keys` has the measurements' names.
fn add_line(edit amounts: Amounts, measurements: [Measurement], keys: [Text], source: ResultLine) {
  for item in suboptions.split(source.results, keys) {
    (key, text) = key_lists.key_and_text(item, named => amounts.has(named)) catch problem {
      fail BadResult.bad_key(problem)
    }

    amounts[key] = amount_for(measurements[key].unit, Quantity.parse(text)) catch problem {
      fail BadResult.bad_value(key, text, problem)
    }
  }

  if key_lists.goes_on_in(source.comment, keys) { fail BadResult.hidden_results }
}

// Reads one wafer's lines as a single list.
fn read_lines(measurements: [Measurement], keys: [Text], lines: [ResultLine]) -> Amounts {
  claim if fails ResultsLeftOut(left) { lines.has(left.source) }

  var amounts = Amounts()
  for source in lines {
    add_line(edit amounts, measurements, keys, source) catch reason {
      fail ResultsLeftOut { source, reason }
    }
  }

  amounts
}

pub fn Results.new(notebook: Notebook, compared: [Wafer]) -> Results {
  claim every name, _ in result.by_wafer { compared.any(wafer => wafer.name == name) }

  // A wafer's results are either used or reported, and never both.
  claim every source in notebook.result_lines {
    result.by_wafer.has(source.wafer)
      != result.left_out.any(left => left.source.wafer == source.wafer)
  }

  keys = notebook.measurements.map(measurement => copy measurement.name)
  groups = notebook.result_lines.group_by(source => copy source.wafer)

  names = Set.of(compared.map(wafer => copy wafer.name))
  var by_wafer = Map<Text, Amounts>(), left_out = List<ResultsLeftOut>()
  for name, lines in groups {
    invariant every other: Text {
      is_reported = left_out.any(left => left.source.wafer == other)
      if groups.has(other) and not _rest.has(other) {
        by_wafer.has(other) != is_reported
      } else {
        not by_wafer.has(other) and not is_reported
      }
    }

    if not names.has(name) {
      left_out.push(ResultsLeftOut { source: lines[0], reason: :not_compared })
      continue
    }

    by_wafer[name] = read_lines(notebook.measurements, keys, lines) catch left {
      left_out.push(left)
      continue
    }
  }

  Results { measurements: notebook.measurements, by_wafer, left_out }
}

// One measurement's results, by the name of their wafer.
pub data Column { measurement: Measurement, amounts: Map<Text, Ratio> }

// Returns the measurements that have a usable result, in file order.
pub fn Results.columns(self) -> List<Column> {
  var columns = List<Column>()
  for key, measurement in @measurements {
    var amounts = Map<Text, Ratio>()
    for name, given in @by_wafer {
      if given.get(key) is some(amount) { amounts[name] = amount }
    }

    if not amounts.is_empty() { columns.push(Column { measurement, amounts }) }
  }

  columns
}
