// What several test files share: ways to make small experiments and quantities, and to get a
// report and read it.
import ./equipment { Range, Setting, Value }
import ./expansion { Row }
import ./notebook { Notebook }
import ./printing { Printer }
import ./ratio { Ratio }
import ./report
import ./results { Results }
import ./units { Quantity, Unit }

// With so few levels, generated rows often share values.
pub type Level = Int where 0 <= it <= 3
pub type Levels = List<[Level; 4]> where it.size <= 8

// Each word is a row, with a digit for each setting.
pub fn digit_rows(text: Str) -> List<Row> {
  text.words().map(word => word.bytes.map(digit => Value.amount(Ratio(Int(digit) - '0'))))
}

pub fn level_rows(levels: Levels) -> List<Row> {
  levels.map(row => row.map(level => Value.amount(Ratio(level))))
}

// Makes a file whose settings a, b, c and d go from 1 to 5, with a wafer for each word of digits.
pub fn lot_of(rows: Str) -> Text {
  var lot = "recipe base\n"
  for name in ["a", "b", "c", "d"] { lot.add("setting {name}: 1 .. 5\n") }
  for at, row in rows.words().list() {
    lot.add("wafer W{at + 1} = base: a={row[..1]}, b={row[1..2]}, c={row[2..3]}, d={row[3..]}\n")
  }

  lot
}

pub fn quantity(text: Str) -> Quantity { Quantity.parse(text) else panic("that's a quantity") }

// A whole number of minutes, written in one of several units.
pub data Minutes { count: i8, unit: TimeUnit }
pub type TimeUnit = minutes | seconds | milliseconds

pub fn Minutes.text(self) -> Text {
  match @unit {
    :minutes => "{@count} min"
    :seconds => "{Int(@count) * 60}s"
    :milliseconds => "{Int(@count) * 6}e4 ms"
  }
}

// Text that reads as a number, though it could just as well be a revision, a slot or a plane.
pub fn number_labels() -> List<Text> {
  endings = ["", "0", ".0", ".1", ".10", "E0", "E1"]
  ["0", "1", "01", "+1", "2"].flat_map(start => endings.map(ending => "{start}{ending}"))
}

// How the value prints if no wafer calls for more digits.
pub fn text_of(setting: Setting, value: Value) -> Text { Printer(setting, []).value_text(value) }

// How a suggested wafer's line gives the amount, for a setting whose range is in this unit.
pub fn exactly_in(unit: Unit, amount: Ratio) -> Text {
  setting = Setting { name: "x", unit, limits: :range(Range { low: amount, high: amount }) }
  printing.exact_text(setting, :amount(amount))
}

fn raised(exponent: Str) -> Text {
  var text = ""
  for byte in exponent.bytes {
    at = "0123456789+-".find(byte) else panic("that's an exponent")
    text.push_char("⁰¹²³⁴⁵⁶⁷⁸⁹⁺⁻".char_list()[at])
  }

  text
}

// Every way to write a power of ten, other than with E, for an exponent such as "15" or "-6".
pub fn powers_of_ten(exponent: Str) -> List<Text> {
  typeset = exponent.replace("-", "−")
  plain_sign = raised(exponent).replace("⁻", "-").replace("⁺", "+")
  var powers = List<Text>()
  for times in ["x", "X", "×", "*"] {
    for spaced in ["{times}", " {times}", "{times} ", " {times} "] {
      for ending in ["^{exponent}", "^{typeset}", raised(exponent), plain_sign] {
        powers.push_unique("{spaced}10{ending}")
      }
    }
  }

  powers
}

pub fn report_on(text: Str) -> Text {
  notebook = Notebook.parse(text)
  experiment = expansion.expand(notebook)
  report.write(experiment, Results(notebook, experiment.wafers))
}

// Returns a section's lines, without the spaces that line them up.
pub fn lines_under(title: Str, printed: Str) -> List<Text> {
  body = printed.cut_text("\n{title}\n").1 else return []
  lines = body.cut_text("\n\n").0.lines().map(line => line.words().list().join(" "))
  lines.filter(line => line != "None.")
}

pub data Pasted {
  first_report: Text,
  suggested: List<Text>,  // The lines that the first report suggests.
  lot: Text,              // The file with those lines added.
  second_report: Text,
}

pub fn pasted_back(first_lot: Str) -> Pasted {
  first_report = report_on(first_lot)
  suggested = lines_under("Suggested wafers", first_report)
  lot = "{first_lot}\n{suggested.join("\n")}"
  Pasted { first_report, suggested, lot, second_report: report_on(lot) }
}
