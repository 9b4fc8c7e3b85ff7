// Small experiments for the tests. A row is written as digits, with one for each setting.
import ./equipment { Value }
import ./expansion { Row }
import ./ratio { Ratio }

// With so few levels, generated rows often share values.
pub type Level = Int where 0 <= it <= 3
pub type Levels = List<[Level; 4]> where it.size <= 8

pub fn rows_of(text: Str) -> List<Row> {
  text.words().map(word => word.bytes.map(digit => Value.amount(Ratio(Int(digit) - '0'))))
}

pub fn rows_from(levels: Levels) -> List<Row> {
  levels.map(row => row.map(level => Value.amount(Ratio(level))))
}

fn raised(exponent: Str) -> Text {
  var text = ""
  for byte in exponent.bytes {
    at = "0123456789+-".find(byte) else panic("that's an exponent")
    text.push_char("⁰¹²³⁴⁵⁶⁷⁸⁹⁺⁻".char_list()[at])
  }

  text
}

// Every way to write a power of ten, other than with E, for an exponent such as "15" or "-6".
pub fn powers_of_ten(exponent: Str) -> List<Text> {
  typeset = exponent.replace("-", "−")
  plain_sign = raised(exponent).replace("⁻", "-").replace("⁺", "+")
  var powers = List<Text>()
  for times in ["x", "X", "×", "*"] {
    for spaced in ["{times}", " {times}", "{times} ", " {times} "] {
      for ending in ["^{exponent}", "^{typeset}", raised(exponent), plain_sign] {
        powers.push_unique("{spaced}10{ending}")
      }
    }
  }

  powers
}

// Makes a file whose settings a, b, c and d go from 1 to 5, with a wafer for each word of digits.
pub fn lot_of(rows: Str) -> Text {
  var lot = "recipe base\n"
  for name in ["a", "b", "c", "d"] { lot.add("setting {name}: 1 .. 5\n") }
  for at, row in rows.words().list() {
    lot.add("wafer W{at + 1} = base: a={row[..1]}, b={row[1..2]}, c={row[2..3]}, d={row[3..]}\n")
  }

  lot
}
