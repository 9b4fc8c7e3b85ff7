// Small experiments for the tests. A row is written as digits, with one for each setting.
import ./equipment { Value }
import ./expansion { Row }
import ./ratio { Ratio }

// With so few levels, generated rows often share values.
pub type Level = Int where 0 <= it <= 3
pub type Levels = List<[Level; 4]> where it.size <= 8

pub fn rows_of(text: Str) -> List<Row> {
  text.words().map(word => word.bytes.map(digit => Value.amount(Ratio(Int(digit) - '0'))))
}

pub fn rows_from(levels: Levels) -> List<Row> {
  levels.map(row => row.map(level => Value.amount(Ratio(level))))
}
