import ./printing

const lot = """
  setting power: 0 .. 600 W
  measure depth: nm
  measure index
  recipe r: power=300W
  wafer W1 = r # as usual, depth=5nm
  wafer broken = r: power=?
  wafer twin = r
  wafer twin = r
  """

// Puts the lines before the lot. Returns the results that were read, and then the problems.
fn outcome(lines: Str) -> Text {
  notebook = Notebook.parse("{lines}\n{lot}")
  results = Results(notebook, expansion.expand(notebook).wafers)
  var parts = List<Text>()
  for wafer, amounts in results.by_wafer {
    for key, amount in amounts {
      measurement = results.measurements[key]
      parts.push("{wafer} {measurement.name}={printing.result_text(measurement.unit, amount)}")
    }
  }

  (
    parts + results.left_out.map(
      left => "{left.source.line}: {left.reason.message(results.measurements)}"
    )
  ).join("; ")
}

test outcome {
  "result W1: depth = 1012Å,, index=−1e3"    => "W1 depth=101.2 nm; W1 index=-1000"
  "result W1: index=2\nresult W1: depth=1um" => "W1 index=2; W1 depth=1000 nm"
  "result W1"                                => ""
  "result W1: index=2 # rerun, power=400W"   => "W1 index=2"
  "result W1: index=2 # rerun, depth=4nm"    => "1: its comment looks like more overrides"
  "result W1: index=2, depth"                => "1: depth has no value"
  "result W1: depth="                        => `1: "depth=" isn't a number with a unit`
  "result W1: depth=-"                       => `1: "depth=-" isn't a number with a unit`
  "result W1: depth=1,012nm"                 => `1: "depth=1" has no unit`
  "result W1: index=2nm"                     => `1: "index=2nm" has a unit that doesn't convert`
  "result W1: power=300W"                    => `1: unknown key in "power=300W"`
  "result W1: index=2, index=2"              => "1: index is given more than once"
  "result W1: index=2\nresult W1: index=?"   => "2: index is given more than once"
  "result W1: depth # , index=2"             => "1: depth has no value"
  "result W1: # , index=2\nresult W1: depth" => "1: its comment looks like more overrides"
  "result W1: depth\nresult W1: index=2"     => "1: depth has no value"
}

test "a wafer that isn't compared is reported once, at its first result line" {
  name = each("W2", "r", "broken", "twin")
  expect outcome("result W1: index=2\nresult {name}\nresult {name}: depth")
    == "W1 index=2; 2: there's no compared wafer of that name"
}

// An item of a result's list, with the amount that it stands for. Unreadable ones have none.
table Item    | text: Str      | key: Size | amount: Int? {
  depth       | "depth=5nm"    | 0         | 5
  other_depth | "depth = 70 Å" | 0         | 7
  index       | "index=2"      | 1         | 2
  no_unit     | "depth=5"      | 0         | none
}

type Items = List<Item> where it.size <= 2
type Name = first | second | missing
type Lines = List<(Name, Items)> where it.size <= 6

test "each wafer's lines are one list, however they're mixed with others" (lines: Lines) {
  var text = "", usable = Map<Text, Amounts>(), problem_lines = Map<Text, Int>()
  for at, (wafer, items) in lines {
    text.add("result {wafer.name}: {items.map(item => item.text).join(", ")}\n")
    var is_bad = wafer == :missing
    edit amounts = usable.get_or_insert(wafer.name, Amounts())
    for item in items {
      if item.amount is some(amount) and not amounts.has(item.key) {
        amounts[item.key] = Ratio(amount)
      } else {
        is_bad = true
      }
    }

    if is_bad and not problem_lines.has(wafer.name) { problem_lines[wafer.name] = at + 1 }
  }

  usable.retain((name, _) => not problem_lines.has(name))
  notebook = Notebook.parse("{text}{lot}\nwafer first = r\nwafer second = r")
  results = Results(notebook, expansion.expand(notebook).wafers)
  expect results.by_wafer == usable
  expect results.left_out.map(left => left.source.line).sorted() == problem_lines.values()
}
