const lot = """
  setting power: 0 .. 600 W
  measure depth: nm
  measure index
  recipe r: power=300W
  wafer W1 = r # as usual, depth=5nm
  wafer broken = r: power=?
  wafer twin = r
  wafer twin = r
  """

// Puts the lines before the lot. Returns the results that were read, and then the problems.
fn outcome(lines: Str) -> Text {
  notebook = Notebook.parse("{lines}\n{lot}")
  results = Results(notebook, expansion.expand(notebook).wafers)
  var parts = List<Text>()
  for wafer, amounts in results.by_wafer {
    for key, amount in amounts {
      measurement = results.measurements[key]
      parts.push("{wafer} {measurement.name}={measurement.unit.write(amount)}")
    }
  }

  (parts + results.left_out.map(left => "{left.entry.line}: {left.reason.message()}")).join("; ")
}

test outcome {
  "result W1: depth = 1012Å,, index=−1e3"    => "W1 depth=101.2 nm; W1 index=-1000"
  "result W1: index=2\nresult W1: depth=1um" => "W1 index=2; W1 depth=1000 nm"
  "result W1"                                => ""
  "result W1: index=2 # rerun, power=400W"   => "W1 index=2"
  "result W1: index=2 # rerun, depth=4nm"    => "1: its comment looks like more overrides"
  "result W1: index=2, depth"                => "1: depth has no value"
  "result W1: depth="                        => `1: "depth=" isn't a number with a unit`
  "result W1: depth=-"                       => `1: "depth=-" isn't a number with a unit`
  "result W1: depth=1,012nm"                 => `1: "depth=1" has no unit`
  "result W1: index=2nm"                     => `1: "index=2nm" has a unit that doesn't convert`
  "result W1: power=300W"                    => `1: unknown key in "power=300W"`
  "result W1: index=2, index=2"              => "1: index is given more than once"
  "result W1: index=2\nresult W1: index=?"   => "2: index is given more than once"
  "result W1: depth # , index=2"             => "1: depth has no value"
  "result W1: # , index=2\nresult W1: depth" => "1: its comment looks like more overrides"
  "result W1: depth\nresult W1: index=2"     => "1: depth has no value"
}

test "a wafer that isn't compared is reported once, at its first result line" {
  name = each("W2", "r", "broken", "twin")
  expect outcome("result W1: index=2\nresult {name}\nresult {name}: depth")
    == "W1 index=2; 2: there's no compared wafer of that name"
}
