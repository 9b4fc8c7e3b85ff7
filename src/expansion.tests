import ./helpers { text_of }

const limits = "setting temp: 200 .. 450 C\nsetting gas: Ar | N2\n"

fn left_out_in(experiment: Experiment) -> List<Text> {
  printers = experiment.settings.map(setting => Printer(setting, []))
  left_out = experiment.recipes_left_out.values() + experiment.wafers_left_out
  left_out.map(left => "{left.entry.name}: {left.reason.message(printers)}")
}

// Returns a line for each wafer that's kept, and then for each recipe and wafer that's left out.
fn expanded(text: Str) -> List<Text> {
  experiment = expand(Notebook.parse("{limits}{text}"))
  (temp, gas) = (experiment.settings[0], experiment.settings[1])
  kept = experiment.wafers.map(
    wafer => "{wafer.name}: {text_of(temp, wafer.values[0])}, {text_of(gas, wafer.values[1])}"
  )
  kept + left_out_in(experiment)
}

test "the nearest override wins, in whatever order the recipes come" {
  expect expanded("""
    wafer W1 = hotter
    wafer W2 = hotter: temp=300C
    wafer W3 = standard
    recipe hotter = hot: temp=450C
    recipe hot = standard: temp=400C, gas=N2
    recipe standard: temp=350C, gas=Ar
    """)
    == ["W1: 450 °C, N2", "W2: 300 °C, N2", "W3: 350 °C, Ar"]
}

test "a wafer is left out unless all of its settings are known" {
  expect expanded("""
    recipe partial: temp=350C
    wafer W1 = partial: gas=Ar
    wafer W2 = partial
    wafer W3 = partial: gas=Ar, temp=hot
    wafer W4 = missing: temp=350C, gas=Ar
    wafer W5: temp=350C, gas=Ar
    wafer W6 = partial: gas=Ar
    wafer W6 = partial: gas=N2
    """)
    == [
      "W1: 350 °C, Ar",
      "W2: nothing sets gas",
      `W3: "temp=hot" isn't a number with a unit (the limits are 200 °C .. 450 °C)`,
      `W4: there's no recipe named "missing"`,
      "W5: it has no base recipe",
      "W6: another wafer has the same name",
      "W6: another wafer has the same name",
    ]
}

test "a bad recipe spoils all that inherit from it" {
  expect expanded("""
    recipe typo: tmep=350C
    recipe child = typo: temp=350C, gas=Ar
    recipe tail = a
    recipe a = b
    recipe b = a
    recipe own = own
    wafer W1 = child
    wafer W2 = tail: temp=350C, gas=Ar
    """)
    == [
      `typo: unknown key in "tmep=350C"`,
      "child: its base recipe typo is left out",
      "a: its base recipes go round in a circle",
      "b: its base recipe a is left out",
      "tail: its base recipe a is left out",
      "own: its base recipes go round in a circle",
      "W1: its base recipe child is left out",
      "W2: its base recipe tail is left out",
    ]
}

// A recipe's or a wafer's line. There are at most five recipes, so a base of 5 is always missing.
type Base = Int where 0 <= it <= 5
type Given = absent | one | two | three | unreadable | twice
data Line { base: Base?, given: [Given; 2] }
type Lines = List<Line> where it.size <= 5

fn Line.text(self, header: Str) -> Text {
  overrides = [0, 1].map(at => match @given[at] {
    :absent => ""
    :unreadable => "s{at}=?"
    :twice => "s{at}=1, s{at}=1"
    else => "s{at}={@given[at].name}"
  })

  "{header}{@base.map(base => " = r{base}") else ""}: {overrides.join(",")}\n"
}

// Walks from the wafer up to its last ancestor. Returns none if the wafer has to be left out.
fn model_values(recipes: [Line], wafer: Line) -> List<Value>? {
  var chain: List<Line> = [wafer], next: Base? = try wafer.base
  while next is some(base) {
    if chain.size > recipes.size { return none }
    chain.push(try recipes.get(base))
    next = recipes[base].base
  }

  if chain.any(line => line.given.any(given => given is :unreadable | :twice)) { return none }
  var values = List<Value>()
  for at in 0..2 {
    nearest = try chain.first_where(line => line.given[at] != :absent)
    values.push(:word(nearest.given[at].name))
  }

  values
}

fn check_chains(recipes: [Line], wafers: [Line]) {
  var text = "setting s0: one | two | three | 1\nsetting s1: one | two | three | 1\n"
  for at, recipe in recipes { text.add(recipe.text("recipe r{at}")) }
  var kept = List<(Text, List<Value>)>(), left_out = List<Text>()
  for at, wafer in wafers {
    text.add(wafer.text("wafer W{at}"))
    if model_values(recipes, wafer) is some(values) {
      kept.push(("W{at}", values))
    } else {
      left_out.push("W{at}")
    }
  }

  experiment = expand(Notebook.parse(text))
  expect experiment.wafers.map(wafer => (copy wafer.name, copy wafer.values)) == kept
  expect experiment.wafers_left_out.map(left => copy left.entry.name) == left_out
}

test "any recipes and wafers agree with a plain model" (recipes: Lines, wafers: Lines) {
  check_chains(recipes, wafers)
}

// Most generated files have a mistake near the wafer, so they seldom reach the end of a long chain.
test "every way in which four recipes can inherit agrees with it" {
  given: List<[Given; 2]> = [
    [:one, :one],
    [:two, :absent],
    [:absent, :two],
    [each(Given.three, :unreadable), :absent],
  ]
  wafers = List.filled_by(4, base => Line { base, given: [:absent, :absent] })
  for number in 0..625 {
    bases = [1, 5, 25, 125].map(place => number / place % 5)
    recipes = List.filled_by(4, at => Line {
      base: if bases[at] == 4 { none } else { bases[at] },
      given: given[at],
    })

    check_chains(recipes, wafers)
  }
}

// What comments are made of. `meaning` has n for a setting's name, and x for any other word.
table Piece   | text: Str    | meaning: Str {
  space       | " "          | ""
  comma       | ","          | ","
  wide_comma  | "，\u{3000}" | ","
  equals      | "="          | "="
  wide_equals | "\t＝"       | "="
  name        | "gas"        | "n"
  later_name  | "온도"       | "n"
  other_case  | "Gas"        | "x"
  second_hash | " # "        | "x"
  nul         | "\0"         | "x"
}

fn check_comment(pieces: [Piece]) {
  comment = pieces.map(piece => copy piece.text).join("")
  experiment = expand(Notebook.parse("""
    setting gas: Ar | N2 # {comment}
    # {comment}
    recipe plain: gas=Ar, 온도=350C
    recipe noted = plain: gas=N2 # {comment}
    wafer W1 = plain
    wafer W2 = plain # {comment}
    wafer W3 = plain: gas=N2 # {comment}
    wafer W4 = noted
    setting 온도: 200 .. 450 C
    """))

  reasons = left_out_in(experiment)
  if pieces.map(piece => copy piece.meaning).join("").contains(",n=") {
    expect reasons == [
      "noted: its comment looks like more overrides",
      "W2: its comment looks like more overrides",
      "W3: its comment looks like more overrides",
      "W4: its base recipe noted is left out",
    ]
  } else {
    expect reasons == []
  }
}

test "a comment is refused just if it could hide an override" (pieces: List<Piece>) {
  check_comment(pieces)
}

test "a comment is refused just if it could hide one, for every four pieces" {
  for number in 0..10_000 {
    check_comment([1, 10, 100, 1000].map(place => Piece.all[number / place % 10]))
  }
}

test "a comment is refused as the last override would be" {
  expect expanded("""
    recipe partial: temp=350C
    wafer W1 = partial: tmep=400C # 2, gas=Ar
    wafer W2 = missing # 2, gas=Ar
    wafer W3 = partial # 2, gas=Ar
    """)
    == [
      `W1: unknown key in "tmep=400C"`,
      `W2: there's no recipe named "missing"`,
      "W3: its comment looks like more overrides",
    ]
}
