const sample = """
  # Etcher 2
  setting temp: 200 .. 450 C  # the chuck's limits

  recipe standard: temp=350C
  wafer #1 = standard #
  wafer LOT7#2=standard:temp=400C #3
  """

test "each kind of line is read, and comments are skipped" {
  notebook = Notebook.parse(sample)
  expect notebook.settings == [read_setting("temp", "200 .. 450 C")]
  expect notebook.recipes.values()
    == [Entry { line: 4, name: "standard", base: none, overrides: "temp=350C" }]
  expect notebook.wafers == [
    Entry { line: 5, name: "#1", base: "standard", overrides: "" },
    Entry { line: 6, name: "LOT7#2", base: "standard", overrides: "temp=400C #3" },
  ]
}

test "a file from Windows reads the same" {
  expect Notebook.parse("\u{feff}{sample.replace("\n", "\r\n")}") == Notebook.parse(sample)
}

test "full-width forms and decomposed Hangul read as they look" {
  typed = unicode.nfd("wafer\u{3000}시료１＝표준：온도＝４００도，\t압력＝５Pa")
  expect Notebook.parse(typed) == Notebook.parse("wafer 시료1=표준:온도=400도, 압력=5Pa")
}

test "a choice is spelled as an override would be" {
  expect Notebook.parse("setting x: O2 = 5% | \u{ff45}\u{301}").settings
    == [read_setting("x", "O2=5% | \u{e9}")]
}

fn mistake_in(input: [u8]) -> Text? {
  _ = Notebook.parse(input) catch bad { return "{bad.line}: {bad.mistake.message()}" }
  none
}

test mistake_in {
  "\nwaffer W1 = a"                    => "2: expected a line that begins with setting, recipe, wafer, measure or result"
  "wafer W1 a: x=1"                    => `1: expected a name of one word, but found "W1 a"`
  "recipe"                             => `1: expected a name of one word, but found ""`
  "setting a,b: 1..2"                  => `1: expected a name of one word, but found "a,b"`
  "setting x: 1..2\nsetting x: 1..2"   => "2: x is already defined"
  "recipe a\nrecipe a"                 => "2: a is already defined"
  "recipe #: x=1"                      => `1: expected a name of one word, but found "#"`
  "setting x: a #|b"                   => `1: "a #" couldn't be written in a wafer's overrides`
  "setting x: a\u{1b}|b"               => "1: \"a\u{1b}\" couldn't be written in a wafer's overrides"
  "setting x: 1..2 a\u{fe50}b"         => `1: "1 a,b" couldn't be written in a wafer's overrides`
  "setting x: #1 | Ar #2 | 산소 | a:b" => none
  "setting x: 2..1"                    => "1: the lower limit is above the upper one"
  "measure depth nm"                   => `1: expected a name of one word, but found "depth nm"`
  "measure : nm"                       => `1: expected a name of one word, but found ""`
  "measure x\nmeasure x: nm"           => "2: x is already defined"
  "measure x\nsetting x: 1..2"         => "2: x is already defined"
  "setting x: 1..2\nmeasure x"         => "2: x is already defined"
  "recipe x\nwafer x = x\nmeasure x"   => none
  "measure x: 0 .. 5 nm"               => `1: expected a unit such as nm, but found "0 .. 5 nm"`
  "result W1=a: x=1"                   => `1: expected a name of one word, but found "W1=a"`
  "result W1 x=1"                      => `1: expected a name of one word, but found "W1 x=1"`
}

test "CP949 is refused in a name or a choice, and left for later in an override" {
  cp949: List<u8> = [0xbf, 0xc2, 0xb5, 0xb5]
  expect Notebook.parse(concat([each("", "wafer ", "setting x: a | "), cp949])) fails BadLine {
    line: 1,
    mistake: :not_utf8,
  }

  expect Notebook.parse(concat([each("# ", "wafer W1 = a: "), cp949])) succeeds
}

// CR LF, and each character after which Unicode says that a line must break.
table Ending | text: Str {
  lf         | "\n"
  cr_lf      | "\r\n"
  cr         | "\r"
  vt         | "\u{b}"
  ff         | "\u{c}"
  nel        | "\u{85}"
  line       | "\u{2028}"
  paragraph  | "\u{2029}"
}

type LineKind = wafer | wafer_and_comment | comment | comment_in_cp949 | blank

test "every wafer that an editor shows is read, with its line" (lines: List<(LineKind, Ending)>) {
  var input = List<u8>(), expected = List<Entry>()
  for at, (kind, ending) in lines {
    match kind {
      :wafer => input.extend("wafer W{at} = a: x=1")
      :wafer_and_comment => input.extend("wafer W{at} = a: x=1 # note")
      :comment => input.extend("# note")
      :comment_in_cp949 => input.extend(concat(["# ", [0xbf, 0xc2, 0xb5, 0xe2]]))
      :blank => input.extend(" ")
    }

    input.extend(ending.text)
    if kind is :wafer | :wafer_and_comment {
      comment = if kind == :wafer { "" } else { "note" }
      expected.push(Entry { line: at + 1, name: "W{at}", base: "a", overrides: "x=1", comment })
    }
  }

  expect Notebook.parse(input).wafers == expected
}

test "a measurement has any spelling of a unit, or none" {
  (line, symbol) = each(
    ("measure x: um", "μm"),
    ("measure x：℃ # at the chuck", "°C"),
    ("measure x: Ω/sq", "Ω/sq"),
    ("measure x:", ""),
    ("measure x", ""),
  )
  [measurement] = Notebook.parse(line).measurements else panic("there's one measurement")
  expect measurement.name == "x" and measurement.unit.symbol == symbol
}

test "a unit that a result couldn't have is refused" {
  unit = each("5", "5nm", "1/s", "ohm cm", "nm | um", "nm,um", "nm,", "a\u{1b}", "a\0")
  expect Notebook.parse("measure x: {unit}") fails BadLine { line: 1, mistake: :bad_unit(_) }
}

test "CP949 is refused in a measurement's name or unit" {
  line = concat([each("measure ", "measure x: a"), [0xbf, 0xc2]])
  expect Notebook.parse(line) fails BadLine { line: 1, mistake: :not_utf8 }
}
