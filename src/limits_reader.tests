import ./helpers { Minutes, exactly_in, number_labels, powers_of_ten, text_of }
import ./printing { Printer }
import ./value_reader { read_value }

fn limits_of(text: Str) -> Text { Printer(read_setting("x", text), []).limits_text() }

fn stated_texts(setting: Setting) -> List<Text> {
  printing.stated_texts(setting.limits, end => text_of(setting, end))
}

fn complaint_about(limits: Str) -> Text? {
  _ = read_setting("x", limits) catch reason { return reason.message }
  none
}

test limits_of {
  "200 .. 450 C"                        => "200 °C .. 450 °C"
  "-20~60℃"                             => "-20 °C .. 60 °C"
  "5 mTorr..1 Torr"                     => "5 mTorr .. 1000 mTorr"
  "0.5..0.5"                            => "0.5 .. 0.5"
  "Ar | N2 | Ar"                        => "Ar | N2"
  "1A|1B|1C"                            => "1A | 1B | 1C"
  "1 W | 2 V"                           => "1 W | 2 V"
  "1 | 2 W"                             => "1 W | 2 W"
  "30 | 60 s | 1 min"                   => "30 | 60 s"
  "1e3rpm|2000 rpm"                     => "1e3rpm | 2000 rpm"
  "off | 400 kHz | 13.56 MHz | 0.4 MHz" => "off | 400 kHz | 13.56 MHz"
}

test "limits that make no sense are refused" {
  expect limits_of(each("", "Ar |", "Ar, N2")) fails BadLimits.no_limits
  expect limits_of(each("low .. high", "1 ..", "0...5", "1 .. 2 .. 3")) fails BadLimits.not_numbers
  expect limits_of(each("1 W .. 2 V", "1 W .. 2")) fails BadLimits.mixed_units
  expect limits_of(each("2 .. 1", "1 Torr .. 500 mTorr")) fails BadLimits.backward
}

test "the limits that are read are those that were written" (
  a: Minutes,
  b: Minutes,
  value: Minutes,
) {
  choices = read_setting("time", "{a.text()} | off | {b.text()}")
  expect choices.allows(read_value(choices, value.text()))
    == (value.count == a.count or value.count == b.count)

  limits = "{a.text()} .. {b.text()}"
  if a.count > b.count {
    expect read_setting("time", limits) fails BadLimits.backward
    return
  }

  range = read_setting("time", limits)
  expect range.allows(read_value(range, value.text())) == (a.count <= value.count <= b.count)
}

// What the limits allow, or why they're refused.
fn meaning_of(limits: Str) -> List<Text> {
  setting = read_setting("x", limits) catch reason { return [reason.message] }
  setting.stated_values(:word("")).map(value => match (value, setting.unit) {
    (:amount(amount), some(unit)) => exactly_in(unit, amount)
    else => "a word"
  })
}

test "limits mean the same however a power of ten is written" {
  limits = each(
    "1E-6 ~ 5@Torr",
    "1@ .. 5@ Torr",
    "1@ .. 9",
    "1 ~ 5@ /cm2",
    "0 ~ 5@/cm2",
    "1 /cm2 ~ 5@ /cm2",
    "0 | 1@ | off | 5@ /cm2",
    "1@ | 5 W",
    "1 | 2 | 5@ /cm2",
    "1 | 2 | 5@/cm2",
    "1 | 2 | 5@",
    "5.0@ | 5@",
    "5@ Torr",
    "1@-5@ Torr",
  )
  exponent = each("15", "-5", "+3")
  expected = meaning_of(limits.replace("@", "E{exponent}"))
  for power in powers_of_ten(exponent) { expect meaning_of(limits.replace("@", power)) == expected }
}

test "a lower end with no unit has the upper end's, with its zero" {
  expect read_setting("temp", "32 .. 212 F").limits == read_setting("temp", "0 C .. 100 C").limits
}

test "a range can end at .5" { expect limits_of("0 .. .5 Torr") == "0 Torr .. 0.5 Torr" }

test "a range can have any two numbers as its ends, however they're written" {
  in_order = ["-2e1", "-1.", "-.5", "0", ".25", "+.5", "0.75", "1.", "02", ".3e1", "4E0"]
  (separator, unit) = (each(" .. ", " ~ ", "~"), each("", " W"))
  for at, low in in_order {
    for high in in_order[at..] {
      // The ends that need this exponent are refused without it, as a test below checks.
      needs_exponent = high is ".3e1" | "4E0" and low is not "-2e1" | "0" | ".3e1" | "4E0"
      exponent = if needs_exponent { "e0" } else { "" }
      setting = read_setting("x", "{low}{exponent}{separator}{high}{unit}")
      ends = [low, high].map(end => text_of(setting, read_value(setting, "{end}{unit}")))
      expect stated_texts(setting) == ends
    }
  }
}

fn float_of(text: Str) -> F64 {
  text.replace("−", "-").to_float() else panic("that's a number")
}

test "a range is refused just if its lower end might share the upper end's exponent" {
  (separator, unit) = (each(" .. ", "~"), each("", " /cm2", "eV", " C", "Ea"))
  digits = each("1", "-1", "0.5", "9", "0", "-0.0")
  exponents = ["", "E15", "e+3", "e0", "E-6", "E−6"]
  for (own_exponent, own_unit) in exponents.flat_map(own => [(own, ""), (own, unit)]) {
    for exponent in exponents {
      (low, high) = ("{digits}{own_exponent}", "5{exponent}")
      complaint = complaint_about("{low}{own_unit}{separator}{high}{unit}")
      if exponent != "" and own_exponent == "" and own_unit == "" and float_of(low) != 0.0 {
        expect complaint is some(message) and message.contains("own exponent or unit")
      } else if float_of(low) > float_of(high) {
        expect complaint == BadLimits.backward.message
      } else {
        expect complaint is none
      }
    }
  }
}

test "two choices that differ in their digits are told apart, or else refused" {
  (suffix, others) = (each("", "A", "F", " x"), each("", " | off", " | 9B"))
  for a in number_labels() {
    for b in number_labels().filter(b => b != a) {
      setting = read_setting("x", "{a}{suffix} | {b}{suffix}{others}") catch _ {
        expect a.to_float() == b.to_float()
        continue
      }

      expect read_value(setting, "{a}{suffix}") != read_value(setting, "{b}{suffix}")
    }
  }
}

// A choice, and its unit with any space before that. A bare number's unit is empty.
table Listed | text: Str   | unit: Str? {
  zero       | "0"         | ""
  thirty     | "30"        | ""
  negative   | "−1.50e1"   | ""
  word       | "off"       | none
  two_words  | "low power" | none
  label      | "2A"        | "A"
  unspaced   | "60s"       | "s"
  seconds    | "30 sec"    | " sec"
  minutes    | "0.5 분"    | " 분"
  celsius    | "400 ℃"     | " ℃"
  energy     | "5 eV"      | " eV"
  unlisted   | "3e3 rpm"   | " rpm"
}

test "choices read as if each bare number had the unit that only the last one has" {
  (first, last) = (each(Listed.all), each(Listed.all))
  for middle in Listed.all {
    is_only_unit = [first, middle].all(choice => choice.unit is none | some(""))
    shared = if is_only_unit and last.unit is some(unit) and unit.starts_with(" ") {
      unit
    } else {
      ""
    }

    meant = [first, middle, last].map(
      choice => "{choice.text}{if choice.unit == "" { shared } else { "" }}"
    )

    limits = "{first.text} | {middle.text} | {last.text}"
    if shared == " rpm" and [first, middle].has(:thirty) {  // 30 | 3e3 rpm might mean 30e3.
      expect read_setting("x", limits) fails BadLimits.choices_exponent
      continue
    }

    setting = read_setting("x", limits)
    expect setting == read_setting("x", meant.join(" | "))
    expect stated_texts(setting).all(text => meant.has(text))
    for text in meant { expect setting.allows(read_value(setting, text)) }
  }
}

// A choice, and whether it would be another amount with a later choice's exponent.
table Earlier | text: Str  | is_ambiguous: Bool {
  whole       | "1"        | true
  fraction    | "−.25"     | true
  zero        | "-0.0"     | false
  with_e      | "2e0"      | false
  with_caret  | "3x10^15"  | false
  raised      | "4 × 10⁻⁶" | false
  word        | "none"     | false
}

test "choices are refused just if one might share the last one's exponent" (earlier: Set<Earlier>) {
  start = earlier.map(choice => "{choice.text} | ").join("")
  is_ambiguous = earlier.any(choice => choice.is_ambiguous)
  for exponent in ["", "E15", "e0", "E−6", "*10^3", " × 10¹⁵"] {
    for unit in ["", "/cm2", " /cm2", " eV", " C"] {
      complaint = complaint_about("{start}5{exponent}{unit}")
      if is_ambiguous and exponent != "" and unit.starts_with(" ") {
        expect complaint is some(message) and message.contains("own exponent")
      } else {
        expect complaint is none
      }

      // Nothing is shared once another choice has a unit.
      expect complaint_about("{start}7 eV | 5{exponent}{unit}") is none
    }
  }
}

// The ends that a range might have, from the lowest to the highest.
table End       | text: Str | has_exponent: Bool {
  negative      | "-20"     | false
  tiny_negative | "−1E−6"   | true
  zero          | "0"       | false
  tiny          | "5x10^-5" | true
  fraction      | ".5"      | false
  whole         | "200"     | false
  huge          | "5E15"    | true
}

test "a lone choice is refused just if a dash in it could be a range's" (low: End, high: End) {
  for unit in ["", " C", "W", " cm-2", " s⁻¹"] {
    for own_unit in ["", unit] {
      is_ambiguous = high.has_exponent and not low.has_exponent and own_unit == "" and low != :zero
      for dash in ["-", " - ", "−", "\u{2010}", "\u{2013}", " \u{2014} ", "\u{2015}"] {
        choice = "{low.text}{own_unit}{dash}{high.text}{unit}"
        if Int(low) <= Int(high) and not is_ambiguous {
          expect complaint_about(choice) is some(message) and message.contains("a range with ..")
        } else {
          expect limits_of(choice) == choice
        }

        expect limits_of("{choice} | off") == "{choice} | off"
      }
    }
  }
}

test "other choices with a dash stay as they are" {
  limits =
    each("1E-6 Torr", "1E-6", "1E15 cm-2", "-5 V", "-", "n-type", "1W-2V", "1-2-3", "1-2 | 3-4")
  expect limits_of(limits) == limits
}

test "choices with two faults are refused for the one that's checked first" {
  expect limits_of("| 1 | 5E15 /cm2") fails BadLimits.choices_exponent
  expect limits_of("2.1 | 2.10 |") fails BadLimits.no_limits
}
