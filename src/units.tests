import ./helpers { powers_of_ten, quantity }
import ./numerals

fn is_same(a: Str, b: Str) -> Bool {
  quantity(a).unit.dimension == quantity(b).unit.dimension
    and quantity(a).amount == quantity(b).amount
}

// Each line has one quantity, and every spelling of every listed unit is on one of them.
const equal_quantities: List<Text> = [
  "350C = 350 ℃ = 350도 = 350 degC = 623.15K = 662 °F = 662℉ = 662 degF",
  "-40 °C = -40F = 233.15 K",  // A scale has a size and a zero, so it takes two points to fix it.
  "1 atm = 760 Torr = 760000mTorr = 101325 Pa = 101325000 mPa = 1013.25 hPa = 101.325 ㎪",
  "1 bar = 1000 mbar = 0.1 MPa = 1e5 Pa",
  "0.00064516 psi = 4.4482216152605 Pa",  // A square inch in square meters, and a pound in newtons.
  "0.02 Torr = 20 mTorr = 2e-2torr = 20mtorr",
  "1.5 h = 1.5 hr = 1.5시간 = 90 min = 90분 = 5400 s = 5400 sec = 5400초 = 5.4e6 ms",
  "1 s = 1e6 us = 1e6 ㎲",
  "25.4 um = 25.4 ㎛ = 25.4 \u{b5}m = 1 mil = 25400 nm = 254000 \u{212b} = .0254 mm",
  "2 mils = 508000 angstrom = 50.8 um",
  "1 m = 100 cm = 1000 mm",
  "0.3 kW = 300 W = 300000 mW",
  "-0.2 kV = -200 V = -2e5 mV",
  "0.1 A = 100 mA = 1e5 uA = 1e5 ㎂",
  "13.56 MHz = 13560 kHz = 13560000 Hz = 0.01356 GHz",
  "0.05 slm = 0.05 SLM = 0.05 slpm = 50 sccm = 50 SCCM",
  "50keV = 0.05MeV = 50000eV = 5e4eV",
  "25 mJ/cm² = 0.025 J/㎠ = 250 J/m2",
  "1e15 cm⁻² = 1e15 cm-2 = 1E+15/cm2 = 1e15 ions/cm2 = 1e19 m-2 = 1e19 m⁻² = 1e19/m2",
  "0.5 ℃/s = 0.5 C/s = 0.5 K/s = 30 ℃/min = 30 C/min = 30 K/min",
  "1 Å/s = 0.1 nm/s = 6 nm/min = 60 Å/min",
  "7° = 7 deg",
  "3000rpm = 3e3 rpm",
  "7 = 7.0",
]

test "equal quantities are the same in every unit" {
  var tried = Set<Text>()
  for line in equal_quantities {
    spellings = line.split('=').map(spelling => spelling.trim())
    for spelling in spellings {
      expect is_same(spellings[0], spelling)
      tried.add(unicode.nfkc(numerals.cut_number(spelling).1.trim()))
    }
  }

  expect known_units.all(unit => tried.has(unit.symbol))
  expect known_units.flat_map(unit => unit.aliases).filter(alias => not tried.has(alias)) == []
}

test "a unit converts only to others of its own kind" {
  kinds = "K Pa s m W V A Hz sccm eV J/m2 /m2 K/s nm/s deg rpm %".words().map(unit => "1 {unit}")
  dimensions = kinds.map(text => quantity(text).unit.dimension) + [quantity("1").unit.dimension]
  expect Set.of(dimensions).size == dimensions.size
}

test is_same {
  "1 Torr", "133.322368421052631578947368 Pa" => false
  "1 mW", "1 MW"                              => false
  "1 W", "1 V"                                => false
  "1 rpm", "1 cycles"                         => false
  "1", "1 %"                                  => false
}

test "no spelling names two units, or is changed by NFKC" {
  spellings = known_units.flat_map(unit => unit.aliases + [unit.symbol])
  expect Set.of(spellings).size == spellings.size
  expect spellings.all(spelling => unicode.nfkc(spelling) == spelling)
}

test "a mistyped number isn't a quantity" {
  expect Quantity.parse(each("", "W", "10³ W", "10³", "3 50 C", "1.2.3 W", "5-6 W", "1e9999 W"))
    is none
}

// The minus sign, and the hyphens and dashes that a word processor may put in its place.
const dashes = "\u{2212}\u{2010}\u{2011}\u{2012}\u{2013}\u{2014}\u{2015}"

test "any dash is a minus sign, in a number, an exponent or a unit" {
  for typed in ["-100 V", "-0.5", "2e-3 Torr", "1e15 cm-2", "5 s-1"] {
    for dash in dashes.chars {
      expect Quantity.parse(typed.replace("-", "{dash}")) == quantity(typed)
    }
  }
}

test "a power of ten is the same amount however it's written" (hundredths: i16, exponent: i8) {
  number = Ratio(hundredths, 100)
  var amount = number
  for _ in 0..Int(exponent).abs() {
    amount = if exponent > 0 { amount.mul(Ratio(10)) } else { amount.div(Ratio(10)) }
  }

  for power in powers_of_ten("{exponent}") {
    expect Quantity.parse("{number.decimal() else ""}{power}/cm²")
      == Quantity { amount, unit: quantity("1 /cm2").unit }
  }
}

test "a power of ten is read or refused just as E is" {
  number = each("5", "−.5", "+2.", "0", "", "1.2.3", "1E3", "1x10^3", "1x10³")
  exponent = each("0", "+20", "-05", "999", "-999", "1000", "-1000", "--5", "99999999999999999999")
  for rest in ["", "Torr", " C", "eV", " cm⁻²", "rpm", "x", " x10mm", ".5 W", " 5"] {
    expected = Quantity.parse("{number}E{exponent}{rest}")
    for power in powers_of_ten(exponent) {
      // Only a plain number takes a power, and a second one can't be passed off as a unit.
      is_plain = number is not "1E3" | "1x10^3" | "1x10³"
      expect Quantity.parse("{number}{power}{rest}") == if is_plain { expected } else { none }
    }
  }
}

test "no unit begins with a power of ten, as it's written or as it would be printed" {
  for power in powers_of_ten(each("15", "-5", "1000")) + ["ⅹ10^5", "x¹⁰^5"] {
    for rest in ["", "Torr", "/cm²"] { expect Unit.named("{power.trim()}{rest}") is none }
  }
}
