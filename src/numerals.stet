// Finds where the number at the start of a quantity ends, however its power of ten is written.
import unicode

// Text that's pasted from a data sheet or a word processor may have a dash for its minus.
pub fn with_plain_minus(text: Str) -> Text {
  unicode.split_where(text, c => c is '\u{2212}' | '\u{2010}'..='\u{2015}').join("-")
}

// Returns the exponent that follows a 10, as in ^-5 or ⁻⁵, and the text after it.
fn cut_exponent(text: Str) -> (Text, Str)? {
  has_caret = text.starts_with("^")
  numerals = if has_caret { "0123456789" } else { "⁰¹²³⁴⁵⁶⁷⁸⁹" }
  (sign, unsigned) =
    unicode.split_prefix_where(text.trim_prefix("^"), c => c is '+' | '-' | '⁺' | '⁻')
  (digits, rest) = unicode.split_prefix_where(unsigned, c => numerals.contains("{c}"))
  if digits.is_empty() { return none }
  (with_plain_minus(unicode.nfkc("{sign}{digits}")), rest)
}

// The same for text that begins with a whole power of ten, such as x10^-5 or × 10⁻⁵.
fn cut_power(text: Str) -> (Text, Str)? {
  (times, rest) = unicode.split_prefix_where(text.trim_start(), c => c is 'x' | 'X' | '×' | '*')
  if times.char_count() != 1 { return none }
  cut_exponent(try rest.trim_start().strip_prefix("10"))
}

pub fn starts_with_power(text: Str) -> Bool { cut_power(text) is not none }

// Returns the size of the number that the text begins with. The e of "5eV" isn't an exponent's.
fn number_size(text: Str) -> Size {
  mantissa = ascii_set("+-.0123456789")
  sign = ascii_set("+-")
  digit = ascii_set("0123456789")
  mantissa_end = text.skip(0, mantissa)
  if text.get(mantissa_end) is not some('e' | 'E') { return mantissa_end }
  digits_start = text.skip(mantissa_end + 1, sign)
  digits_end = text.skip(digits_start, digit)
  if digits_end > digits_start { digits_end } else { mantissa_end }
}

// Returns a quantity's number, with an e for any power of ten, and the text after it.
pub fn cut_number(quantity: Str) -> (Text, Text) {
  text = with_plain_minus(quantity)
  size = number_size(text)
  (exponent, rest) = cut_power(text[size..]) else return (text[..size], text[size..])
  ("{text[..size]}e{exponent}", rest)
}

pub fn has_exponent(quantity: Str) -> Bool { cut_number(quantity).0.lower_ascii().has('e') }
