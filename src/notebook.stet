// Reads the laboratory's file into its settings, recipes, wafers, measurements and results.
// Overrides and results are kept as text, since a mistake in one spoils only what depends on it.
import printf
import unicode
import ./equipment { Setting }
import ./limits_reader { BadLimits, read_setting }
import ./printing
import ./suboptions
import ./units { Unit }

// Something that's measured on a wafer once it has been run.
pub data Measurement { name: Text, unit: Unit }

// A recipe or a wafer, written as `NAME = BASE: OVERRIDES # COMMENT`.
pub data Entry { line: Int, name: Text, base: Text?, overrides: Text, comment: Text = "" }

// Some of a wafer's results, written as `WAFER: RESULTS # COMMENT`.
pub data ResultLine { line: Int, wafer: Text, results: Text, comment: Text }

pub data Notebook {
  settings: List<Setting> = [],
  recipes: Map<Text, Entry> = Map(),
  wafers: List<Entry> = [],
  measurements: List<Measurement> = [],
  result_lines: List<ResultLine> = [],
}

pub type Mistake =
  | unknown_line
  | not_utf8
  | bad_name(Text)
  | defined_twice(Text)
  | bad_limits(BadLimits)
  | bad_unit(Text)
  | unwritable(value: Text)

pub data BadLine { line: Int, mistake: Mistake }

pub fn Mistake.message(self) -> Text {
  match self {
    :unknown_line => "expected a line that begins with setting, recipe, wafer, measure or result"
    :not_utf8 => "this isn't UTF-8, so convert the file if it's in CP949 or UTF-16"
    :bad_name(name) => "expected a name of one word, but found \"{name}\""
    :defined_twice(name) => "{name} is already defined"
    :bad_limits(reason) => reason.message
    :bad_unit(unit) => "expected a unit such as nm, but found \"{unit}\""
    :unwritable(value) => "\"{value}\" couldn't be written in a wafer's overrides"
  }
}

// Bytes that aren't UTF-8 are read as this. No name, unit or choice may have it, so it makes an
// override unreadable.
const replacement = "\u{fffd}"

// A Korean keyboard can type full-width forms of ASCII, such as ， and ＝.
fn narrow(c: Char) -> Char {
  if c is '\u{ff01}'..='\u{ff5e}' { return Char(u8(Int(c) - 0xfee0)) }
  if c.is_space() { ' ' } else { c }
}

// Returns the line's text and the comment that follows it, with one spelling for text that looks
// the same.
fn normalize(line: Str) -> (Text, Text) {
  var narrowed = ""
  for c in line.trim_prefix("\u{feff}").chars { narrowed.push_char(narrow(c)) }

  // Composing comes second, since a letter that was narrowed may compose with the accent after it.
  text = unicode.nfc(narrowed)
  if text.trim().starts_with("#") { return ("", "") }

  // The # has to stand alone, since wafers and targets often have names such as #2.
  padded = "{text} "
  (before, comment) = padded.cut_text(" # ")
  (before.words().list().join(" "), (comment else "").trim())
}

fn is_name_char(c: Char) -> Bool {
  unicode.is_printable(c) and not unicode.is_default_ignorable(c) and c is not ' ' | ',' | '='
}

fn read_name(text: Str) -> Text {
  name = text.trim()
  if name.contains(replacement) { fail Mistake.not_utf8 }
  if name.is_empty() or not name.char_list().all(is_name_char) { fail Mistake.bad_name(name) }
  if name == "#" { fail Mistake.bad_name(name) }  // At the end of a line, it would be a comment.
  name
}

fn read_entry(line: Int, header: Str, overrides: Str, comment: Str) -> Entry {
  (name, base) = header.cut('=')
  Entry {
    line,
    name: read_name(name),
    base: base.map(text => copy text.trim()),
    overrides,
    comment,
  }
}

// A suggested wafer may be given any value that the limits state, and its printed line is read as
// part of the file. So the value has to come through printing and reading unchanged.
fn is_writable(value: Str) -> Bool {
  override = "key={value}"
  not value.has(',') and normalize(printf.replace_control_chars(override)).0 == override
}

fn Notebook.has_key(self, name: Str) -> Bool {
  @settings.any(setting => setting.name == name)
    or @measurements.any(measurement => measurement.name == name)
}

fn Notebook.add_setting(edit self, header: Str, limits: Str) {
  name = read_name(header)
  if limits.contains(replacement) { fail Mistake.not_utf8 }
  if @has_key(name) { fail Mistake.defined_twice(name) }

  // An override loses the spaces around an equals sign, so a choice such as "O2 = 5%" has to too.
  tidy = suboptions.without_spaces_at_separators(limits)
  setting = read_setting(name, tidy) catch reason { fail Mistake.bad_limits(reason) }
  for value in printing.stated_texts(setting.limits, end => printing.exact_text(setting, end)) {
    if not is_writable(value) { fail Mistake.unwritable(value) }
  }

  @settings.push(setting)
}

fn Notebook.add_measurement(edit self, header: Str, symbol: Str) {
  name = read_name(header)
  if symbol.contains(replacement) { fail Mistake.not_utf8 }
  if @has_key(name) { fail Mistake.defined_twice(name) }

  unit = Unit.named(symbol) else fail Mistake.bad_unit(symbol)
  if not is_writable(unit.symbol) { fail Mistake.bad_unit(symbol) }
  @measurements.push(Measurement { name, unit })
}

fn Notebook.add_line(edit self, line: Int, written: Str) {
  (text, comment) = normalize(written)
  (keyword, rest) = text.cut(' ')
  (header, after_colon) = (rest else "").cut(':')
  body = (after_colon else "").trim()
  match keyword {
    "" => {}
    "setting" => @add_setting(header, body)
    "measure" => @add_measurement(header, body)
    "wafer" => @wafers.push(read_entry(line, header, body, comment))
    "result" =>
      @result_lines.push(ResultLine { line, wafer: read_name(header), results: body, comment })
    "recipe" => {
      recipe = read_entry(line, header, body, comment)
      if @recipes.has(recipe.name) { fail Mistake.defined_twice(recipe.name) }
      @recipes[copy recipe.name] = recipe
    }
    else => fail if text.contains(replacement) { Mistake.not_utf8 } else { Mistake.unknown_line }
  }
}

// Unicode's mandatory breaks. If one were read as a space, a comment would hide the next line.
fn ends_line(c: Char) -> Bool {
  c is '\n' | '\r' | '\u{b}' | '\u{c}' | '\u{85}' | '\u{2028}' | '\u{2029}'
}

pub fn Notebook.parse(input: [u8]) -> Notebook {
  contents = input.utf8_lossy().replace("\r\n", "\n")
  var notebook = Notebook {}
  for at, text in unicode.split_where(contents, ends_line) {
    line = at + 1
    notebook.add_line(line, text) catch mistake { fail BadLine { line, mistake } }
  }

  notebook
}
