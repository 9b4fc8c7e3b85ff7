// Reads the laboratory's file into its settings, recipes and wafers. Overrides are kept as text,
// since a mistake in one spoils only the wafers that depend on it.
import unicode
import ./equipment { BadLimits, Setting }

// A recipe or a wafer, written as `NAME = BASE: OVERRIDES`.
pub data Entry { line: Int, name: Text, base: Text?, overrides: Text }

pub data Notebook {
  settings: List<Setting> = [],
  recipes: Map<Text, Entry> = Map(),
  wafers: List<Entry> = [],
}

pub type Mistake =
  | unknown_line
  | not_utf8
  | bad_name(Text)
  | defined_twice(Text)
  | bad_limits(BadLimits)

pub data BadLine { line: Int, mistake: Mistake }

pub fn Mistake.message(self) -> Text {
  match self {
    :unknown_line => "expected a line that begins with setting, recipe or wafer"
    :not_utf8 => "this isn't UTF-8, so convert the file if it's in CP949 or UTF-16"
    :bad_name(name) => "expected a name of one word, but found \"{name}\""
    :defined_twice(name) => "{name} is already defined"
    :bad_limits(reason) => reason.message
  }
}

// Bytes that aren't UTF-8 are read as this. No name, unit or choice may have it, so it makes an
// override unreadable.
const replacement = "\u{fffd}"

// A Korean keyboard can type full-width forms of ASCII, such as ， and ＝.
fn narrow(c: Char) -> Char {
  if c is '\u{ff01}'..='\u{ff5e}' { return Char(u8(Int(c) - 0xfee0)) }
  if c.is_space() { ' ' } else { c }
}

// Returns the line without its comment, and with one spelling for text that looks the same.
fn normalize(line: [u8]) -> Text {
  var text = ""
  for c in unicode.nfc(line.utf8_lossy()).trim_prefix("\u{feff}").chars {
    text.push_char(narrow(c))
  }

  if text.trim().starts_with("#") { return "" }

  // The # has to stand alone, since wafers and targets often have names such as #2.
  "{text} ".cut_text(" # ").0.words().list().join(" ")
}

fn is_name_char(c: Char) -> Bool {
  unicode.is_printable(c) and not unicode.is_default_ignorable(c) and c is not ' ' | ',' | '='
}

fn read_name(text: Str) -> Text {
  name = text.trim()
  if name.contains(replacement) { fail Mistake.not_utf8 }
  if name.is_empty() or not name.char_list().all(is_name_char) { fail Mistake.bad_name(name) }
  name
}

fn read_entry(line: Int, header: Str, overrides: Str) -> Entry {
  (name, base) = header.cut('=')
  Entry { line, name: read_name(name), base: base.map(text => copy text.trim()), overrides }
}

fn Notebook.add_setting(edit self, header: Str, limits: Str) {
  name = read_name(header)
  if limits.contains(replacement) { fail Mistake.not_utf8 }
  if @settings.any(setting => setting.name == name) { fail Mistake.defined_twice(name) }
  setting = Setting.parse(name, limits) catch reason { fail Mistake.bad_limits(reason) }
  @settings.push(setting)
}

fn Notebook.add_line(edit self, line: Int, text: Str) {
  (keyword, rest) = text.cut(' ')
  (header, after_colon) = (rest else "").cut(':')
  body = (after_colon else "").trim()
  match keyword {
    "" => {}
    "setting" => @add_setting(header, body)
    "wafer" => @wafers.push(read_entry(line, header, body))
    "recipe" => {
      recipe = read_entry(line, header, body)
      if @recipes.has(recipe.name) { fail Mistake.defined_twice(recipe.name) }
      @recipes[copy recipe.name] = recipe
    }
    else => fail if text.contains(replacement) { Mistake.not_utf8 } else { Mistake.unknown_line }
  }
}

pub fn Notebook.parse(input: [u8]) -> Notebook {
  var notebook = Notebook {}, line = 0
  for bytes in input.split('\n') {
    line += 1
    notebook.add_line(line, normalize(bytes)) catch mistake { fail BadLine { line, mistake } }
  }

  notebook
}
