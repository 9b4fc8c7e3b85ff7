// The rules for any list of KEY=VALUE items, whether they're overrides or results.
import ./suboptions { Suboption }

// A key is a position among the settings, or among the measurements.
pub type BadKey = unknown(written: Text) | repeated(key: Size) | no_value(key: Size)

pub fn BadKey.message(self, name_of: fn(Size) -> Text) -> Text {
  match self {
    :unknown(written) => "unknown key in \"{written}\""
    :repeated(key) => "{name_of(key)} is given more than once"
    :no_value(key) => "{name_of(key)} has no value"
  }
}

// Returns the item's key and its value's text. `is_given` says whether an earlier item had a key.
pub fn key_and_text(item: Suboption, is_given: fn(Size) -> Bool) -> (Size, Str) {
  match item {
    :unknown(written) => fail BadKey.unknown(written)
    :known(key, _) if is_given(key) => fail BadKey.repeated(key)
    :known(key, none) => fail BadKey.no_value(key)
    :known(key, some(text)) => (key, text)
  }
}

// The # in "target=Ti # 2, time=30s" may have been meant as part of a value. A comment looks like
// the rest of such a list if it has a comma, then a key, then an equals sign.
pub fn goes_on_in(comment: Str, keys: [Text]) -> Bool {
  (_, some(rest)) = comment.cut(',') else return false
  rest.split(',').any(item => item.cut('=') is (key, some(_)) and keys.has(key.trim()))
}

// The report uses these words for results too.
pub const comment_message = "its comment looks like more overrides"
