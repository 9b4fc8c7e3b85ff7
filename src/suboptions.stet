// Splits a list such as "temp=400C,gas=Ar" with glibc's getsubopt. suboptions.c answers the port.

pub type Suboption =
  | known(key: Size, value: Text?)  // The key is a position in `keys`.
  | unknown(Text)                   // The whole suboption, with its value.

pub port Suboptions {
  getsubopt_all(list: Str, keys: [Text]) readonly -> List<Suboption>
    require not list.has(0), keys.all(key => not key.has(0))  // C would stop reading there.
}

// getsubopt would take these spaces as part of a key or a value.
pub fn without_spaces_at_separators(list: Str) -> Text {
  var tidy = "", needs_space = false
  for word in list.words() {
    if needs_space and word[0] is not ',' | '=' { tidy.push(' ') }
    tidy.add(word)
    needs_space = word[word.size - 1] is not ',' | '='
  }

  tidy
}

// A stray comma says nothing, so it adds no suboption.
pub fn split(list: Str, keys: [Text]) -> List<Suboption> {
  if list.has(0) { return [:unknown(list)] }
  found = Suboptions.getsubopt_all(without_spaces_at_separators(list), keys)
  found.filter(suboption => suboption != :unknown(""))
}
