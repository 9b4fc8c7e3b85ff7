// These tests call the real getsubopt.

const keys: List<Text> = ["temp", "temp2", "압력"]

test "keys are matched whole, and with their case" {
  expect split("temp2=1,압력=5 Pa,temp,tem=2,Temp=3", keys)
    == [:known(1, "1"), :known(2, "5 Pa"), :known(0, none), :unknown("tem=2"), :unknown("Temp=3")]
}

test "spaces go from around a separator, but not from inside a value" {
  expect split(" temp = 3 50 C ,\ttemp2= ,, ", keys) == [:known(0, "3 50 C"), :known(1, "")]
}

test "a zero byte doesn't hide what follows it" {
  expect split("temp=1\0,temp2=2", keys) == [:unknown("temp=1\0,temp2=2")]
}

table Token | text: Str {
  short_key | "temp"
  digit     | "2"
  korean    | "압력"
  comma     | ","
  equals    | "="
}

test "getsubopt agrees with a plain split" (tokens: List<Token>) {
  list = tokens.map(token => token.text).join("")
  var expected = List<Suboption>()
  for piece in list.split(',') {
    (name, value) = piece.cut('=')
    if keys.find_where(key => key == name) is some(key) {
      expected.push(:known(key, value))
    } else if not piece.is_empty() {
      expected.push(:unknown(piece))
    }
  }

  expect split(list, keys) == expected
}
