test "of all the ASCII characters in keys, just A to Z match another" {
  var state = State {}, by_code = Map<Code, Text>()
  for byte in 32..127 {
    character = Char(u8(byte))
    code = state.issue(RequestKey("{character}"))
    by_code.get_or_insert(code, "").push_char(character)
  }

  expect by_code.values().filter(keys => keys.size > 1).join(" ")
    == "Aa Bb Cc Dd Ee Ff Gg Hh Ii Jj Kk Ll Mm Nn Oo Pp Qq Rr Ss Tt Uu Vv Ww Xx Yy Zz"
}

test "a key doesn't match one that it begins, or one whose letter only Unicode would match" {
  (one, other) = each(("AB", "ABC"), ("AB", "Ab "), ("k", "\u{212a}"), ("I", "\u{131}"))
  (first, second) = each((one, other), (other, one))
  var state = State {}
  code = state.issue(RequestKey(first))
  expect state.issue(RequestKey(second)) != code
}

test "whichever spellings old data has, each gets its own code or else the first's" {
  in_byte_order: [RequestKey] = ["ABC", "ABc", "AbC", "Abc", "aBC", "aBc", "abC", "abc"]
  for subset in 0..256 {
    var state = State {}, saved = Map<Text, Code>()
    for i, key in in_byte_order {
      if ((subset >> i) & 1) == 0 { continue }
      code = codes.from_number(8 - i)
      state.issued.put(key, code)
      saved[key] = code
    }

    for key in in_byte_order {
      expect state.code_for(key) == (saved.get(key) else saved.values().first())
    }
  }
}
