import ./state { holding }

test "any character in any of the eleven places of a code in threes resolves to it" (
  number: codes.Number,
  wrong: Char,
) {
  code = codes.from_number(number)
  state = holding(code)
  for (first, second) in [("-", "-"), (" ", " "), ("-", " "), (" ", "-")] {
    grouped = concat([code[..3], first, code[3..6], second, code[6..]])
    for at in 0..11 {
      typed = concat([grouped[..at], "{wrong}", grouped[at + 1..]])
      is_right = if at is 3 | 7 { wrong is ' ' | '-' } else { typed.upper_ascii() == grouped }
      expect resolve(state, typed) == if is_right { :exact(code) } else { :repaired(code) }
    }
  }
}
