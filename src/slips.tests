// Every text that's this code with one slip in it.
fn slips_of(code: Code) -> List<List<u8>> {
  var texts = List<List<u8>>()
  for at in 0..9 {
    texts.push(concat([code[..at], code[at + 1..]]))
    if at < 8 {
      texts.push(concat([code[..at], [code[at + 1], code[at]], code[at + 2..]]))
    }

    for later in at + 1..9 {
      texts.push(concat([code[..at], "?", code[at + 1..later], "s", code[later + 1..]]))
    }
  }

  for character in "0123456789ABCDEFGHIJKLMNOPQRSTUVWXYZ?".bytes {
    for at in 0..9 {
      texts.push(concat([code[..at], [character], code[at + 1..]]))
    }

    for at in 0..=9 { texts.push(concat([code[..at], [character], code[at..]])) }
  }

  texts
}

test "a code fits each of its slips, and no other does but a twin" (number: codes.Number) {
  code = codes.from_number(number)
  twins = codes.twins_of(code)
  for typed in slips_of(code) {
    expect fitting_codes(typed).filter(other => not twins.has(other)) == [code]
  }
}

test "of all 256 bytes, just letters, digits and the question mark count" {
  counting = "0123456789ABCDEFGHIJKLMNOPQRSTUVWXYZabcdefghijklmnopqrstuvwxyz?"
  for byte in 0..256 {
    // If the byte counts, that's two extra characters.
    found = fitting_codes(concat([[u8(byte)], "9RK5HY9MM", [u8(byte)]]))
    expect found.is_empty() == counting.has(u8(byte))
  }
}

test "the code that RESOLVE reads fits too, whichever byte is wrong" {
  for code in ["9RK5HY9MM", "9rk-5hy 9mm", "9RK\u{e9}HY9MM"] {
    for at in 0..code.size {
      for byte in 0..256 {
        typed = concat([code.bytes[..at], [u8(byte)], code.bytes[at + 1..]])
        if typos.meant_by(typed) is some(meant) { expect fitting_codes(typed).has(meant.code) }
      }
    }
  }
}

// ## Against a plain model

// The five rows of README.md's table of slips, each in the plainest code that says it.
fn plainly_fits(typed: [u8], code: Code) -> Bool {
  text = typed.upper_ascii().filter(byte => byte is 'A'..='Z' | '0'..='9' | '?')
  places = List.filled_by(9, at => at)
  if text.size == 8 {
    return places.any(at => concat([code[..at], code[at + 1..]]) == text)
  }

  if text.size == 10 {
    return (places + [9]).any(at => concat([code[..at], [text[at]], code[at..]]) == text)
  }

  if text.size != 9 { return false }
  match places.filter(at => text[at] != code[at]) {
    [] | [_] => true
    [i, j] => (j == i + 1 and text[i] == code[j] and text[j] == code[i])
      or [i, j].all(at => not "23456789FHKLMRWXY".has(text[at]))
    else => false
  }
}

type Place = Int where 0 <= it < 12
type Keystroke = Int where 0 <= it < 8
type Slip = wrong(Place, Keystroke) | missing(Place) | extra(Place, Keystroke) | swapped(Place)
type Slips = List<Slip> where it.size <= 3

const keystrokes = "2Mx?Sn-\t"

test "after any few slips, the codes that fit are the model's" (
  number: codes.Number,
  slips: Slips,
) {
  code = codes.from_number(number)
  var typed = copy code[..]
  for slip in slips {
    match slip {
      :wrong(at, key) => typed[at % typed.size] = keystrokes[key]
      :missing(at) => _ = typed.remove(at % typed.size)
      :extra(at, key) => typed.insert(at % (typed.size + 1), keystrokes[key])
      :swapped(at) => typed.swap(at % (typed.size - 1), at % (typed.size - 1) + 1)
    }
  }

  found = fitting_codes(typed)
  expect found.all(other => plainly_fits(typed, other))
  for other in codes.twins_of(code) + [code] {
    expect found.has(other) == plainly_fits(typed, other)
  }
}
