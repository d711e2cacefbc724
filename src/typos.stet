// Finds the code that a person meant by what they typed.
import ./codes { alphabet, Characters, Code, distance, length }

// Returns the nine characters that were typed, in upper case, or none if there are more or fewer.
pub fn read(typed: [u8]) -> Characters? {
  claim if typed.size == length and typed.is_ascii() {
    result is some(characters) and every i in 0..length { characters[i] == typed[i].upper_ascii() }
  }

  var characters = one_byte_each(typed)

  // Among just nine characters, a space or a hyphen is a typo, and has to keep its place.
  if characters.size != length { characters.retain(character => character is not ' ' | '-') }
  if characters.size != length { return none }

  var upper: Characters = [0; length]
  for position, character in characters { upper[position] = character.upper_ascii() }

  upper
}

// A letter such as "é" takes several bytes, but is only one wrong character.
fn one_byte_each(typed: [u8]) -> List<u8> {
  if typed.is_ascii() { return copy typed }
  typed.utf8_lossy()
    .char_list()
    .map(character => if Int(character) < 0x80 { u8(Int(character)) } else { '?' })
}

// Returns the code that differs from these characters in at most one position, if there is one.
pub fn nearest_code(typed: Characters) -> Code? {
  claim if result is some(code) { distance(code, typed) <= 1 }
  claim if result is none {
    every code: Code { distance(code, typed) > 1 }
  }

  claim every code: Code {
    if result is some(near) and distance(code, typed) <= 2 { near == code }
  } by {
    if result is some(near) { codes.only_one_is_near(typed, near, code) }
  }

  for position in 0..length {
    invariant every code: Code {
      every done in 0..position { not agree_except_at(code, typed, done) }
    }

    for tried, character in alphabet.bytes {
      invariant every code: Code {
        if agree_except_at(code, typed, position) {
          not alphabet.bytes[..tried].has(code[position])
        }
      }

      var candidate = typed
      candidate[position] = character
      if Code.of(candidate) is some(code) { return code }
    }
  }

  none
}

spec fn agree_except_at(code: Code, typed: Characters, position: Int) -> Bool {
  every i in 0..length { i == position or code[i] == typed[i] }
}

// Whether `typed` is nine ASCII characters, of which at most `limit` aren't the code's.
pub spec fn is_within(typed: [u8], limit: Int, code: Code) -> Bool {
  typed.size == length
    and (every byte in typed { byte < 0x80 })
    and range_list(0, length).count(i => typed[i].upper_ascii() != code[i]) <= limit
}
