// Finds the code that a person meant by what they typed.
part proofs/typos

import ./codes { alphabet, Characters, Code, distance, length }

// Returns the nine characters that were typed, in upper case, or none if there are more or fewer.
pub fn read(typed: [u8]) -> Characters? {
  claim (result is not none) == has_nine_characters(typed)
  claim every code: Code {
    if result is some(characters) { is_typed_with(typed, distance(code, characters), code) }
  } by {
    if result is some(characters) {
      mistakes_are_differences(ungrouped(characters_in(typed)), characters, code)
    }
  }

  var characters = one_byte_each(typed)
  spec all = characters_in(typed)

  // Among just nine characters, or in a group of three, a space or a hyphen is a typo, and has to
  // keep its place.
  if characters is [a, b, c, ' ' | '-', d, e, f, ' ' | '-', x, y, z] {
    characters = [a, b, c, d, e, f, x, y, z]
  } else if characters.size != length {
    characters.retain(character => character is not ' ' | '-')
  }

  prove characters == ungrouped(all).map(point => as_byte(point)) by { separators_stay_put(all) }
  if characters.size != length { return none }

  var upper: Characters = [0; length]
  for position, character in characters { upper[position] = character.upper_ascii() }

  upper
}

// A letter such as "é" takes several bytes, but is only one wrong character.
fn one_byte_each(typed: [u8]) -> List<u8> {
  claim result == characters_in(typed).map(point => as_byte(point))

  proof ascii_is_a_character_a_byte(typed)
  if typed.is_ascii() { return copy typed }
  typed.utf8_lossy()
    .char_list()
    .map(character => if Int(character) < 0x80 { u8(Int(character)) } else { '?' })
}

// Returns the code that differs from these characters in at most one position, if there is one.
pub fn nearest_code(typed: Characters) -> Code? {
  claim if result is some(code) { distance(code, typed) <= 1 }
  claim if result is none {
    every code: Code { distance(code, typed) > 1 }
  }

  claim every code: Code {
    if result is some(near) and distance(code, typed) <= 2 { near == code }
  } by {
    if result is some(near) { codes.only_one_is_near(typed, near, code) }
  }

  for position in 0..length {
    invariant every code: Code {
      every done in 0..position { not agree_except_at(code, typed, done) }
    }

    for tried, character in alphabet.bytes {
      invariant every code: Code {
        if agree_except_at(code, typed, position) {
          not alphabet.bytes[..tried].has(code[position])
        }
      }

      var candidate = typed
      candidate[position] = character
      if Code.of(candidate) is some(code) { return code }
    }
  }

  none
}

spec fn agree_except_at(code: Code, typed: Characters, position: Int) -> Bool {
  every i in 0..length { i == position or code[i] == typed[i] }
}

// ## What the claims mean by a wrong character

// The code points of the text. Bytes that aren't UTF-8 count as U+FFFD.
spec fn characters_in(typed: [u8]) -> [Int] { utf8_chars(typed.utf8_lossy()) }

spec fn is_separator(point: Int) -> Bool { point == ' ' or point == '-' }

// The characters that stand for a code's, without the separators between groups.
spec fn ungrouped(all: [Int]) -> [Int] {
  if all.size == 9 { return all }
  if all.size == 11 and is_separator(all[3]) and is_separator(all[7]) {
    return all[..3] + all[4..7] + all[8..]
  }

  all.filter(point => not is_separator(point))
}

pub spec fn has_nine_characters(typed: [u8]) -> Bool { ungrouped(characters_in(typed)).size == 9 }

spec fn is_right(point: Int, meant: u8) -> Bool {
  point == meant or ('A' <= meant <= 'Z' and point == meant + 32)
}

// Whether this is the code, in either case and maybe in groups, with exactly that many of its
// characters wrong.
pub spec fn is_typed_with(typed: [u8], wrong: Int, code: Code) -> Bool {
  points = ungrouped(characters_in(typed))
  points.size == 9 and range_list(0, 9).count(i => not is_right(points[i], code[i])) == wrong
}
