// Finds the code that a person meant by what they typed.
import arrays
import ./codes { alphabet, Characters, Code, length }

// Returns the nine characters that were typed, in upper case, or none if there are more or fewer.
pub fn read(typed: [u8]) -> Characters? {
  var characters = one_byte_each(typed)

  // Among just nine characters, a space or a hyphen is a typo, and has to keep its place.
  if characters.size != length { characters.retain(character => character is not ' ' | '-') }
  if characters.size != length { return none }
  arrays.filled_by(position => characters[position].upper_ascii())
}

// A letter such as "é" takes several bytes, but is only one wrong character.
fn one_byte_each(typed: [u8]) -> List<u8> {
  if typed.is_ascii() { return copy typed }
  typed.utf8_lossy()
    .char_list()
    .map(character => if Int(character) < 0x80 { u8(Int(character)) } else { '?' })
}

// Returns the code that differs from these characters in at most one position, if there is one.
pub fn nearest_code(typed: Characters) -> Code? {
  for position in 0..length {
    for character in alphabet.bytes {
      var candidate = typed
      candidate[position] = character
      if Code.of(candidate) is some(code) { return code }
    }
  }

  none
}
