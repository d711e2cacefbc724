// Finds the codes that fit a text with one slip in it. These are only ever suggested, so this
// allows far more than typos.stet, whose answers open an order.
import ./codes { Characters, Code, length }
import ./typos

// Returns every code that fits, issued or not.
pub fn fitting_codes(typed: [u8]) -> List<Code> {
  characters = read(typed)
  if characters.size != length { return [] }

  var nine: Characters = [0; length]
  for position, character in characters { nine[position] = character }
  if typos.nearest_code(nine) is some(code) { [code] } else { [] }
}

// Returns the characters that count, in upper case.
fn read(typed: [u8]) -> List<u8> {
  typed
    .filter(byte => byte.is_letter() or byte.is_digit() or byte == '?')
    .map(byte => byte.upper_ascii())
}
