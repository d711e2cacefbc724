// Lets a test choose the code that's drawn next, in place of a random one.
import ./codes { as_code, Code }

// The code's number, which is its first six characters in base 17.
pub fn number_of(code: Code) -> Int {
  var number = 0
  for character in code[..6] {
    number = number * 17 + (codes.alphabet.find(character) else panic("it's not in the alphabet"))
  }

  number
}

pub fn draw_next(code: Str) {
  Random.bytes.answer_next(copy u64(number_of(as_code(code))).le_bytes()[..])
}

// The same for a running server, whose store first draws a seed for the change.
pub fn issue_next(code: Str) {
  Random.bytes.answer_next(List.filled(16, u8(0)))
  draw_next(code)
}
