// Finds the codes that fit a text with one slip in it. These are only ever suggested, so this
// allows far more than typos.stet, whose answers open an order.
import ./codes { alphabet, Characters, Code, length }
import ./typos

// Returns every code that fits, issued or not, once each and in ASCII order.
pub fn fitting_codes(typed: [u8]) -> List<Code> {
  characters = read(typed)
  var found: List<Code> = match characters {
    [_, _, _, _, _, _, _, _] => put_one_in(characters)
    [a, b, c, d, e, f, x, y, z] => {
      nine: Characters = [a, b, c, d, e, f, x, y, z]
      correct_one(nine) + swap_back(nine) + fill_blanks(nine)
    }
    [_, _, _, _, _, _, _, _, _, _] => take_one_out(characters)
    else => []
  }

  // A character that's next to its double is missing, or extra, in either place.
  found.sort()
  found.dedup()
  found
}

// Returns the characters that count, in upper case.
fn read(typed: [u8]) -> List<u8> {
  typed
    .filter(byte => byte.is_letter() or byte.is_digit() or byte == '?')
    .map(byte => byte.upper_ascii())
}

fn put_one_in(eight: [u8]) -> List<Code> {
  require eight.size == length - 1

  var found = List<Code>()
  for gap in 0..length {
    var spread: Characters = [0; length]
    for i, character in eight { spread[codes.skipping(gap, i)] = character }
    if typos.correct_at(spread, gap) is some(code) { found.push(code) }
  }

  found
}

fn take_one_out(ten: [u8]) -> List<Code> {
  require ten.size == length + 1

  var found = List<Code>()
  for extra in 0..length + 1 {
    var rest: Characters = [0; length]
    for i in 0..length { rest[i] = ten[codes.skipping(extra, i)] }
    if Code.of(rest) is some(code) { found.push(code) }
  }

  found
}

fn correct_one(nine: Characters) -> List<Code> {
  if typos.nearest_code(nine) is some(code) { [code] } else { [] }
}

fn swap_back(nine: Characters) -> List<Code> {
  var found = List<Code>()
  for left in 0..length - 1 {
    var swapped = nine
    swapped.swap(left, left + 1)
    if Code.of(swapped) is some(code) { found.push(code) }
  }

  found
}

// Only the first and the last blank are filled, so no code is found if there's a third.
fn fill_blanks(nine: Characters) -> List<Code> {
  first = nine.find_where(character => not alphabet.has(character)) else return []
  last = nine.find_last_where(character => not alphabet.has(character)) else return []
  if first == last { return [] }

  for character in alphabet.bytes {
    var filled = nine
    filled[first] = character
    if typos.correct_at(filled, last) is some(code) { return [code] }
  }

  []
}
