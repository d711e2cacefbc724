// Finds the codes that fit a text with one slip in it. These are only ever suggested, so this
// allows far more than typos.stet, whose answers open an order.
part proofs/slips

import ./codes { alphabet, Characters, Code, length }
import ./typos

// Returns every code that fits, issued or not, once each and in ASCII order.
pub fn fitting_codes(typed: [u8]) -> List<Code> {
  claim every code: Code { result.has(code) == fits(typed, code) }
  claim is_in_ascii_order(result)

  characters = read(typed)
  var found: List<Code> = match characters {
    [_, _, _, _, _, _, _, _] => put_one_in(characters)
    [a, b, c, d, e, f, x, y, z] => {
      nine: Characters = [a, b, c, d, e, f, x, y, z]
      correct_one(nine) + swap_back(nine) + fill_blanks(nine)
    }
    [_, _, _, _, _, _, _, _, _, _] => take_one_out(characters)
    else => []
  }

  // A character that's next to its double is missing, or extra, in either place.
  found.sort()
  found.dedup()
  found
}

// Returns the characters that count, in upper case.
fn read(typed: [u8]) -> List<u8> {
  claim result == counted(typed)

  typed
    .filter(byte => byte.is_letter() or byte.is_digit() or byte == '?')
    .map(byte => byte.upper_ascii())
}

fn put_one_in(eight: [u8]) -> List<Code> {
  require eight.size == length - 1
  claim every code: Code { result.has(code) == has_one_missing(eight, code) }

  var found = List<Code>()
  for gap in 0..length {
    var spread: Characters = [0; length]
    for i, character in eight { spread[codes.skipping(gap, i)] = character }
    prove every code: Code {
      typos.agree_except_at(code, spread, gap) == is_missing_at(eight, code, gap)
    }

    if typos.correct_at(spread, gap) is some(code) { found.push(code) }
  }

  found
}

fn take_one_out(ten: [u8]) -> List<Code> {
  require ten.size == length + 1
  claim every code: Code { result.has(code) == has_one_extra(ten, code) }

  var found = List<Code>()
  for extra in 0..length + 1 {
    invariant every code: Code {
      found.has(code) == any at in 0..extra { is_extra_at(ten, code, at) }
    }

    var rest: Characters = [0; length]
    for i in 0..length { rest[i] = ten[codes.skipping(extra, i)] }
    if Code.of(rest) is some(code) { found.push(code) }
  }

  found
}

fn correct_one(nine: Characters) -> List<Code> {
  claim every code: Code { result.has(code) == has_at_most_one_wrong(nine, code) }

  if typos.nearest_code(nine) is some(code) { [code] } else { [] }
}

fn swap_back(nine: Characters) -> List<Code> {
  claim every code: Code { result.has(code) == has_a_swap(nine, code) }

  var found = List<Code>()
  for left in 0..length - 1 {
    invariant every code: Code {
      found.has(code) == any at in 0..left { is_swapped_at(nine, code, at) }
    }

    var swapped = nine
    swapped.swap(left, left + 1)
    if Code.of(swapped) is some(code) { found.push(code) }
  }

  found
}

// Only the first and the last blank are filled, so no code is found if there's a third.
fn fill_blanks(nine: Characters) -> List<Code> {
  claim every code: Code { result.has(code) == has_two_blanks(nine, code) }

  first = nine.find_where(character => not alphabet.has(character)) else return []
  last = nine.find_last_where(character => not alphabet.has(character)) else return []
  prove every code: Code {
    has_two_blanks(nine, code) == is_blank_at(nine, code, first, last)
  } by {
    prove every i in 0..9 {
      every j in 0..9 {
        if is_blank_at(nine, code, i, j) { i == first and j == last }
      }
    }
  }

  if first == last { return [] }

  for tried, character in alphabet.bytes {
    invariant every code: Code {
      if is_blank_at(nine, code, first, last) { not alphabet.bytes[..tried].has(code[first]) }
    }

    var filled = nine
    filled[first] = character
    prove every code: Code {
      typos.agree_except_at(code, filled, last)
        == (is_blank_at(nine, code, first, last) and code[first] == character)
    }

    if typos.correct_at(filled, last) is some(code) {
      prove is_blank_at(nine, code, first, last)
      prove every other: Code {
        if is_blank_at(nine, other, first, last) { other == code }
      } by {
        prove codes.distance(code, other) <= 2
        codes.codes_are_apart(code, other)
      }

      return [code]
    }
  }

  prove every code: Code { not is_blank_at(nine, code, first, last) }

  []
}

// ## What the claims mean by a code that fits

// Whether the characters that count are this code, with at most one slip.
pub spec fn fits(typed: [u8], code: Code) -> Bool {
  text = counted(typed)
  has_at_most_one_wrong(text, code)
    or has_one_missing(text, code)
    or has_one_extra(text, code)
    or has_a_swap(text, code)
    or has_two_blanks(text, code)
}

// Each comes before the next, so none is there twice.
pub spec fn is_in_ascii_order(found: [Code]) -> Bool {
  every i in 1..found.size { found[i - 1] < found[i] }
}

spec fn counts(point: Int) -> Bool { point is 'A'..='Z' | 'a'..='z' | '0'..='9' | '?' }

spec fn counted(typed: [u8]) -> [u8] {
  typed.filter(byte => counts(byte)).map(byte => if byte is 'a'..='z' { byte - 32 } else { byte })
}

spec fn has_at_most_one_wrong(text: [u8], code: Code) -> Bool {
  text.size == 9 and range_list(0, 9).count(i => code[i] != text[i]) <= 1
}

spec fn is_missing_at(text: [u8], code: Code, at: Int) -> Bool {
  text.size == 8 and every i in 0..8 { text[i] == codes.without(code, at, i) }
}

spec fn has_one_missing(text: [u8], code: Code) -> Bool {
  any at in 0..9 { is_missing_at(text, code, at) }
}

spec fn is_extra_at(text: [u8], code: Code, at: Int) -> Bool {
  text.size == 10 and every i in 0..9 {
    code[i] == if i < at { text[i] } else { text[i + 1] }
  }
}

spec fn has_one_extra(text: [u8], code: Code) -> Bool {
  any at in 0..10 { is_extra_at(text, code, at) }
}

spec fn is_right_except_at(text: [u8], code: Code, first: Int, second: Int) -> Bool {
  text.size == 9 and every i in 0..9 { i == first or i == second or text[i] == code[i] }
}

spec fn is_swapped_at(text: [u8], code: Code, at: Int) -> Bool {
  0 <= at < 8
    and is_right_except_at(text, code, at, at + 1)
    and text[at] == code[at + 1]
    and text[at + 1] == code[at]
}

spec fn has_a_swap(text: [u8], code: Code) -> Bool {
  any at in 0..8 { is_swapped_at(text, code, at) }
}

spec fn is_blank(character: u8) -> Bool { not "23456789FHKLMRWXY".has(character) }

spec fn is_blank_at(text: [u8], code: Code, first: Int, second: Int) -> Bool {
  0 <= first < second < 9
    and is_right_except_at(text, code, first, second)
    and is_blank(text[first])
    and is_blank(text[second])
}

spec fn has_two_blanks(text: [u8], code: Code) -> Bool {
  any first in 0..9 {
    any second in 0..9 { is_blank_at(text, code, first, second) }
  }
}

// However the two came to fit, even by slips of different kinds.
pub proof fn only_twins_fit_together(typed: [u8], first: Code, second: Code) {
  claim if fits(typed, first) and fits(typed, second) {
    first == second or codes.are_twins(first, second)
  }

  text = counted(typed)
  if fits(typed, first) and fits(typed, second) and first != second {
    if text.size == 8 {
      one_missing_makes_twins(text, first, second)
    } else if text.size == 10 {
      one_extra_makes_twins(text, first, second)
    } else {
      nine_fit_one_code(text, first, second)
    }
  }
}

// The two ways of reading a text differ, but one wrong character is a slip whether or not it
// counts.
pub proof fn a_typo_is_a_slip(typed: [u8], code: Code) {
  require typos.is_typed_with(typed, 0, code) or typos.is_typed_with_one_typo(typed, code)
  claim fits(typed, code)

  all = typos.characters_in(typed)
  decoding_keeps_what_counts(typed)
  if typos.is_typed_with_wrong_separator(typed, code) {
    a_wrong_separator_is_extra_or_skipped(all, counted(typed), code)
  } else {
    ungrouping_keeps_what_counts(all)
    one_typo_is_wrong_or_missing(typos.ungrouped(all), counted(typed), code)
  }
}
