// Finds the code that a person meant by what they typed.
part proofs/typos

import ./codes { alphabet, Characters, Code, distance, length, Position }

pub data Meant { code: Code, is_repaired: Bool }

// Returns the code that this text stands for, issued or not, if it has at most one typo.
pub fn meant_by(typed: [u8]) -> Meant? {
  claim every code: Code {
    (result == Meant { code, is_repaired: false }) == is_typed_with(typed, 0, code)
  }

  claim every code: Code {
    (result == Meant { code, is_repaired: true }) == is_typed_with_one_typo(typed, code)
  }

  claim every code: Code {
    if is_typed_with(typed, 2, code) { result is none }
  }

  Reading { characters, has_wrong_separator } = try read(typed)

  // A wrong separator uses up the one repair, since a second could reach another code.
  code = try if has_wrong_separator { Code.of(characters) } else { nearest_code(characters) }
  Meant { code, is_repaired: has_wrong_separator or code != characters }
}

// The nine characters that stand for a code's, in upper case.
data Reading { characters: Characters, has_wrong_separator: Bool }

// Returns none if there are more or fewer than nine.
fn read(typed: [u8]) -> Reading? {
  claim (result is some(reading) and not reading.has_wrong_separator) == has_nine_characters(typed)
  claim every code: Code {
    if result is some(reading) and not reading.has_wrong_separator {
      is_typed_with(typed, distance(code, reading.characters), code)
    }
  } by {
    if result is some(reading) and not reading.has_wrong_separator {
      mistakes_are_differences(ungrouped(characters_in(typed)), reading.characters, code)
    }
  }

  claim every code: Code {
    (result == Reading { characters: code, has_wrong_separator: true })
      == is_typed_with_wrong_separator(typed, code)
  } by {
    a_wrong_separator_makes_ten(typed, code)
    if result is some(reading) and reading.has_wrong_separator {
      the_groups_spell_the_code(characters_in(typed), reading.characters, code)
    }
  }

  var characters = one_byte_each(typed)
  spec all = characters_in(typed)
  proof separators_stay_put(all)

  // Among just nine characters, or in a group of three, a space or a hyphen is a typo, and has to
  // keep its place.
  grouping = grouping_of(characters)
  match grouping {
    :ungrouped => {}
    :threes | :threes_with_wrong_separator => {
      _ = characters.remove(7)
      _ = characters.remove(3)
    }
    :other => characters.retain(character => not is_space_or_hyphen(character))
  }

  has_wrong_separator = grouping is :threes_with_wrong_separator
  prove has_wrong_separator or characters == ungrouped(all).map(point => as_byte(point))

  if characters.size != length { return none }

  var upper: Characters = [0; length]
  for position, character in characters { upper[position] = character.upper_ascii() }

  Reading { characters: upper, has_wrong_separator }
}

type Grouping = ungrouped | threes | threes_with_wrong_separator | other

fn grouping_of(characters: [u8]) -> Grouping {
  if characters.size == length { return :ungrouped }
  if characters.size != length + 2 { return :other }
  match (is_space_or_hyphen(characters[3]), is_space_or_hyphen(characters[7])) {
    (true, true) => :threes
    (false, false) => :other

    // If there's a second one elsewhere, as in "9RK-5H-Y9MM", it was only put in the wrong place.
    _ if characters.count(character => is_space_or_hyphen(character)) > 1 => :other
    else => :threes_with_wrong_separator
  }
}

fn is_space_or_hyphen(character: u8) -> Bool { character is ' ' | '-' }

// A letter such as "é" takes several bytes, but is only one wrong character.
fn one_byte_each(typed: [u8]) -> List<u8> {
  claim result == characters_in(typed).map(point => as_byte(point))

  proof ascii_is_a_character_a_byte(typed)
  if typed.is_ascii() { return copy typed }
  typed.utf8_lossy()
    .char_list()
    .map(character => if Int(character) < 0x80 { u8(Int(character)) } else { '?' })
}

// Returns the code that differs from these characters in at most one position, if there is one.
pub fn nearest_code(typed: Characters) -> Code? {
  claim if result is some(code) { distance(code, typed) <= 1 }
  claim if result is none {
    every code: Code { distance(code, typed) > 1 }
  }

  claim every code: Code {
    if result is some(near) and distance(code, typed) <= 2 { near == code }
  } by {
    if result is some(near) { codes.only_one_is_near(typed, near, code) }
  }

  for position in 0..length {
    invariant every code: Code {
      every done in 0..position { not agree_except_at(code, typed, done) }
    }

    if correct_at(typed, position) is some(code) { return code }
  }

  none
}

// Returns the code that has these characters everywhere but at this position, if there is one.
pub fn correct_at(typed: Characters, position: Position) -> Code? {
  claim if result is some(code) { agree_except_at(code, typed, position) }
  claim every code: Code {
    if agree_except_at(code, typed, position) { result == code }
  } by {
    if result is some(found) { codes.codes_are_apart(found, code) }
  }

  for tried, character in alphabet.bytes {
    invariant every code: Code {
      if agree_except_at(code, typed, position) { not alphabet.bytes[..tried].has(code[position]) }
    }

    var candidate = typed
    candidate[position] = character
    if Code.of(candidate) is some(code) { return code }
  }

  none
}

pub spec fn agree_except_at(code: Code, typed: Characters, position: Int) -> Bool {
  every i in 0..length { i == position or code[i] == typed[i] }
}

// ## What the claims mean by a wrong character

// The code points of the text. Bytes that aren't UTF-8 count as U+FFFD.
pub spec fn characters_in(typed: [u8]) -> [Int] { utf8_chars(typed.utf8_lossy()) }

spec fn is_separator(point: Int) -> Bool { point == ' ' or point == '-' }

pub spec fn without_separators(all: [Int]) -> [Int] { all.filter(point => not is_separator(point)) }

// The characters that stand for a code's, without the separators between groups.
pub spec fn ungrouped(all: [Int]) -> [Int] {
  if all.size == 9 { return all }
  if all.size == 11 and is_separator(all[3]) and is_separator(all[7]) {
    return all[..3] + all[4..7] + all[8..]
  }

  without_separators(all)
}

pub spec fn has_nine_characters(typed: [u8]) -> Bool { ungrouped(characters_in(typed)).size == 9 }

pub spec fn is_right(point: Int, meant: u8) -> Bool {
  point == meant or ('A' <= meant <= 'Z' and point == meant + 32)
}

// Whether this is the code, in either case and maybe in groups, with exactly that many of its
// characters wrong.
pub spec fn is_typed_with(typed: [u8], wrong: Int, code: Code) -> Bool {
  points = ungrouped(characters_in(typed))
  points.size == 9 and range_list(0, 9).count(i => not is_right(points[i], code[i])) == wrong
}

// Whether this is the code in three groups of three, in either case, with a space or a hyphen
// between two of the groups and any other character between the other two.
pub spec fn is_typed_with_wrong_separator(typed: [u8], code: Code) -> Bool {
  all = characters_in(typed)
  all.size == 11
    and is_separator(all[3]) != is_separator(all[7])
    and every i in 0..9 { is_right(all[i + i / 3], code[i]) }
}

// Whether just one of the characters that were typed is wrong, be it the code's or a separator.
pub spec fn is_typed_with_one_typo(typed: [u8], code: Code) -> Bool {
  is_typed_with(typed, 1, code) or is_typed_with_wrong_separator(typed, code)
}

spec fn is_all_but_one(points: [Int], code: Code, left_out: Int) -> Bool {
  points.size == 8 and every i in 0..8 { is_right(points[i], codes.without(code, left_out, i)) }
}

// Whether this is the code with one character left out, in either case, and with any number of
// spaces and hyphens anywhere.
pub spec fn is_typed_with_one_missing(typed: [u8], code: Code) -> Bool {
  any left_out in 0..9 {
    is_all_but_one(without_separators(characters_in(typed)), code, left_out)
  }
}

// So it can't also be a code with characters wrong or missing.
pub proof fn a_wrong_separator_makes_ten(typed: [u8], code: Code) {
  claim if is_typed_with_wrong_separator(typed, code) {
    without_separators(characters_in(typed)).size == 10 and not has_nine_characters(typed)
  }
}

// Such a text can only be taken for a twin of the code that was meant.
pub proof fn only_a_twin_is_near(typed: [u8], meant: Code, other: Code) {
  claim if is_typed_with_one_missing(typed, meant) {
    not is_typed_with(typed, 0, other)
      and if is_typed_with(typed, 1, other) { other == meant or codes.are_twins(meant, other) }
  }

  all = characters_in(typed)
  points = ungrouped(all)
  if is_typed_with_one_missing(typed, meant) and points.size == 9 {
    // One of the nine is a separator, so the other eight are all right for the other code too.
    ungrouping_drops_only_separators(all)
    gap = only_separator(points)
    a_separator_is_a_mistake(points, gap, other)
    if is_typed_with(typed, 1, other) and other != meant {
      prove every left_out in 0..9 {
        if is_all_but_one(without_separators(all), meant, left_out) {
          codes.are_twins(meant, other)
        }
      } by {
        the_same_eight_make_twins(without_separators(all), meant, left_out, other, gap)
      }
    }
  }
}
