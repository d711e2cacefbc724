// Why the bytes that `read` works on stand for the characters that were typed.
part of typos

spec fn as_byte(point: Int) -> u8 {
  if 0 <= point < 0x80 { u8(point) } else { '?' }
}

proof fn ascii_is_a_character_a_byte(typed: [u8]) {
  claim if every byte in typed { byte < 0x80 } {
    is_utf8(typed) and utf8_chars(typed) == typed.map(byte => Int(byte))
  }

  if typed.size > 0 { ascii_is_a_character_a_byte(typed[1..]) }
}

proof fn separators_stay_put(all: [Int]) {
  claim all.map(point => as_byte(point)).filter(byte => byte is not ' ' | '-')
    == all.filter(point => not is_separator(point)).map(point => as_byte(point))
  claim all.map(point => as_byte(point)).count(byte => byte is ' ' | '-')
    == all.size - without_separators(all).size
}

proof fn mistakes_are_differences(points: [Int], characters: Characters, code: Code) {
  require points.size == length
  require every i in 0..length { characters[i] == as_byte(points[i]).upper_ascii() }
  claim range_list(0, 9).count(i => not is_right(points[i], code[i])) == distance(code, characters)

  prove every i in 0..length { is_right(points[i], code[i]) == (characters[i] == code[i]) }
}

proof fn the_groups_spell_the_code(all: [Int], characters: Characters, code: Code) {
  require all.size == 11
  require every i in 0..length { characters[i] == as_byte(all[i + i / 3]).upper_ascii() }
  claim (characters == code) == every i in 0..9 { is_right(all[i + i / 3], code[i]) }

  prove every i in 0..length {
    is_right(all[i + i / 3], code[i]) == (characters[i] == code[i])
  }
}

pub proof fn ungrouping_drops_only_separators(all: [Int]) {
  claim without_separators(ungrouped(all)) == without_separators(all)

  if all.size == 11 {
    prove all == all[..3] + [all[3]] + all[4..7] + [all[7]] + all[8..]
  }
}

// Returns where the separator is.
spec fn only_separator(points: [Int]) -> Int {
  require without_separators(points).size == points.size - 1
  claim 0 <= result < points.size and is_separator(points[result])
  claim without_separators(points) == points[..result] + points[result + 1..]

  prove points == [points[0]] + points[1..]

  if is_separator(points[0]) { 0 } else { 1 + only_separator(points[1..]) }
}

proof fn a_separator_is_a_mistake(points: [Int], gap: Int, code: Code) {
  require points.size == length, 0 <= gap < length, is_separator(points[gap])

  spec mistakes = range_list(0, 9).count(i => not is_right(points[i], code[i]))
  claim mistakes >= 1
  claim if mistakes == 1 {
    every i in 0..length { i == gap or is_right(points[i], code[i]) }
  }

  prove not is_right(points[gap], code[gap])
}

proof fn the_same_eight_make_twins(
  points: [Int],
  first: Code,
  from_first: Int,
  second: Code,
  from_second: Int,
) {
  require 0 <= from_first < length, 0 <= from_second < length, first != second
  require is_all_but_one(points, second, from_second)
  claim if is_all_but_one(points, first, from_first) { codes.are_twins(first, second) }

  if is_all_but_one(points, first, from_first) {
    prove codes.agree_without(first, from_first, second, from_second)
  }
}
