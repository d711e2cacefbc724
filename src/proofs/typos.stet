// Why the bytes that `read` works on stand for the characters that were typed.
part of typos

spec fn as_byte(point: Int) -> u8 {
  if 0 <= point < 0x80 { u8(point) } else { '?' }
}

proof fn ascii_is_a_character_a_byte(typed: [u8]) {
  claim if every byte in typed { byte < 0x80 } {
    is_utf8(typed) and utf8_chars(typed) == typed.map(byte => Int(byte))
  }

  if typed.size > 0 { ascii_is_a_character_a_byte(typed[1..]) }
}

proof fn separators_stay_put(all: [Int]) {
  claim all.map(point => as_byte(point)).filter(byte => byte is not ' ' | '-')
    == all.filter(point => not is_separator(point)).map(point => as_byte(point))
}

proof fn mistakes_are_differences(points: [Int], characters: Characters, code: Code) {
  require points.size == length
  require every i in 0..length { characters[i] == as_byte(points[i]).upper_ascii() }
  claim range_list(0, 9).count(i => not is_right(points[i], code[i])) == distance(code, characters)

  prove every i in 0..length { is_right(points[i], code[i]) == (characters[i] == code[i]) }
}
