// Why only twins fit the same text, and why the code that a text resolves to fits it.
part of slips

proof fn one_missing_makes_twins(text: [u8], first: Code, second: Code) {
  require first != second, has_one_missing(text, first), has_one_missing(text, second)
  claim codes.are_twins(first, second)
}

// Both are left with the same eight, once each loses the character that's extra for the other.
proof fn one_extra_makes_twins(text: [u8], first: Code, second: Code) {
  require first != second, has_one_extra(text, first), has_one_extra(text, second)
  claim codes.are_twins(first, second)

  prove every i in 0..10 {
    every j in 0..10 {
      if is_extra_at(text, first, i) and is_extra_at(text, second, j) {
        codes.are_twins(first, second)
      }
    }
  } by {
    if i < j { prove codes.agree_without(first, j - 1, second, i) }
    if j < i { prove codes.agree_without(first, j, second, i - 1) }
  }
}

spec fn mistakes(text: [u8], code: Code) -> Int {
  require text.size == 9

  range_list(0, 9).count(i => code[i] != text[i])
}

// Two slips differ in at most three positions, which no two codes do, unless both are swaps.
proof fn nine_fit_one_code(text: [u8], first: Code, second: Code) {
  require text.size == 9
  require has_at_most_one_wrong(text, first)
    or has_a_swap(text, first)
    or has_two_blanks(text, first)
  require has_at_most_one_wrong(text, second)
    or has_a_swap(text, second)
    or has_two_blanks(text, second)
  claim first == second

  codes.codes_are_apart(first, second)
  two_mistakes_at_most(text, first)
  two_mistakes_at_most(text, second)
  mistakes_bound_the_distance(text, first, second)
  if has_two_blanks(text, first) {
    blanks_are_the_only_mistakes(text, first, second)
  } else if has_two_blanks(text, second) {
    // The same, the other way round.
    blanks_are_the_only_mistakes(text, second, first)
  } else if has_a_swap(text, first) and has_a_swap(text, second) {
    prove every i in 0..8 {
      every j in 0..8 {
        if is_swapped_at(text, first, i) and is_swapped_at(text, second, j) { first == second }
      }
    } by {
      two_swaps_give_one_code(text, first, i, second, j)
    }
  }
}

proof fn two_mistakes_at_most(text: [u8], code: Code) {
  require text.size == 9
  claim if has_a_swap(text, code) or has_two_blanks(text, code) { mistakes(text, code) <= 2 }
}

proof fn mistakes_bound_the_distance(text: [u8], first: Code, second: Code) {
  require text.size == 9
  claim codes.distance(first, second) <= mistakes(text, first) + mistakes(text, second)
}

// A blank is wrong for every code.
proof fn blanks_are_the_only_mistakes(text: [u8], first: Code, second: Code) {
  require text.size == 9, has_two_blanks(text, first), mistakes(text, second) <= 2
  claim codes.distance(first, second) <= 2

  prove every i in 0..9 {
    if first[i] != text[i] { second[i] != text[i] }
  }

  prove mistakes(text, first) >= 2
}

proof fn two_swaps_give_one_code(text: [u8], first: Code, i: Int, second: Code, j: Int) {
  require is_swapped_at(text, first, i), is_swapped_at(text, second, j)
  claim first == second

  if i + 1 < j {
    codes.no_code_is_two_swaps_away(first, second, i, j)
  } else if j + 1 < i {
    codes.no_code_is_two_swaps_away(first, second, j, i)
  } else {
    prove codes.distance(first, second) <= 3
    codes.codes_are_apart(first, second)
  }
}

// ## Why a typo is a slip

// As `counted`, but of a text's code points.
spec fn counted_points(points: [Int]) -> [u8] {
  points.filter(point => counts(point)).map(point => upper(point))
}

spec fn upper(point: Int) -> u8 {
  if point is 'a'..='z' { u8(point - 32) } else if counts(point) { u8(point) } else { 0 }
}

proof fn counting_joins(first: [Int], second: [Int]) {
  claim counted_points(first + second) == counted_points(first) + counted_points(second)
}

// The first character, even a malformed one, counts as its bytes do.
proof fn one_character_counts_alike(typed: [u8], character: [u8]) {
  require typed.size > 0
  require character
    == if utf8_whole(typed, 0) { typed[..utf8_first_size(typed)] } else { "\u{fffd}".bytes }
  claim is_utf8(character)
  claim counted_points(utf8_chars(character)) == counted(typed[..utf8_first_size(typed)])

  if typed[0] < 128 { prove utf8_chars(character) == [Int(typed[0])] }
}

proof fn decoding_keeps_what_counts(typed: [u8]) {
  decreases typed.size
  claim counted_points(typos.characters_in(typed)) == counted(typed)

  if typed.size > 0 {
    size = utf8_first_size(typed)
    first = if utf8_whole(typed, 0) { typed[..size] } else { "\u{fffd}".bytes }
    rest = typed[size..]
    utf8_lossy_step(typed)
    one_character_counts_alike(typed, first)
    decoding_keeps_what_counts(rest)
    counting_joins(utf8_chars(first), typos.characters_in(rest))
  }
}

proof fn separators_never_count(all: [Int]) {
  claim counted_points(typos.without_separators(all)) == counted_points(all)
}

proof fn ungrouping_keeps_what_counts(all: [Int]) {
  claim counted_points(typos.ungrouped(all)) == counted_points(all)

  typos.ungrouping_drops_only_separators(all)
  separators_never_count(all)
}

proof fn all_of_them_count(points: [Int]) {
  require every point in points { counts(point) }
  claim counted_points(points) == points.map(point => upper(point))
}

proof fn one_typo_is_wrong_or_missing(points: [Int], text: [u8], code: Code) {
  require points.size == 9, text == counted_points(points)
  require range_list(0, 9).count(i => not typos.is_right(points[i], code[i])) <= 1
  claim has_at_most_one_wrong(text, code) or has_one_missing(text, code)

  prove every i in 0..9 {
    if typos.is_right(points[i], code[i]) { counts(points[i]) and upper(points[i]) == code[i] }
  }

  if points.find_where(point => not counts(point)) is some(at) {
    prove not typos.is_right(points[at], code[at])
    prove every i in 0..9 { i == at or typos.is_right(points[i], code[i]) }
    rest = points[..at] + points[at + 1..]
    prove points == points[..at] + [points[at]] + points[at + 1..]
    prove text == counted_points(rest)
    all_of_them_count(rest)
    prove is_missing_at(text, code, at)
  } else {
    all_of_them_count(points)
    prove every i in 0..9 {
      if code[i] != text[i] { not typos.is_right(points[i], code[i]) }
    }

    prove has_at_most_one_wrong(text, code)
  }
}

proof fn a_wrong_separator_is_extra_or_skipped(all: [Int], text: [u8], code: Code) {
  require all.size == 11, text == counted_points(all), not counts(all[3]) or not counts(all[7])
  require every i in 0..9 { typos.is_right(all[i + i / 3], code[i]) }
  claim has_at_most_one_wrong(text, code) or has_one_extra(text, code)

  prove every i in 0..9 { counts(all[i + i / 3]) and upper(all[i + i / 3]) == code[i] }

  all_of_them_count(all[..3])
  all_of_them_count(all[4..7])
  all_of_them_count(all[8..])
  prove text
    == code[..3] + counted_points([all[3]]) + code[3..6] + counted_points([all[7]]) + code[6..]
  if counts(all[3]) {
    prove is_extra_at(text, code, 3)
  } else if counts(all[7]) {
    prove is_extra_at(text, code, 6)
  } else {
    // Neither counts, so the text is the code itself.
    prove text == code[..]
  }
}
