// Why only twins fit the same text.
part of slips

proof fn one_missing_makes_twins(text: [u8], first: Code, second: Code) {
  require first != second, has_one_missing(text, first), has_one_missing(text, second)
  claim codes.are_twins(first, second)

  prove every i in 0..9 {
    every j in 0..9 {
      if is_missing_at(text, first, i) and is_missing_at(text, second, j) {
        codes.agree_without(first, i, second, j)
      }
    }
  }
}

// Both are left with the same eight, once each loses the character that's extra for the other.
proof fn one_extra_makes_twins(text: [u8], first: Code, second: Code) {
  require first != second, has_one_extra(text, first), has_one_extra(text, second)
  claim codes.are_twins(first, second)

  prove every i in 0..10 {
    every j in 0..10 {
      if is_extra_at(text, first, i) and is_extra_at(text, second, j) {
        codes.are_twins(first, second)
      }
    }
  } by {
    if i < j { prove codes.agree_without(first, j - 1, second, i) }
    if j < i { prove codes.agree_without(first, j, second, i - 1) }
    prove i != j
  }
}

spec fn mistakes(text: [u8], code: Code) -> Int {
  require text.size == 9

  range_list(0, 9).count(i => code[i] != text[i])
}

// Two slips differ in at most three positions, which no two codes do, unless both are swaps.
proof fn nine_fit_one_code(text: [u8], first: Code, second: Code) {
  require text.size == 9
  require has_at_most_one_wrong(text, first)
    or has_a_swap(text, first)
    or has_two_blanks(text, first)
  require has_at_most_one_wrong(text, second)
    or has_a_swap(text, second)
    or has_two_blanks(text, second)
  claim first == second

  codes.codes_are_apart(first, second)
  two_mistakes_at_most(text, first)
  two_mistakes_at_most(text, second)
  mistakes_bound_the_distance(text, first, second)
  if has_two_blanks(text, first) {
    blanks_are_the_only_mistakes(text, first, second)
  } else if has_two_blanks(text, second) {
    blanks_are_the_only_mistakes(text, second, first)
    codes.codes_are_apart(second, first)
  } else if has_a_swap(text, first) and has_a_swap(text, second) {
    prove every i in 0..8 {
      every j in 0..8 {
        if is_swapped_at(text, first, i) and is_swapped_at(text, second, j) { first == second }
      }
    } by {
      two_swaps_give_one_code(text, first, i, second, j)
    }
  }
}

proof fn two_mistakes_at_most(text: [u8], code: Code) {
  require text.size == 9
  claim if has_a_swap(text, code) or has_two_blanks(text, code) { mistakes(text, code) <= 2 }

  prove every i in 0..9 {
    every j in 0..9 {
      if is_right_except_at(text, code, i, j) { mistakes(text, code) <= 2 }
    }
  }
}

proof fn mistakes_bound_the_distance(text: [u8], first: Code, second: Code) {
  require text.size == 9
  claim codes.distance(first, second) <= mistakes(text, first) + mistakes(text, second)
}

// A blank is wrong for every code.
proof fn blanks_are_the_only_mistakes(text: [u8], first: Code, second: Code) {
  require text.size == 9, has_two_blanks(text, first), mistakes(text, second) <= 2
  claim codes.distance(first, second) <= 2

  prove every i in 0..9 {
    if first[i] != text[i] { second[i] != text[i] }
  }

  prove mistakes(text, first) >= 2
}

proof fn two_swaps_give_one_code(text: [u8], first: Code, i: Int, second: Code, j: Int) {
  require is_swapped_at(text, first, i), is_swapped_at(text, second, j)
  claim first == second

  if i + 1 < j {
    codes.no_code_is_two_swaps_away(first, second, i, j)
  } else if j + 1 < i {
    codes.no_code_is_two_swaps_away(first, second, j, i)
  } else {
    prove codes.distance(first, second) <= 3
    codes.codes_are_apart(first, second)
  }
}
