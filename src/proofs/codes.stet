// Why codes are far apart. The checks are linear, so the differences between two codes' digits pass
// them too, and no one, two or three differences can.
part of codes

spec fn difference(first: Code, second: Code, position: Int) -> Int {
  require 0 <= position < length
  claim -base < result < base
  claim (result == 0) == (first[position] == second[position])

  digit_of(first[position]) - digit_of(second[position])
}

spec fn differences(first: Code, second: Code) -> [Int; length] {
  [
    difference(first, second, 0),
    difference(first, second, 1),
    difference(first, second, 2),
    difference(first, second, 3),
    difference(first, second, 4),
    difference(first, second, 5),
    difference(first, second, 6),
    difference(first, second, 7),
    difference(first, second, 8),
  ]
}

proof fn three_changes_break_a_check(d: [Int; length]) {
  require every i in 0..length { -base < d[i] < base }
  require (d[0] + d[1] + d[2] + d[3] + d[4] + d[5] - d[6]) % base == 0
  require (d[0] + 2 * d[1] + 3 * d[2] + 4 * d[3] + 5 * d[4] + 6 * d[5] - d[7]) % base == 0
  require (d[0] + 4 * d[1] + 9 * d[2] + 16 * d[3] + 25 * d[4] + 36 * d[5] - d[8]) % base == 0
  require range_list(0, length).count(i => d[i] != 0) <= 3
  claim every i in 0..length { d[i] == 0 }
}

proof fn two_swaps_break_a_check(d: [Int; length], i: Int, j: Int) {
  require every k in 0..length { -base < d[k] < base }
  require (d[0] + d[1] + d[2] + d[3] + d[4] + d[5] - d[6]) % base == 0
  require (d[0] + 2 * d[1] + 3 * d[2] + 4 * d[3] + 5 * d[4] + 6 * d[5] - d[7]) % base == 0
  require (d[0] + 4 * d[1] + 9 * d[2] + 16 * d[3] + 25 * d[4] + 36 * d[5] - d[8]) % base == 0
  require 0 <= i, i + 1 < j < length - 1, d[i] == -d[i + 1], d[j] == -d[j + 1]
  require every k in 0..length { i <= k <= i + 1 or j <= k <= j + 1 or d[k] == 0 }
  claim every k in 0..length { d[k] == 0 }
}

proof fn triangle_inequality(first: Characters, between: Characters, second: Characters) {
  claim distance(first, second) <= distance(first, between) + distance(second, between)
}

// ## Why `twins_of` finds every twin

spec fn has_digits_except_at(code: Code, digits: Digits, gap: Position) -> Bool {
  every i in 0..length { i == gap or digit_of(code[i]) == digits[i] }
}

// The list has only twins, and all of those that come before this step of the search.
spec fn has_twins_so_far(twins: [Code], code: Code, left_out: Int, gap: Int) -> Bool {
  (every twin in twins { are_twins(code, twin) }) and every other: Code {
    every i in 0..length {
      every j in 0..length {
        if (i < left_out or (i == left_out and j < gap))
            and other != code
            and agree_without(code, i, other, j) {
          twins.has(other)
        }
      }
    }
  }
}

proof fn digits_agree(code: Code, left_out: Position, moved: Digits, other: Code, gap: Position) {
  require every i in 0..length - 1 {
    moved[skipping(gap, i)] == digit_of(without(code, left_out, i))
  }

  claim has_digits_except_at(other, moved, gap) == agree_without(code, left_out, other, gap)
}
