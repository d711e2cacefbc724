// What a code is. It has six free characters, and then three check characters that are worked out
// from those. The checks keep all possible codes apart, position by position. They don't keep two
// codes from being twins, so a new one's twins have to be looked up.
part proofs/codes

// This leaves out the vowels, the look-alikes (0 O Q, 1 I, Z for 2, S for 5, G for 6, B for 8), and
// the letters that sound like another character (C D P T V like 3, J like K, N like M). Saved codes
// have to stay valid, so neither this nor the checks can be changed.
pub const alphabet = "23456789FHKLMRWXY"

// The alphabet's size. The checks only work because it's prime.
const base = 17

pub const length = 9

// How many codes there are.
pub const count = base * base * base * base * base * base

pub type Characters = [u8; length]
pub type Code = Characters where is_code(it)
pub type Number = Int where 0 <= it < count

// A character's place in the alphabet.
type Digit = Int where 0 <= it < base

fn digit_of(character: u8) -> Digit {
  require alphabet.has(character)
  claim alphabet[result] == character
  claim every digit in 0..base {
    if alphabet[digit] == character { result == digit }
  }

  Digit(alphabet.find(character) else panic("the character is in the alphabet"))
}

// The weights are the powers 0, 1 and 2 of each position, much as in a Reed-Solomon code.
fn check_digits(free: [Digit; 6]) -> [Digit; 3] {
  [a, b, c, d, e, f] = free
  [
    (a + b + c + d + e + f) % base,
    (a + 2 * b + 3 * c + 4 * d + 5 * e + 6 * f) % base,
    (a + 4 * b + 9 * c + 16 * d + 25 * e + 36 * f) % base,
  ]
}

fn is_code(characters: Characters) -> Bool {
  if not characters.all(character => alphabet.has(character)) { return false }
  [a, b, c, d, e, f, x, y, z] = characters
  free = [digit_of(a), digit_of(b), digit_of(c), digit_of(d), digit_of(e), digit_of(f)]
  check_digits(free) == [digit_of(x), digit_of(y), digit_of(z)]
}

spec fn number_of(free: [Digit; 6]) -> Int {
  [a, b, c, d, e, f] = free
  ((((a * base + b) * base + c) * base + d) * base + e) * base + f
}

spec fn free_digits(code: Code) -> [Digit; 6] {
  [a, b, c, d, e, f, _, _, _] = code
  [digit_of(a), digit_of(b), digit_of(c), digit_of(d), digit_of(e), digit_of(f)]
}

// Returns the code whose free characters are this number, in base 17.
pub fn from_number(number: Number) -> Code {
  claim never panics

  // So no two numbers give the same code.
  claim number_of(free_digits(result)) == number

  var free: [Digit; 6] = [0; 6], rest: Int = number
  for position in reverse 0..6 {
    free[position] = rest % base
    rest /= base
  }

  prove number_of(free) == number
  var characters: Characters = [0; length]
  for position, digit in free { characters[position] = alphabet[digit] }
  for position, digit in check_digits(free) { characters[6 + position] = alphabet[digit] }

  prove every position in 0..6 { characters[position] == alphabet[free[position]] }
  Code(characters)
}

pub proof fn codes_are_unambiguous(code: Code) {
  // **Alphabet.** These are README.md's characters, written out so that a slip in `alphabet` shows.
  claim every character in code { "23456789FHKLMRWXY".has(character) }
}

// The number of positions in which the two differ.
pub spec fn distance(first: Characters, second: Characters) -> Int {
  range_list(0, length).count(position => first[position] != second[position])
}

pub proof fn codes_are_apart(first: Code, second: Code) {
  // **Distance.** Any two codes differ in at least four positions.
  claim first == second or distance(first, second) >= 4

  if distance(first, second) <= 3 { three_changes_break_a_check(differences(first, second)) }
}

// What's one position from a code is at least three from every other.
pub proof fn only_one_is_near(typed: Characters, near: Code, other: Code) {
  claim if distance(near, typed) <= 1 and distance(other, typed) <= 2 { near == other }

  codes_are_apart(near, other)
  triangle_inequality(near, typed, other)
}

// Two swaps of neighbours change four positions, so the distance alone doesn't rule this out.
pub proof fn no_code_is_two_swaps_away(first: Code, second: Code, i: Int, j: Int) {
  require 0 <= i, i + 1 < j < length - 1
  require first[i] == second[i + 1], first[i + 1] == second[i]
  require first[j] == second[j + 1], first[j + 1] == second[j]
  require every k in 0..length { i <= k <= i + 1 or j <= k <= j + 1 or first[k] == second[k] }
  claim first == second

  two_swaps_break_a_check(differences(first, second), i, j)
}

// ## Twins

// The character at this position, once the one at `left_out` is gone.
pub spec fn without(code: Code, left_out: Int, position: Int) -> u8 {
  require 0 <= position < length - 1

  if position < left_out { code[position] } else { code[position + 1] }
}

pub spec fn agree_without(first: Code, from_first: Int, second: Code, from_second: Int) -> Bool {
  every i in 0..length - 1 {
    without(first, from_first, i) == without(second, from_second, i)
  }
}

// Whether leaving one character out of each can give the same eight, in the same order.
pub spec fn are_twins(first: Code, second: Code) -> Bool {
  first != second and any i in 0..length {
    any j in 0..length { agree_without(first, i, second, j) }
  }
}

pub proof fn twins_are_mutual(first: Code, second: Code) {
  claim are_twins(first, second) == are_twins(second, first)
}

// A code's characters, as their places in the alphabet. Those are much quicker to check.
type Digits = [Digit; length]

pub type Position = Int where 0 <= it < length

// Returns every code that's a twin of this one. Seven codes in eight have none.
pub fn twins_of(code: Code) -> List<Code> {
  claim every other: Code { result.has(other) == are_twins(code, other) }

  var digits: Digits = [0; length]
  for position, character in code { digits[position] = digit_of(character) }

  var twins = List<Code>()
  for left_out in 0..length {
    for gap in 0..length {
      invariant has_twins_so_far(twins, code, left_out, gap)

      moved = move_gap(digits, left_out, gap)
      prove every other: Code {
        has_digits_except_at(other, moved, gap) == agree_without(code, left_out, other, gap)
      } by {
        digits_agree(code, left_out, moved, other, gap)
      }

      if fill_gap(moved, gap) is some(other) and other != code { twins.push(other) }
    }
  }

  twins
}

// Where the ith of the other characters stands, among them all.
pub fn skipping(skipped: Int, i: Position) -> Int {
  if i < skipped { i } else { i + 1 }
}

// Leaves one digit out, and puts a 0 among the other eight.
fn move_gap(digits: Digits, left_out: Position, gap: Position) -> Digits {
  claim result[gap] == 0
  claim every i in 0..length - 1 { result[skipping(gap, i)] == digits[skipping(left_out, i)] }

  var moved: Digits = [0; length]
  for i in 0..length - 1 { moved[skipping(gap, i)] = digits[skipping(left_out, i)] }

  moved
}

// Returns the code that has these digits everywhere but in the gap, if there is one.
fn fill_gap(digits: Digits, gap: Position) -> Code? {
  require digits[gap] == 0
  claim if result is some(code) { has_digits_except_at(code, digits, gap) }
  claim every code: Code {
    if has_digits_except_at(code, digits, gap) { result == code }
  }

  // A free character has to make up the first check, which is a plain sum.
  checks = checks_for(digits)
  var filled = digits
  filled[gap] = if gap < 6 { (digits[6] - checks[0]).floor_mod(base) } else { checks[gap - 6] }
  prove every code: Code {
    if has_digits_except_at(code, digits, gap) { digit_of(code[gap]) == filled[gap] }
  }

  prove every code: Code {
    if has_digits_except_at(code, digits, gap) {
      every i in 0..length { digit_of(code[i]) == filled[i] }
    }
  }

  if checks_for(filled) != filled[6..] { return none }

  var characters: Characters = [0; length]
  for position, digit in filled { characters[position] = alphabet[digit] }

  Code(characters)
}

fn checks_for(digits: Digits) -> [Digit; 3] {
  [a, b, c, d, e, f, _, _, _] = digits
  check_digits([a, b, c, d, e, f])
}
