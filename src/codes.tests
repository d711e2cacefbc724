pub fn as_code(text: Str) -> Code {
  [a, b, c, d, e, f, x, y, z] = text.bytes else panic("{text} isn't nine characters")
  Code([a, b, c, d, e, f, x, y, z])
}

// These were worked out by hand. Saved codes depend on them.
expect from_number(0) == "222222222"
expect from_number(1) == "222223384"
expect from_number(count - 1) == "YYYYYYLRL"

// Other weights, or the alphabet in another order, would keep codes just as far apart. But the
// codes that have been issued would no longer be codes.
test "each position keeps its weights, and each character its value" {
  for position, code in ["322222333", "232222346", "22322235H", "22232236Y", "22223237F"] {
    expect from_number(17.pow(5 - position)) == code
  }

  for digit, character in "23456789FHKLMRWXY".bytes { expect from_number(digit)[5] == character }
}

test "different numbers give different codes" (first: Number, second: Number) {
  expect (from_number(first) == from_number(second)) == (first == second)
}

test "a wrong check character or a stranger to the alphabet isn't a code" {
  expect Code.of(['2', '2', '2', '2', '2', '3', '3', '8', '4']) is not none
  expect Code.of(['2', '2', '2', '2', '2', '3', '3', '8', '5']) is none
  expect Code.of(['0', '2', '2', '2', '2', '3', '3', '8', '4']) is none
}
