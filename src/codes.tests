// These were worked out by hand. Saved codes depend on them.
expect from_number(0) == "222222222"
expect from_number(1) == "222223384"
expect from_number(count - 1) == "YYYYYYLRL"

test "different numbers give different codes" (first: Number, second: Number) {
  expect (from_number(first) == from_number(second)) == (first == second)
}

test "a wrong check character or a stranger to the alphabet isn't a code" {
  expect Code.of(['2', '2', '2', '2', '2', '3', '3', '8', '4']) is not none
  expect Code.of(['2', '2', '2', '2', '2', '3', '3', '8', '5']) is none
  expect Code.of(['0', '2', '2', '2', '2', '3', '3', '8', '4']) is none
}
