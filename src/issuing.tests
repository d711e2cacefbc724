import ./draws { draw_next, number_of }
import ./lookups

test "a key keeps its code, and another key gets another" {
  var state = State {}
  first = state.issue("order-1")
  expect state.issue("order-2") != first
  expect state.issue("order-1") == first
}

test "at the quota, only new keys are refused" {
  var state = State {}
  first = state.issue("order-1", quota: 1)
  expect state.issue("order-2", quota: 1) fails Full {}
  expect state.issue("order-1", quota: 1) == first
}

test "a code that's taken is drawn again" {
  var state = State {}
  Random.bytes.answer_next(List.filled(8, u8(0)))
  first = state.issue("order-1")
  Random.bytes.answer_next(List.filled(8, u8(0)))
  expect state.issue("order-2") != first
  expect Random.bytes.calls.size == 3
}

test "a twin of an issued code is drawn again, whichever of the two came first" {
  (one, other) = each(("4L5X4544M", "L5X4544MW"), ("KM273K62R", "KM27Y3K6R"))
  (first, twin) = each((one, other), (other, one))
  var state = State {}
  draw_next(first)
  expect state.issue("order-1") == first
  draw_next(twin)
  draw_next("9RK5HY9MM")
  expect state.issue("order-2") == "9RK5HY9MM"
}

test "a code with a character left out doesn't reach an order that came later" {
  (meant, twin, typed) =
    each(("4L5X4544M", "L5X4544MW", "L5X4544M "), ("KM273K62R", "KM27Y3K6R", "KM27-3K6R"))
  var state = State {}
  draw_next(meant)
  expect state.issue("order-1") == meant
  draw_next(twin)
  _ = state.issue("order-2")
  expect lookups.resolve(state, typed) == :unknown
}

test "no issued code spells a rude word" {
  var state = State {}
  for order in 0..2_000 {
    code = state.issue("order-{order}")
    for word in ["FK", "KKK", "455", "53X", "W7F"] { expect not code.contains(word) }
  }
}

// If the draws reached only some of the codes, those could run out before the quota does. If they
// followed a pattern, one code would give away the next.
test "new codes are spread over all the codes, and so are the steps between them" {
  var state = State {}, seen = Set<(Int, u8)>(), steps = Set<Int>(), previous = 0
  for order in 0..1_000 {
    code = state.issue("order-{order}")
    for position, character in code { seen.add((position, character)) }

    number = number_of(code)
    steps.add((number - previous).floor_mod(codes.count))
    previous = number
  }

  expect seen.size == 9 * 17 and steps.size > 990
}

// These stay free until they're issued themselves, so there have to be more than any quota.
test "seven codes in ten aren't rude and have no twin" {
  var sampled = 0, usable = 0
  for number in 0..codes.count by 10_007 {
    code = codes.from_number(number)
    sampled += 1
    if not is_rude(code) and codes.twins_of(code).is_empty() { usable += 1 }
  }

  expect usable > sampled * 7 / 10
}
