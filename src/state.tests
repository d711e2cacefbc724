import error
import server/rules
import server/scenarios
import ./draws { draw_next, number_of }
import ./lookups

test "a key keeps its code, and another key gets another" {
  var state = State {}
  first = state.issue("order-1")
  expect state.issue("order-2") != first
  expect state.issue("order-1") == first
}

test "of all the ASCII characters in keys, just A to Z match another" {
  var state = State {}, by_code = Map<Code, Text>()
  for byte in 32..127 {
    character = Char(u8(byte))
    code = state.issue(RequestKey("{character}"))
    by_code.get_or_insert(code, "").push_char(character)
  }

  expect by_code.values().filter(keys => keys.size > 1).join(" ")
    == "Aa Bb Cc Dd Ee Ff Gg Hh Ii Jj Kk Ll Mm Nn Oo Pp Qq Rr Ss Tt Uu Vv Ww Xx Yy Zz"
}

test "a key doesn't match one that it begins, or one whose letter only Unicode would match" {
  (one, other) = each(("AB", "ABC"), ("AB", "Ab "), ("k", "\u{212a}"), ("I", "\u{131}"))
  (first, second) = each((one, other), (other, one))
  var state = State {}
  code = state.issue(RequestKey(first))
  expect state.issue(RequestKey(second)) != code
}

test "whichever spellings old data has, each gets its own code or else the first's" {
  in_byte_order: [RequestKey] = ["ABC", "ABc", "AbC", "Abc", "aBC", "aBc", "abC", "abc"]
  for subset in 0..256 {
    var state = State {}, saved = Map<Text, Code>()
    for i, key in in_byte_order {
      if ((subset >> i) & 1) == 0 { continue }
      code = codes.from_number(8 - i)
      state.issued.put(key, code)
      saved[key] = code
    }

    for key in in_byte_order {
      expect state.code_for(key) == (saved.get(key) else saved.values().first())
    }
  }
}

test "a code with a character left out doesn't reach an order that came later" {
  (meant, twin, typed) =
    each(("4L5X4544M", "L5X4544MW", "L5X4544M "), ("KM273K62R", "KM27Y3K6R", "KM27-3K6R"))
  var state = State {}
  draw_next(meant)
  expect state.issue("order-1") == meant
  draw_next(twin)
  _ = state.issue("order-2")
  expect lookups.resolve(state, typed) == :unknown
}

test "a twin of an issued code is drawn again, whichever of the two came first" {
  (one, other) = each(("4L5X4544M", "L5X4544MW"), ("KM273K62R", "KM27Y3K6R"))
  (first, twin) = each((one, other), (other, one))
  var state = State {}
  draw_next(first)
  expect state.issue("order-1") == first
  draw_next(twin)
  draw_next("9RK5HY9MM")
  expect state.issue("order-2") == "9RK5HY9MM"
}

test "a code that's taken is drawn again" {
  var state = State {}
  Random.bytes.answer_next(List.filled(8, u8(0)))
  first = state.issue("order-1")
  Random.bytes.answer_next(List.filled(8, u8(0)))
  expect state.issue("order-2") != first
  expect Random.bytes.calls.size == 3
}

// If the draws reached only some of the codes, those could run out before the quota does. If they
// followed a pattern, one code would give away the next.
test "new codes are spread over all the codes, and so are the steps between them" {
  var state = State {}, seen = Set<(Int, u8)>(), steps = Set<Int>(), previous = 0
  for order in 0..1_000 {
    code = state.issue("order-{order}")
    for position, character in code { seen.add((position, character)) }

    number = number_of(code)
    steps.add((number - previous).floor_mod(codes.count))
    previous = number
  }

  expect seen.size == 9 * 17 and steps.size > 990
}

// These stay free until they're issued themselves, so there have to be more than any quota.
test "seven codes in ten aren't rude and have no twin" {
  var sampled = 0, usable = 0
  for number in 0..codes.count by 10_007 {
    code = codes.from_number(number)
    sampled += 1
    if not is_rude(code) and codes.twins_of(code).is_empty() { usable += 1 }
  }

  expect usable > sampled * 7 / 10
}

test "at the quota, only new keys are refused" {
  var state = State {}
  first = state.issue("order-1", quota: 1)
  expect state.issue("order-2", quota: 1) fails Full {}
  expect state.issue("order-1", quota: 1) == first
}

test "no issued code spells a rude word" {
  var state = State {}
  for order in 0..2_000 {
    code = state.issue("order-{order}")
    for word in ["FK", "KKK", "455", "53X", "W7F"] { expect not code.contains(word) }
  }
}

fn breaks_a_rule(before: State, after: State) -> Bool {
  var tx = saved_state.fake_tx("", Moment.epoch())
  saved_state.run_rules(before, after, edit tx)
  tx.broken_rule is not none
}

pub fn holding(code: Code) -> State {
  var state = State {}
  state.issued.put("a", code)
  state
}

test "the rules refuse a code that's changed, removed or rude" {
  polite = codes.from_number(1)
  expect not breaks_a_rule(State {}, holding(polite))
  expect breaks_a_rule(holding(polite), holding(codes.from_number(2)))
  expect breaks_a_rule(holding(polite), State {})
  expect breaks_a_rule(State {}, holding(codes.from_number(8 * 17 + 10)))  // It has "FK".
}

fn save_row(key: RequestKey, code: Code) {
  database.change(rules.no_caller(), (state, _) => { state.issued.put(key, code) })
}

test "the store refuses to give a code to a second key" with scenarios {
  with saved_state.Store = database.open_in("data") {
    save_row("a", codes.from_number(1))
    expect save_row("b", codes.from_number(1)) fails error.Error { status: 409, .. }
    expect database.state().code_for("b") is none
  }
}
