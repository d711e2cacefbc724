// What follows from the rules in state.stet, for any two keys.
part of state

pub proof fn new_state_shares_no_code() { claim State {}.shares_no_code() }

pub proof fn issued_codes_are_apart(state: State, first: RequestKey, second: RequestKey) {
  require state.shares_no_code(), first != second

  // **Distance.** The codes of any two keys differ in at least four positions.
  claim if state.issued.row(first) is some(one) and state.issued.row(second) is some(other) {
    codes.distance(one, other) >= 4
  }

  if state.issued.row(first) is some(one) and state.issued.row(second) is some(other) {
    codes.codes_are_apart(one, other)
  }
}

pub proof fn spellings_get_one_code(state: State, first: RequestKey, second: RequestKey) {
  require is_same_key(first, second)

  // **Either case.** Two spellings get the same answer, unless old data has several for the key.
  claim state.code_for(first) == state.code_for(second) or any one: RequestKey {
    any other: RequestKey {
      one != other and state.has_spelling(first, one) and state.has_spelling(first, other)
    }
  }
}

pub proof fn other_keys_get_other_codes(state: State, first: RequestKey, second: RequestKey) {
  require state.shares_no_code(), not is_same_key(first, second)

  // **Nobody else's code.** Keys that differ in anything but case stay separate.
  claim if state.code_for(first) is some(code) { state.code_for(second) != code }
}
