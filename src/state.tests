import error
import server/rules
import server/scenarios

fn breaks_a_rule(before: State, after: State) -> Bool {
  var tx = saved_state.fake_tx("", Moment.epoch())
  saved_state.run_rules(before, after, edit tx)
  tx.broken_rule is not none
}

pub fn holding(code: Code) -> State {
  var state = State {}
  state.issued.put("a", code)
  state
}

fn save_row(key: RequestKey, code: Code) {
  database.change(rules.no_caller(), (state, _) => { state.issued.put(key, code) })
}

test "the rules refuse a code that's changed, removed or rude" {
  polite = codes.from_number(1)
  expect not breaks_a_rule(State {}, holding(polite))
  expect breaks_a_rule(holding(polite), holding(codes.from_number(2)))
  expect breaks_a_rule(holding(polite), State {})
  expect breaks_a_rule(State {}, holding(codes.from_number(8 * 17 + 10)))  // It has "FK".
}

test "the store refuses to give a code to a second key" with scenarios {
  with saved_state.Store = database.open_in("data") {
    save_row("a", codes.from_number(1))
    expect save_row("b", codes.from_number(1)) fails error.Error { status: 409, .. }
    expect database.state().code_for("b") is none
  }
}
