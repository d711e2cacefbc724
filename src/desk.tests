import server/scenarios

test "at the quota, a new key is told FULL, and the others keep their codes" with scenarios {
  with saved_state.Store = database.open_in("data"), Saves = saves.Tally() {
    :code(code) = issue("a", quota: 1) else panic("the first key was refused")
    expect protocol.encode(issue("b", quota: 1), "b") == "FULL b\n"
    expect issue("a", quota: 1) == :code(code)
    expect database.state().code_for("b") is none
    expect answer(Request { verb: :suggest, subject: code[1..] }) == :suggested([code])
  }
}
