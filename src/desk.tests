import server/saved_state
import server/scenarios
import ./state { database }

fn issue(key: RequestKey, quota: Quota) -> Reply {
  saves.save([key], quota)
  saves.update_snapshot()
  look_up(key, quota) else panic("{key} got no code, though there was room")
}

test "at the quota, a new key is told FULL, and the others keep their codes" with scenarios {
  with saved_state.Store = database.open_in("data"), Snapshot = saves.Latest() {
    :code(code) = issue("a", quota: 1) else panic("the first key was refused")
    expect protocol.encode(issue("b", quota: 1), "b") == "FULL b\n"
    expect issue("a", quota: 1) == :code(code)
    expect database.state().code_for("b") is none
    expect answer(Request { verb: :suggest, subject: code[1..] }) == :now(:suggested([code]))
  }
}

test "a key in another case uses none of the quota, and gets its code at it" with scenarios {
  with saved_state.Store = database.open_in("data"), Snapshot = saves.Latest() {
    :code(code) = issue("abc", quota: 2) else panic("the first key was refused")
    expect issue("Abc", quota: 2) == :code(code)
    expect issue("other", quota: 2) is :code(_)
    expect issue("ABC", quota: 2) == :code(code)
    expect protocol.encode(issue("ABD", quota: 2), "ABD") == "FULL ABD\n"
  }
}

test "of the keys that are saved together, those that fit the quota get codes" with scenarios {
  with saved_state.Store = database.open_in("data"), Snapshot = saves.Latest() {
    saves.save(["a", "A", "b", "c", "B"], quota: 2)
    saves.update_snapshot()
    expect look_up("a", quota: 2) is some(:code(_))
      and look_up("A", quota: 2) == look_up("a", quota: 2)
    expect look_up("b", quota: 2) is some(:code(_))
      and look_up("B", quota: 2) == look_up("b", quota: 2)
    expect look_up("c", quota: 2) == :full
  }
}
