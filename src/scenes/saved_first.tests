// Rule 5: a code is on disk before any reply names it.
import tasks
import server/scenarios { power_loss, set_disk_fault, start, wait }
import ../draws
import ./server { code_in, issue, next_reply, send, with_one_code, with_server }

with scenarios

// This runs many times, with a crash, a power loss, a full disk or a failed sync at each step.
test "whatever fails, a code that was sent is kept" {
  with_server(() => {
    earlier = issue("earlier")
    keys = ["a", each("a", "A"), "b"]
    replies = simulate(() => tasks.map_index(3, i => send("ISSUE {keys[i]}", client: "app-{i}")))

    later = issue("later")
    power_loss()
    start([])
    expect issue("earlier") == earlier and issue("later") == later
    for i, key in keys {
      expect ["CODE {issue(key)} {key}\n", "RETRY {key}\n", ""].has(replies[i])
    }
  })
}

test "neither a request nor its repeat, in any case, is answered before the code is on disk" {
  (key, repeat, repeater) = each(("a", "a", "app"), ("Ab", "aB", "other"))
  with_server(() => {
    set_disk_fault(:slow(2s))
    expect send("ISSUE {key}", timeout: 500ms) == ""
    expect send("ISSUE {repeat}", client: repeater, timeout: 500ms) == ""
    expect code_in(next_reply(repeater), repeat) == issue(key, client: "later")
  })
}

test "a key whose save failed has no code in another case" {
  with_server(() => {
    set_disk_fault(:full)
    for key in ["Ab", "aB", "ab"] { expect send("ISSUE {key}") == "RETRY {key}\n" }

    set_disk_fault(:ok)
    expect issue("aB") == issue("Ab")
  })
}

test "a code isn't suggested until it's on disk" {
  with_server(() => {
    set_disk_fault(:slow(2s))
    draws.issue_next("9RK5HY9MM")
    (code, early) = tasks.all(
      () => issue("a"),
      () => {
        wait(1s)
        send("SUGGEST 9RK5HY9M", client: "desk")
      },
    )
    expect code == "9RK5HY9MM" and early == "NOTHING 9RK5HY9M\n"
    expect send("SUGGEST 9RK5HY9M") == "MAYBE 9RK5HY9MM 9RK5HY9M\n"
  })
}

test "while the disk is failing, saved codes are suggested, and one that wasn't saved isn't" {
  with_one_code(() => {
    set_disk_fault(each(:full, :error))
    draws.issue_next("4L5X4544M")
    expect send("ISSUE b") == "RETRY b\n"
    expect send("SUGGEST 9RK5HY9M") == "MAYBE 9RK5HY9MM 9RK5HY9M\n"
    expect send("SUGGEST 4L5X4544") == "NOTHING 4L5X4544\n"
  })
}
