// Rule 11: only new keys are held up by a disk that's failing or slow.
import tasks
import server/scenarios { checkpoint, set_disk_fault, wait }
import ./server { issue, next_reply, send, with_one_code, with_server }

with scenarios

// ## A failing disk

test "while the disk is full, new keys are told to retry, and the rest works" {
  with_server(() => {
    code = issue("a")
    set_disk_fault(:full)
    expect send("ISSUE b") == "RETRY b\n"
    expect issue("a") == code
    expect send("RESOLVE {code}") == "EXACT {code} {code}\n"

    set_disk_fault(:ok)
    expect issue("b") != code
  })
}

test "while the disk is failing, a key gets its code in another case" {
  with_server(() => {
    code = issue(each("abc", "Abc"))
    set_disk_fault(each(:full, :error))
    expect send("ISSUE ABD") == "RETRY ABD\n"
    expect send("ISSUE ABC") == "CODE {code} ABC\n"
  })
}

test "a run of failed saves is logged once in ten seconds" {
  with_server(() => {
    since = checkpoint()
    set_disk_fault(:full)
    for _ in 0..5 { expect send("ISSUE a") == "RETRY a\n" }
    expect since.log_lines().count(line => line.contains("can't save a code")) == 1

    wait(9s)
    expect send("ISSUE a") == "RETRY a\n"
    expect since.log_lines().count(line => line.contains("can't save a code")) == 1

    wait(1s)
    expect send("ISSUE a") == "RETRY a\n"
    expect since.log_lines().count(line => line.contains("can't save a code")) == 2
  })
}

// ## A slow disk, and the limit of 500 waiting requests

test "codes still resolve while new ones pile up behind a stalled disk" {
  with_server(() => {
    code = issue("a")
    set_disk_fault(:slow(20s))

    // That's 1,200 requests, which is more than may wait.
    _ = tasks.map_index(300, i => {
      for order in 0..4 {
        _ = send("ISSUE {i}-{order}", client: "app-{i}", timeout: 200ms)
      }
    })

    expect send("RESOLVE {code}") == "EXACT {code} {code}\n"
    expect send("SUGGEST {code[1..]}") == "MAYBE {code} {code[1..]}\n"
    expect issue("a") == code
    expect send("ISSUE b") == "RETRY b\n"

    set_disk_fault(:ok)
    wait(1m)
    expect issue("b") != code
  })
}

test "exactly 500 requests may wait for the disk, and each gives its place back" {
  with_server(() => {
    for round in 0..2 {
      set_disk_fault(:slow(2s))
      replies = tasks.map_index(501, i => {
        wait(1ms * i)  // In one burst, they'd overflow the socket's buffer.
        send("ISSUE {round}-{i}", client: "app-{i}")
      })

      expect replies.count(reply => reply.starts_with("CODE ")) == 500
      expect replies.count(reply => reply.starts_with("RETRY ")) == 1
    }
  })
}

test "repeats of a waiting key count toward the 500, and each is answered once" {
  with_one_code(() => {
    set_disk_fault(:slow(5s))
    sync_end = checkpoint().at + 5_000
    (replies, _) = tasks.all(
      () => tasks.map_index(501, i => {
        wait(2ms * i)
        reply = send("ISSUE b", client: "app-{i}")
        expect (checkpoint().at < sync_end) == (reply == "RETRY b\n")
        expect next_reply("app-{i}") == ""
        reply
      }),
      () => {
        wait(2s)
        set_disk_fault(:ok)  // The sync that has begun still takes its five seconds.
        expect send("ISSUE d") == "RETRY d\n"
        expect send("ISSUE") == "BADKEY \n"
        expect send("ISSUE a") == "CODE 9RK5HY9MM a\n"
        expect checkpoint().at < sync_end
      },
    )

    code = issue("b")
    expect replies.count(reply => reply == "RETRY b\n") == 1
    expect replies.count(reply => reply == "CODE {code} b\n") == 500
    expect issue("d") != code
  })
}
