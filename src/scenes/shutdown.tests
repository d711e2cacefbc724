// SIGTERM gives the requests in progress four seconds to finish.
import tasks
import server/scenarios { checkpoint, send_sigterm, set_disk_fault, start, wait }
import ./server { code_in, issue, next_reply, send, with_server }

with scenarios

// Sends SIGTERM just after a request whose save takes this long. Returns the reply, and how many
// milliseconds the server took to exit.
fn shut_down_during_save(save_time: Duration) -> (Text, Int) {
  set_disk_fault(:slow(save_time))
  tasks.all(
    () => send("ISSUE a"),
    () => {
      wait(100ms)
      since = checkpoint()
      send_sigterm()
      expect since.exit_codes() == [0]
      checkpoint().at - since.at
    },
  )
}

test "an idle server shuts down at once" {
  with_server(() => {
    _ = issue("a")
    since = checkpoint()
    send_sigterm()
    expect since.exit_codes() == [0] and checkpoint().at - since.at < 1_000
  })
}

test "a shutdown answers a request whose save ends within four seconds" {
  with_server(() => {
    (reply, _) = shut_down_during_save(each(1s, 3900ms))
    set_disk_fault(:ok)
    start([])
    expect code_in(reply, "a") == issue("a")
  })
}

test "a shutdown answers a request that's still queued behind a save, and each just once" {
  with_server(() => {
    since = checkpoint()
    set_disk_fault(:slow(1s))
    (first, second, _) = tasks.all(
      () => issue("a", client: "first"),
      () => {
        wait(100ms)
        issue("b", client: "second")
      },
      () => {
        wait(200ms)
        send_sigterm()
      },
    )
    expect since.exit_codes() == [0]
    expect next_reply("first") == "" and next_reply("second") == ""

    start([])
    expect issue("a") == first and issue("b") == second
  })
}

test "a shutdown gives up on a save after four seconds, and sends no code for it" {
  with_server(() => {
    earlier = issue("earlier")
    (reply, took) = shut_down_during_save(each(4300ms, 20s))
    expect reply == "" and 4_000 <= took < 5_000

    set_disk_fault(:ok)
    start([])
    expect issue("earlier") == earlier and issue("a") != earlier
  })
}
