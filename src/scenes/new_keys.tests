// What the proofs leave out of a new key's way to the disk: that each task wakes the next, and that
// the other core's save is in the snapshot when its answer arrives.
import tasks
import server/scenarios { set_disk_fault, wait }
import ./server { issue, next_reply, with_server }

with scenarios

// This runs many times, with the tasks in different orders.
test "however requests fall into batches, each gets one reply, which is its key's code" {
  with_server(() => {
    set_disk_fault(:slow(1s))

    // One starts a save, three arrive during it, one as it ends, and one when the queue is idle.
    requests = [("a", 0ms), ("b", 100ms), ("A", 100ms), ("c", 900ms), ("d", 1s), ("e", 5s)]
    issued = simulate(only: [], () => tasks.map_index(requests.size, i => {
      (key, delay) = requests[i]
      wait(delay)
      issue(key, client: "app-{i}")
    }))

    for i, (key, _) in requests {
      expect next_reply("app-{i}") == "" and issue(key) == issued[i]
    }
  })
}
