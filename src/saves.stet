// Saves new codes, on a core that does nothing else. The store blocks its core and holds its lock
// while it calls the disk, so the other core reads a snapshot, and sends new keys here.
import tasks
import server/mailbox
import server/rules
import server/saved_state { Database }
import ./state { database, max_codes, Quota, RequestKey, State }

const log_interval = 10s

// The codes that were on disk when the latest save ended.
pub locked port Snapshot = Latest { get, set }

pub type Latest { state: Frozen<State> }

pub fn Latest.new() -> Latest {
  claim last Database<State>.state returned on_disk and identical(result.state, on_disk)

  Latest { state: database.state() }
}

fn Latest.get(self) -> Frozen<State> { @state }

fn Latest.set(edit self, take state: Frozen<State>) { @state = state }

pub locked port Saver = mailbox.Mailbox<List<RequestKey>, ()>

// Has the other core give each key a code. Those that got one are then in the snapshot.
pub fn request(take keys: List<RequestKey>) {
  mailbox.call(Saver, keys) catch _ {}  // It has stopped, so they get none.
}

// Carries out each `request`, until `Saver` is closed.
pub fn serve_requests() {
  claim before save(_, quota) { quota == 10_000_000 }

  var quiet_until = Clock.monotonic()
  mailbox.serve(Saver, keys => {
    // If this is stopped, as when memory is full, the keys are still answered.
    tasks.isolated(limits: tasks.request_limits, () => save(keys)) catch failure {
      // When one save fails, thousands a second may.
      now = Clock.monotonic()
      if now >= quiet_until {
        quiet_until = now + log_interval
        Log.line("can't save a code: {failure}")
      }
    }

    update_snapshot()
  })
}

// One change has all of the keys, so that they share one sync of the disk.
pub fn save(keys: [RequestKey], quota: Quota = max_codes) {
  claim before State.issue_all(_, asked, limit) { asked == keys and limit == quota }

  database.change(rules.no_caller(), (state, _) => state.issue_all(keys, quota))
}

pub fn update_snapshot() {
  claim before Snapshot.set(state) {
    last Database<State>.state returned on_disk and identical(state, on_disk)
  }

  Snapshot.set(database.state())
}
