// Saves new codes, on a core that does nothing else. The store blocks its core and holds its lock
// while it calls the disk, so the other core reads a snapshot, and sends new keys here.
import tasks
import server/mailbox
import server/rules
import server/saved_state { Database }
import ./keys { RequestKey }
import ./state { database, max_codes, Quota, State }

const log_interval = 10s

// The codes that were on disk when the latest save ended.
pub locked port Snapshot = Latest { get, set }

pub type Latest { state: Frozen<State> }

pub fn Latest.new() -> Latest {
  claim last Database<State>.state returned on_disk and identical(result.state, on_disk)

  Latest { state: database.state() }
}

fn Latest.get(self) -> Frozen<State> {
  claim identical(result, @state)

  @state
}

fn Latest.set(edit self, take state: Frozen<State>) {
  claim identical(@state, state)

  @state = state
}

pub locked port Saver = mailbox.Mailbox<List<RequestKey>, ()>

// Has the other core give each key a code. Those that got one are then in the snapshot.
pub fn request(take keys: List<RequestKey>) {
  claim before mailbox.call<List<RequestKey>, ()>(_, sent) { sent == keys }
  claim mailbox.call called

  mailbox.call(Saver, keys) catch _ {}  // It has stopped, so they get none.
}

// Carries out each `request`, until `Saver` is closed.
pub fn serve_requests() {
  claim before save(_, quota) { quota == 10_000_000 }

  var quiet_until = Clock.monotonic()
  mailbox.serve(Saver, keys => {
    // The answer leaves when this returns, and by then the snapshot has whatever was saved.
    claim before update_snapshot() { try_to_save(keys) returned _ }
    claim update_snapshot returned _

    if try_to_save(keys) is some(failure) {
      // When one save fails, thousands a second may.
      now = Clock.monotonic()
      if now >= quiet_until {
        quiet_until = now + log_interval
        Log.line("can't save a code: {failure}")
      }
    }

    update_snapshot()
  })
}

// Returns why the save failed or was stopped, as when memory is full. The keys are still answered.
fn try_to_save(keys: [RequestKey]) -> LogLine? {
  claim before save(asked, _) { asked == keys }
  claim if result is none { save(keys) returned _ }

  tasks.isolated(limits: tasks.request_limits, () => save(keys)) catch failure {
    return "{failure}"
  }

  none
}

// One change has all of the keys, so that they share one sync of the disk.
pub fn save(keys: [RequestKey], quota: Quota = max_codes) {
  claim before State.issue_all(_, asked, limit) { asked == keys and limit == quota }

  // **A good save.** The change that's now on disk has a code for each key, up to the quota.
  claim if succeeds {
    Database<State>.change returned _
      and any State.issue_all(saved, _, _) returned _ {
        saved.is_full(quota) or every key in keys { saved.has_key(key) }
      }
  }

  database.change(rules.no_caller(), (state, _) => state.issue_all(keys, quota))
}

pub fn update_snapshot() {
  claim before Snapshot.set(state) {
    last Database<State>.state returned on_disk and identical(state, on_disk)
  }

  claim Snapshot.set called

  Snapshot.set(database.state())
}
