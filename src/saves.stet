// Keeps a slow or a full disk from taking the rest of the server with it.

// Any more are told to retry, so that there are always tasks left to resolve codes.
pub const max_waiting = 500

const log_interval = 10s

pub shared port Saves = Tally { begin, end, should_log_failure }

pub type Tally { waiting: Int = 0, last_logged: MonotonicTime? = none }

pub fn Tally.new() -> Tally { Tally {} }

// A save counts as waiting until its place is dropped.
pub unique type Place {} cleanup Saves.end()

fn Tally.begin(edit self) -> Place? {
  if @waiting >= max_waiting { return none }
  @waiting += 1
  Place {}
}

fn Tally.end(edit self) { @waiting -= 1 }

// When one save fails, thousands a second may.
fn Tally.should_log_failure(edit self, now: MonotonicTime) -> Bool {
  if @last_logged is some(last) and now - last < log_interval { return false }
  @last_logged = now
  true
}
