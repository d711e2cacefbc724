// The queue of requests whose keys are waiting for the disk.
import net
import tasks
import ./state { RequestKey }

// Any more are told to retry, so that a stalled disk can't fill memory.
const max_waiting = 500

const changed = tasks.Notify.new()

pub data Waiter { key: RequestKey, sender: net.Peer }

pub type Batch = ready(List<Waiter>) | not_yet | closed

pub shared port Queue = Waiters { join, close, take_batch }

pub type Waiters { joined: List<Waiter> = [], in_batch: Size = 0, is_closed: Bool = false }

pub fn Waiters.new() -> Waiters { Waiters {} }

// Returns false if the queue is full.
fn Waiters.join(edit self, take waiter: Waiter) -> Bool {
  if @joined.size + @in_batch >= max_waiting { return false }
  @joined.push(waiter)
  changed.wake_all()
  true
}

// Says that nobody else will join.
fn Waiters.close(edit self) {
  @is_closed = true
  changed.wake_all()
}

// Hands over all who have joined. They count as waiting until the next call.
fn Waiters.take_batch(edit self) -> Batch {
  @in_batch = @joined.size
  if not @joined.is_empty() { return :ready(replace(edit @joined, [])) }
  if @is_closed { :closed } else { :not_yet }
}

// Waits for somebody to join or close the queue. It would miss one who already had, so call it
// straight after `:not_yet`, with no other wait between.
pub fn wait_for_change() { _ = changed.wait() }
