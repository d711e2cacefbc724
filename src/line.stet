// The requests whose keys are waiting for the disk.
import net
import tasks
import ./state { RequestKey }

// Any more are told to retry, so that a stalled disk can't fill memory.
const max_waiting = 500

const changed = tasks.Notify.new()

pub data Datagram { sender: net.Peer, bytes: List<u8> }
pub data Waiter { key: RequestKey, datagram: Datagram }

pub shared port Line = Waiters { join, close, take_batch }

pub type Waiters { joined: List<Waiter> = [], in_batch: Size = 0, is_closed: Bool = false }

pub fn Waiters.new() -> Waiters { Waiters {} }

// Returns false if the line is full.
fn Waiters.join(edit self, take waiter: Waiter) -> Bool {
  if @joined.size + @in_batch >= max_waiting { return false }
  @joined.push(waiter)
  changed.wake_all()
  true
}

// Says that nobody else will join.
fn Waiters.close(edit self) {
  @is_closed = true
  changed.wake_all()
}

fn Waiters.take_batch(edit self) -> List<Waiter>? {
  @in_batch = @joined.size
  if @joined.is_empty() and not @is_closed { return none }
  replace(edit @joined, [])
}

// Waits for somebody to join, and returns all who have. They count as waiting until the next call.
// Returns none once the line is closed and empty.
pub fn next_batch() -> List<Waiter>? {
  :ok(batch) = changed.wait_for_item(() => Line.take_batch()) else return none
  if batch.is_empty() { none } else { batch }
}
