// The queue of requests whose keys are waiting for the disk.
import net
import tasks
import ./keys { RequestKey }

// Any more are told to retry, so that a stalled disk can't fill memory.
const max_waiting = 500

const changed = tasks.Notify.new()

pub data Waiter { key: RequestKey, sender: net.Peer }

pub type Batch = ready(List<Waiter>) | not_yet | closed

pub shared port Queue = Waiters { join, close, take_batch }

pub type Waiters {
  joined: List<Waiter> = [],
  in_batch: Size = 0,
  is_closed: Bool = false,

  // Everybody who has ever joined, and everybody who has been handed over in a batch.
  ever_joined: ProofOnly<List<Waiter>> = proof_only([]),
  ever_taken: ProofOnly<List<Waiter>> = proof_only([]),
}
  // **Nobody is lost.** Whoever has joined is still here, or was handed over once, in their turn.
  claim @ever_joined == @ever_taken + @joined

pub fn Waiters.new() -> Waiters {
  claim result.ever_joined.is_empty() and result.in_batch == 0 and not result.is_closed

  Waiters {}
}

// Returns false if the queue is full.
fn Waiters.join(edit self, take waiter: Waiter) -> Bool {
  claim result == ((old @joined).size + old @in_batch < 500)
  claim @ever_joined == if result { old @ever_joined + [waiter] } else { old @ever_joined }
  claim @ever_taken == old @ever_taken
  claim @in_batch == old @in_batch and @is_closed == old @is_closed

  if @joined.size + @in_batch >= max_waiting { return false }
  @ever_joined = proof_only(@ever_joined + [waiter])
  @joined.push(waiter)
  changed.wake_all()
  true
}

// Says that nobody else will join. Those who already have are still handed over.
fn Waiters.close(edit self) {
  claim identical(self, Waiters { ..old self, is_closed: true })

  @is_closed = true
  changed.wake_all()
}

// Hands over all who have joined. They count as waiting until the next call.
fn Waiters.take_batch(edit self) -> Batch {
  claim @ever_joined == old @ever_joined and @ever_taken == @ever_joined
  claim @is_closed == old @is_closed
  claim match result {
    :ready(batch) => @ever_taken == old @ever_taken + batch and @in_batch == batch.size > 0
    :not_yet => @ever_taken == old @ever_taken and @in_batch == 0 and not @is_closed
    :closed => @ever_taken == old @ever_taken and @in_batch == 0 and @is_closed
  }

  @in_batch = @joined.size
  if @joined.is_empty() {
    return if @is_closed { :closed } else { :not_yet }
  }

  @ever_taken = proof_only(@ever_taken + @joined)
  :ready(replace(edit @joined, []))
}

// Waits for somebody to join or close the queue. It would miss one who already had, so call it
// straight after `:not_yet`, with no other wait between.
pub fn wait_for_change() { _ = changed.wait() }
