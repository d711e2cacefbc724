// Answers requests from the snapshot of the saved codes, and so without waiting.
import ./keys { RequestKey }
import ./lookups
import ./protocol { Reply, Request }
import ./saves { Snapshot }
import ./state { max_codes, Quota }

pub type Answer = now(Reply) | after_saving(RequestKey)

pub fn answer(request: Request) -> Answer {
  match request.verb {
    :issue => {
      key = key_in(request) else return :now(:bad_key)
      :now(look_up(key) else return :after_saving(key))
    }
    :resolve => :now(:resolved(lookups.resolve(Snapshot.get(), request.subject)))
    :suggest => :now(:suggested(lookups.suggest(Snapshot.get(), request.subject)))
  }
}

// The reply for a new key, once its save has ended or the queue has turned it away.
pub fn answer_waiter(key: RequestKey) -> Reply { look_up(key) else :retry }

fn key_in(request: Request) -> RequestKey? { RequestKey.of(try request.subject.utf8()) }

// Returns none if the key is new, and the quota has room for it.
fn look_up(key: RequestKey, quota: Quota = max_codes) -> Reply? {
  claim any Snapshot.get() returned on_disk {
    if on_disk.has_key(key) {
      result is some(:code(code)) and on_disk.is_code_for(key, code)
    } else if on_disk.is_full(quota) {
      result is some(:full)
    } else {
      result is none
    }
  }

  on_disk = Snapshot.get()
  if on_disk.code_for(key) is some(code) { return :code(code) }
  if on_disk.is_full(quota) { :full } else { none }
}
