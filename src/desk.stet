// Answers requests from the snapshot of the saved codes, and so without waiting.
import ./protocol { Reply, Request }
import ./saves { Snapshot }
import ./state { max_codes, Quota, RequestKey }

pub fn answer(request: Request) -> Reply {
  match request.verb {
    :issue => look_up(key_in(request) else return :bad_key)
    :resolve => :resolved(Snapshot.get().resolve(request.subject))
    :suggest => :suggested(Snapshot.get().suggest(request.subject))
  }
}

// Returns the request's key, if it needs a code before the request is answered.
pub fn key_to_save(request: Request) -> RequestKey? {
  if request.verb is not :issue { return none }
  key = try key_in(request)
  if look_up(key) is :retry { key } else { none }
}

fn key_in(request: Request) -> RequestKey? { RequestKey.of(try request.subject.utf8()) }

fn look_up(key: RequestKey, quota: Quota = max_codes) -> Reply {
  claim any Snapshot.get() returned on_disk {
    if on_disk.has_key(key) {
      result is :code(code) and on_disk.is_code_for(key, code)
    } else if on_disk.is_full(quota) {
      result is :full
    } else {
      result is :retry
    }
  }

  on_disk = Snapshot.get()
  if on_disk.code_for(key) is some(code) { return :code(code) }
  if on_disk.is_full(quota) { :full } else { :retry }
}
