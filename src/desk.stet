// Carries out requests, against the saved codes.
import error
import server/rules
import server/saved_state { Database }
import ./codes { Code }
import ./protocol { Reply, Request }
import ./saves { Saves }
import ./state { database, Full, max_codes, Quota, RequestKey, State }

// Whether this is the key's code in the saved state, or was given to it by a change that has been
// saved.
pub spec fn is_saved_for(key: [u8], code: Code) -> Bool {
  (any Database<State>.state(_) returned on_disk {
    any saved: RequestKey { saved == key and on_disk.is_code_for(saved, code) }
  })
    or ((any Database<State>.change<Code>(_, _, _) returned kept { kept == code })
      and (any State.issue(_, asked, _) returned given { asked == key and given == code }))
}

pub fn answer(request: Request) -> Reply {
  match request.verb {
    :issue => {
      text = request.subject.utf8() else return :bad_key
      issue(RequestKey.of(text) else return :bad_key)
    }
    :resolve => :resolved(database.state().resolve(request.subject))
    :suggest => :suggested(database.state().suggest(request.subject))
  }
}

fn issue(key: RequestKey, quota: Quota = max_codes) -> Reply {
  // **Saved first.** The code is this key's, and it's on disk.
  claim if result is :code(code) { is_saved_for(key, code) }
  claim before State.issue(_, asked, limit) { asked == key and limit == quota }

  // A key that has a code is never refused.
  claim any Database<State>.state(_) returned on_disk {
    if on_disk.has_key(key) { result is :code(code) and on_disk.is_code_for(key, code) }
  }

  // Each refusal has its own cause.
  claim (result is :full) == save_code failed Full
  claim (result is :retry) == (Saves.begin returned none or save_code failed error.Error)
  claim result is :code(_) | :full | :retry

  // A repeat needn't wait for the disk, since this state has only what's already saved.
  if database.state().code_for(key) is some(code) { return :code(code) }

  _place = Saves.begin() else return :retry
  saved = save_code(key, quota) catch e {
    match e {
      Full(_) => return :full
      error.Error(failure) => {
        if Saves.should_log_failure(Clock.monotonic()) { Log.line("can't save a code: {failure}") }
        return :retry
      }
    }
  }

  :code(saved)
}

fn save_code(key: RequestKey, quota: Quota) -> Code {
  database.change(rules.no_caller(), (state, _) => {
    // The code is in the state that this change saves.
    claim if succeeds { state.is_code_for(key, result) }

    state.issue(key, quota)
  })
}
