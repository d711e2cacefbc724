// Carries out requests, against the saved codes.
import error
import server/rules
import server/saved_state
import ./codes { Code }
import ./protocol { Reply, Request }
import ./saves { Saves }
import ./state { database, Full, RequestKey, State }

pub fn answer(request: Request) -> Reply {
  match request.verb {
    :issue => {
      text = request.subject.utf8() else return :bad_key
      issue(RequestKey.of(text) else return :bad_key)
    }
    :resolve => :resolved(database.state().resolve(request.subject))
  }
}

fn issue(key: RequestKey) -> Reply {
  // **Saved first.** The code comes from the saved state, or from a change that has been saved.
  claim if result is :code(code) {
    (any saved_state.Database<State>.state(_) returned on_disk { on_disk.code_for(key) == code })
      or (any saved_state.Database<State>.change<Code>(_, _, _) returned kept { kept == code })
  }

  // A repeat needn't wait for the disk, since this state has only what's already saved.
  if database.state().code_for(key) is some(code) { return :code(code) }

  _place = Saves.begin() else return :retry
  saved = database.change(rules.no_caller(), (state, _) => state.issue(key)) catch e {
    match e {
      Full(_) => return :full
      error.Error(failure) => {
        if Saves.should_log_failure(Clock.monotonic()) { Log.line("can't save a code: {failure}") }
        return :retry
      }
    }
  }

  :code(saved)
}
