// The issued codes, and the rules that every change to them has to follow.
part issuing, spellings, proofs/state

import clock { random_id }
import server/saved_state
import server/store
import ./codes { Code }
import ./keys { is_same_key, RequestKey }
import ./rude { is_rude }

data Indexes {
  code: store.Index<codes.Characters>,

  // Finds a key that has both capitals and small letters, by its lowercase. An entry doubles a
  // key's memory, so the others are left to the table itself. It isn't unique, since old data may
  // have several spellings of one key.
  mixed_case: store.Index<Text>,
}

Indexes is store.Indexes<RequestKey, Code> {
  fn add_keys(edit self, key: RequestKey, code: Code) {
    @code.add_unique(code)
    lowercase = key.lower_ascii()
    if key != lowercase and key != key.upper_ascii() { @mixed_case.add(lowercase) }
  }
}

pub type State { issued: store.Table<RequestKey, Code, store.InMemory, Indexes> = store.Table() }

pub State is store.Tables

pub const database = saved_state.Database<State>.new()

pub State is saved_state.Stored {
  fn rules(before: State, after: State, edit tx: saved_state.Tx) {
    are_codes_fixed = after.issued.all_old_rows(before.issued, _ => false)
    kept_fixed = tx.keeps_rule("a key's code is never changed or removed", are_codes_fixed)
    proved require kept_fixed

    are_polite = after.issued.all_new_values(before.issued, code => code, code => not is_rude(code))
    kept_polite = tx.keeps_rule("no new code is rude", are_polite)
    proved require kept_polite

    // The index tests this as the server runs. Nothing tests the other two, which are only proved.
    proved require if before.shares_no_code() { after.shares_no_code() }
    proved require after.has_no_new_twins(before)
    proved require after.has_no_new_spellings(before)
  }
}

spec fn State.shares_no_code(self) -> Bool {
  every first: RequestKey {
    every second: RequestKey {
      first == second or @issued.row(first) is none or @issued.row(first) != @issued.row(second)
    }
  }
}

// **No twins.** Old data may have twins, but a code that's new or that had no twin has none now.
spec fn State.has_no_new_twins(self, before: State) -> Bool {
  every code: Code {
    if @has_issued(code) and @has_twin_of(code) {
      before.has_issued(code) and before.has_twin_of(code)
    }
  }
}

// **One key, one code.** Only old data has two spellings of a key. No change saves a second.
spec fn State.has_no_new_spellings(self, before: State) -> Bool {
  every first: RequestKey {
    every second: RequestKey {
      if first != second and @has_spelling(first, second) and @issued.row(first) is not none {
        before.issued.row(first) is not none
      }
    }
  }
}

pub spec fn State.has_issued(self, code: Code) -> Bool {
  any key: RequestKey { @issued.row(key) == code }
}

pub spec fn State.has_twin_of(self, code: Code) -> Bool {
  any other: Code { @has_issued(other) and codes.are_twins(code, other) }
}

pub fn State.is_issued(self, code: Code) -> Bool {
  claim result == @has_issued(code)

  @issued.find(it => it.code, code) is not none
}
