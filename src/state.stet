// The issued codes, and the rules that every change to them has to follow.
import clock { random_id }
import server/saved_state
import server/store
import ./codes { Code }
import ./rude { is_rude }
import ./typos

// This is about half of the codes that aren't rude, so a free one is found in a few draws.
const max_codes = 10_000_000

const max_key_size = 255

// What an application calls its request. Keys are compared byte for byte.
pub type RequestKey = Text
  where 1 <= it.size <= max_key_size and it.bytes.all(byte => byte >= ' ' and byte != 0x7f)

data Indexes { code: store.Index<codes.Characters> }

Indexes is store.Indexes<RequestKey, Code> {
  fn add_keys(edit self, _key: RequestKey, code: Code) { @code.add_unique(code) }
}

pub type State { issued: store.Table<RequestKey, Code, store.InMemory, Indexes> = store.Table() }

pub State is store.Tables

pub const database = saved_state.Database<State>.new()

pub State is saved_state.Stored {
  fn rules(before: State, after: State, edit tx: saved_state.Tx) {
    are_codes_fixed = after.issued.all_old_rows(before.issued, _ => false)
    tx.guard_rule("a key's code is never changed or removed", are_codes_fixed)

    are_polite = after.issued.all_new_values(before.issued, code => code, code => not is_rude(code))
    tx.guard_rule("no new code is rude", are_polite)
  }
}

pub data Full {}

pub fn State.code_for(self, key: RequestKey) -> Code? { @issued.get(key) }

fn State.is_issued(self, code: Code) -> Bool { @issued.count_by(it => it.code, code) > 0 }

// Returns the key's code, and picks one first if it has none. Codes are drawn at random, so that
// one doesn't give away the next.
pub fn State.issue(edit self, key: RequestKey, quota: Int = max_codes) -> Code fails Full {
  if @code_for(key) is some(code) { return code }
  if @issued.size() >= quota { fail Full {} }
  loop {
    code = codes.from_number(random_id(codes.count))
    if not @is_issued(code) and not is_rude(code) {
      @issued.insert(key, code)
      return code
    }
  }
}

pub type Resolution = exact(Code) | repaired(Code) | unknown

// Finds the issued code that somebody meant.
pub fn State.resolve(self, typed: [u8]) -> Resolution {
  characters = typos.read(typed) else return :unknown
  code = typos.nearest_code(characters) else return :unknown
  if not @is_issued(code) { return :unknown }
  if code == characters { :exact(code) } else { :repaired(code) }
}
