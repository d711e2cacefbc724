// The issued codes, and the rules that every change to them has to follow.
import clock { random_id }
import server/saved_state
import server/store
import ./codes { Code }
import ./keys { is_same_key, RequestKey }
import ./rude { is_rude }

// The search for a free code only ends if there is one. A quota takes at most half of the codes,
// and state.tests keeps seven in ten that aren't rude and have no twin at all. So whichever codes
// have been issued, one draw in five still finds one.
pub type Quota = Int where 0 <= it <= codes.count / 2

pub const max_codes: Quota = 10_000_000

data Indexes {
  code: store.Index<codes.Characters>,

  // Finds a key that has both capitals and small letters, by its lowercase. An entry doubles a
  // key's memory, so the others are left to the table itself. It isn't unique, since old data may
  // have several spellings of one key.
  mixed_case: store.Index<Text>,
}

Indexes is store.Indexes<RequestKey, Code> {
  fn add_keys(edit self, key: RequestKey, code: Code) {
    @code.add_unique(code)
    lowercase = key.lower_ascii()
    if key != lowercase and key != key.upper_ascii() { @mixed_case.add(lowercase) }
  }
}

pub type State { issued: store.Table<RequestKey, Code, store.InMemory, Indexes> = store.Table() }

pub State is store.Tables

pub const database = saved_state.Database<State>.new()

pub State is saved_state.Stored {
  fn rules(before: State, after: State, edit tx: saved_state.Tx) {
    are_codes_fixed = after.issued.all_old_rows(before.issued, _ => false)
    kept_fixed = tx.keeps_rule("a key's code is never changed or removed", are_codes_fixed)
    proved require kept_fixed

    are_polite = after.issued.all_new_values(before.issued, code => code, code => not is_rude(code))
    kept_polite = tx.keeps_rule("no new code is rude", are_polite)
    proved require kept_polite

    // The index tests this as the server runs.
    if not tx.skips_proof {
      proved require if before.shares_no_code() { after.shares_no_code() }
    }

    if not tx.skips_proof {
      proved require after.has_no_new_twins(before)
      proved require after.has_no_new_spellings(before)
    }
  }
}

spec fn State.shares_no_code(self) -> Bool {
  every first: RequestKey {
    every second: RequestKey {
      first == second or @issued.row(first) is none or @issued.row(first) != @issued.row(second)
    }
  }
}

// **No twins.** Old data may have twins, but a code that's new or that had no twin has none now.
spec fn State.has_no_new_twins(self, before: State) -> Bool {
  every code: Code {
    if @has_issued(code) and @has_twin_of(code) {
      before.has_issued(code) and before.has_twin_of(code)
    }
  }
}

// **One key, one code.** Only old data has two spellings of a key. No change saves a second.
spec fn State.has_no_new_spellings(self, before: State) -> Bool {
  every first: RequestKey {
    every second: RequestKey {
      if first != second and @has_spelling(first, second) and @issued.row(first) is not none {
        before.issued.row(first) is not none
      }
    }
  }
}

pub proof fn new_state_shares_no_code() { claim State {}.shares_no_code() }

pub proof fn issued_codes_are_apart(state: State, first: RequestKey, second: RequestKey) {
  require state.shares_no_code(), first != second

  // **Distance.** The codes of any two keys differ in at least four positions.
  claim if state.issued.row(first) is some(one) and state.issued.row(second) is some(other) {
    codes.distance(one, other) >= 4
  }

  if state.issued.row(first) is some(one) and state.issued.row(second) is some(other) {
    codes.codes_are_apart(one, other)
  }
}

pub data Full {}

spec fn State.has_spelling(self, key: RequestKey, spelling: RequestKey) -> Bool {
  is_same_key(key, spelling) and @issued.row(spelling) is not none
}

// Whether the key is saved, in any case.
pub spec fn State.has_key(self, key: RequestKey) -> Bool {
  any spelling: RequestKey { @has_spelling(key, spelling) }
}

// Whether the code is saved for this very spelling or, if that has none, for another of the key's.
pub spec fn State.is_code_for(self, key: RequestKey, code: Code) -> Bool {
  if @issued.row(key) is some(own) { return own == code }
  any spelling: RequestKey { is_same_key(key, spelling) and @issued.row(spelling) == code }
}

spec fn is_mixed_case_of(key: RequestKey, lowercase: Str) -> Bool {
  key.lower_ascii() == lowercase and key != lowercase and key != key.upper_ascii()
}

fn State.code_in_mixed_case(self, lowercase: Text) -> Code? {
  claim match result {
    some(code) => any key: RequestKey {
      is_mixed_case_of(key, lowercase) and @issued.row(key) == code
    }
    none => every key: RequestKey {
      if is_mixed_case_of(key, lowercase) { @issued.row(key) is none }
    }
  }

  @issued.all_with_key(it => it.mixed_case, lowercase).first()?.value()
}

// Where old data has several spellings of a key, each keeps its own code. Any other spelling gets
// that of the first in byte order, in which capitals come before small letters.
pub fn State.code_for(self, key: RequestKey) -> Code? {
  claim (result is not none) == @has_key(key)
  claim if result is some(code) { @is_code_for(key, code) }

  prove every other: RequestKey {
    is_same_key(key, other) == (key.lower_ascii() == other.lower_ascii())
      and is_same_key(key, other) == (key.upper_ascii() == other.upper_ascii())
  }

  @issued.get(key)
    else @issued.get(RequestKey(key.upper_ascii()))
    else @code_in_mixed_case(key.lower_ascii())
    else @issued.get(RequestKey(key.lower_ascii()))
}

pub proof fn spellings_get_one_code(state: State, first: RequestKey, second: RequestKey) {
  require is_same_key(first, second)

  // **Either case.** Two spellings get the same answer, unless old data has several for the key.
  claim state.code_for(first) == state.code_for(second) or any one: RequestKey {
    any other: RequestKey {
      one != other and state.has_spelling(first, one) and state.has_spelling(first, other)
    }
  }
}

pub proof fn other_keys_get_other_codes(state: State, first: RequestKey, second: RequestKey) {
  require state.shares_no_code(), not is_same_key(first, second)

  // **Nobody else's code.** Keys that differ in anything but case stay separate.
  claim if state.code_for(first) is some(code) { state.code_for(second) != code }
}

pub spec fn State.has_issued(self, code: Code) -> Bool {
  any key: RequestKey { @issued.row(key) == code }
}

pub spec fn State.has_twin_of(self, code: Code) -> Bool {
  any other: Code { @has_issued(other) and codes.are_twins(code, other) }
}

pub fn State.is_issued(self, code: Code) -> Bool {
  claim result == @has_issued(code)

  @issued.find(it => it.code, code) is not none
}

fn State.is_twin(self, code: Code) -> Bool {
  claim result == @has_twin_of(code)

  codes.twins_of(code).any(twin => @is_issued(twin))
}

pub fn State.is_full(self, quota: Quota) -> Bool { @issued.size() >= quota }

// Returns the key's code, and picks one first if it has none. Codes are drawn at random, so that
// one doesn't give away the next.
pub fn State.issue(edit self, key: RequestKey, quota: Quota = max_codes) -> Code fails Full {
  spec is_new = not (old self).has_key(key)

  // **Same key, same code.** Only a new key can be refused, and only at the quota.
  claim fails == (is_new and (old self).issued.size() >= quota)
  claim if succeeds { @is_code_for(key, result) }
  claim if not is_new { identical(self, old self) }

  claim @issued.differs_only_at(old @issued, key)

  // A new code isn't rude, and belongs to nobody else.
  claim if succeeds and is_new {
    not is_rude(result) and every other: RequestKey { (old self).issued.row(other) != result }
  }

  // Nor is it anybody's twin.
  claim if succeeds { @has_no_new_twins(old self) } by {
    prove every other: Code {
      codes.are_twins(other, result) == codes.are_twins(result, other)
    } by {
      codes.twins_are_mutual(other, result)
    }
  }

  if @code_for(key) is some(code) { return code }
  if @is_full(quota) { fail Full {} }
  loop {
    code = codes.from_number(random_id(codes.count))
    if not @is_issued(code) and not is_rude(code) and not @is_twin(code) {
      @issued.insert(key, code)
      return code
    }
  }
}

spec fn State.only_adds_polite_codes(self, before: State) -> Bool {
  every key: RequestKey {
    match (before.issued.row(key), @issued.row(key)) {
      (some(code), now) => now == code
      (none, some(code)) => not is_rude(code)
      (none, none) => true
    }
  }
}

// Gives each key a code, as far as the quota allows.
pub fn State.issue_all(edit self, keys: [RequestKey], quota: Quota) {
  claim @is_full(quota) or every key in keys { @has_key(key) }
  claim @only_adds_polite_codes(old self)
  claim before State.issue(_, asked, limit) { keys.has(asked) and limit == quota }

  for done, key in keys {
    invariant every earlier in keys[..done] { @has_key(earlier) }

    _ = @issue(key, quota) catch Full(_) { return }
  }
}
