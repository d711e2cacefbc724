// Picks a code for each new key, as far as the quota allows.
part of state

// The search for a free code only ends if there is one. A quota takes at most half of the codes,
// and state.tests keeps seven in ten that aren't rude and have no twin at all. So whichever codes
// have been issued, one draw in five still finds one.
pub type Quota = Int where 0 <= it <= codes.count / 2

pub const max_codes: Quota = 10_000_000

pub data Full {}

fn State.is_twin(self, code: Code) -> Bool {
  claim result == @has_twin_of(code)

  codes.twins_of(code).any(twin => @is_issued(twin))
}

pub fn State.is_full(self, quota: Quota) -> Bool { @issued.size() >= quota }

// Returns the key's code, and picks one first if it has none. Codes are drawn at random, so that
// one doesn't give away the next.
pub fn State.issue(edit self, key: RequestKey, quota: Quota = max_codes) -> Code fails Full {
  spec is_new = not (old self).has_key(key)

  // **Same key, same code.** Only a new key can be refused, and only at the quota.
  claim fails == (is_new and (old self).issued.size() >= quota)
  claim if succeeds { @is_code_for(key, result) }
  claim if not is_new { identical(self, old self) }

  claim @issued.differs_only_at(old @issued, key)

  // A new code isn't rude, and belongs to nobody else.
  claim if succeeds and is_new {
    not is_rude(result) and every other: RequestKey { (old self).issued.row(other) != result }
  }

  // Nor is it anybody's twin.
  claim if succeeds { @has_no_new_twins(old self) } by {
    prove every other: Code {
      codes.are_twins(other, result) == codes.are_twins(result, other)
    } by {
      codes.twins_are_mutual(other, result)
    }
  }

  if @code_for(key) is some(code) { return code }
  if @is_full(quota) { fail Full {} }
  loop {
    code = codes.from_number(random_id(codes.count))
    if not @is_issued(code) and not is_rude(code) and not @is_twin(code) {
      @issued.insert(key, code)
      return code
    }
  }
}

spec fn State.only_adds_polite_codes(self, before: State) -> Bool {
  every key: RequestKey {
    match (before.issued.row(key), @issued.row(key)) {
      (some(code), now) => now == code
      (none, some(code)) => not is_rude(code)
      (none, none) => true
    }
  }
}

// Gives each key a code, as far as the quota allows.
pub fn State.issue_all(edit self, keys: [RequestKey], quota: Quota) {
  claim @is_full(quota) or every key in keys { @has_key(key) }
  claim @only_adds_polite_codes(old self)
  claim before State.issue(_, asked, limit) { keys.has(asked) and limit == quota }

  for done, key in keys {
    invariant every earlier in keys[..done] { @has_key(earlier) }

    _ = @issue(key, quota) catch Full(_) { return }
  }
}
