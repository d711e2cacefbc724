// Finds a key's code, however the key is spelled.
part of state

spec fn State.has_spelling(self, key: RequestKey, spelling: RequestKey) -> Bool {
  is_same_key(key, spelling) and @issued.row(spelling) is not none
}

// Whether the key is saved, in any case.
pub spec fn State.has_key(self, key: RequestKey) -> Bool {
  any spelling: RequestKey { @has_spelling(key, spelling) }
}

// Whether the code is saved for this very spelling or, if that has none, for another of the key's.
pub spec fn State.is_code_for(self, key: RequestKey, code: Code) -> Bool {
  if @issued.row(key) is some(own) { return own == code }
  any spelling: RequestKey { is_same_key(key, spelling) and @issued.row(spelling) == code }
}

spec fn is_mixed_case_of(key: RequestKey, lowercase: Str) -> Bool {
  key.lower_ascii() == lowercase and key != lowercase and key != key.upper_ascii()
}

fn State.code_in_mixed_case(self, lowercase: Text) -> Code? {
  claim match result {
    some(code) => any key: RequestKey {
      is_mixed_case_of(key, lowercase) and @issued.row(key) == code
    }
    none => every key: RequestKey {
      if is_mixed_case_of(key, lowercase) { @issued.row(key) is none }
    }
  }

  @issued.all_with_key(it => it.mixed_case, lowercase).first()?.value()
}

// Where old data has several spellings of a key, each keeps its own code. Any other spelling gets
// that of the first in byte order, in which capitals come before small letters.
pub fn State.code_for(self, key: RequestKey) -> Code? {
  claim (result is not none) == @has_key(key)
  claim if result is some(code) { @is_code_for(key, code) }

  prove every other: RequestKey {
    is_same_key(key, other) == (key.lower_ascii() == other.lower_ascii())
      and is_same_key(key, other) == (key.upper_ascii() == other.upper_ascii())
  }

  @issued.get(key)
    else @issued.get(RequestKey(key.upper_ascii()))
    else @code_in_mixed_case(key.lower_ascii())
    else @issued.get(RequestKey(key.lower_ascii()))
}
