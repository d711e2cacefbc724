// What a request key is, and which texts are spellings of one key.

const max_key_size = 255

// What an application calls its request. Those that differ only in the case of their ASCII letters
// are spellings of one key, which is saved as it was first spelled.
pub type RequestKey = Text
  where 1 <= it.size <= max_key_size and it.bytes.all(byte => byte >= ' ' and byte != 0x7f)

// Two spellings of one key differ only in the case of their ASCII letters, if at all.
pub spec fn is_same_key(first: [u8], second: [u8]) -> Bool {
  first.size == second.size and every i in 0..first.size { capital(first[i]) == capital(second[i]) }
}

spec fn capital(byte: u8) -> Int {
  if byte is 'a'..='z' { byte - 32 } else { byte }
}
