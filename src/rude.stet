// The words that no new code may spell. The list can be changed freely, since a code that has been
// issued stays valid.

// The alphabet has no vowels, so this only has the words that digits and abbreviations can spell.
const words: List<Text> = [
  "ARSE", "ASS", "BALLS", "BREAST", "FAG", "FAK", "FART", "FFS", "FK", "FML", "GAY", "HATE", "HEEB",
  "HELL", "HTLR", "KKK", "KYKE", "KYS", "MF", "MLF", "MYLF", "SEX", "SHAG", "SHAT", "SHT", "SHYT",
  "SLAG", "SLT", "TEAT", "TWAT", "TWT", "WHRE", "WTF", "XXX", "69", "88", "666",
]

// The letter that a reader may see in a digit.
table as_letter(character: u8) -> u8 {
  '2'        => 'Z'
  '3'        => 'E'
  '4'        => 'A'
  '5'        => 'S'
  '6' or '9' => 'G'
  '7'        => 'T'
  '8'        => 'B'
  else       => character
}

spec fn looks_like(character: u8, wanted: u8) -> Bool {
  character == wanted
    or (character, wanted) is ('2', 'Z')
      | ('3', 'E')
      | ('4', 'A')
      | ('5', 'S')
      | ('6', 'G')
      | ('7', 'T')
      | ('8', 'B')
      | ('9', 'G')
}

spec fn spells_at(code: [u8], word: [u8], at: Int) -> Bool {
  0 <= at <= code.size - word.size and every i in 0..word.size { looks_like(code[at + i], word[i]) }
}

pub fn is_rude(code: [u8]) -> Bool {
  claim result == any word in words {
    any at in 0..code.size + 1 { spells_at(code, word, at) }
  }

  letters = code.map(character => as_letter(character))
  words.any(word => code.contains(word) or letters.contains(word))
}
