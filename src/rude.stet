// The words that no new code may spell. The list can be changed freely, since a code that has been
// issued stays valid.

// The alphabet has no vowels, so this only has the words that digits and abbreviations can spell.
const words: List<Text> = [
  "ARSE", "ASS", "BALLS", "BREAST", "FAG", "FART", "FFS", "FK", "FML", "GAY", "HATE", "HELL",
  "KKK", "KYS", "MF", "SEX", "SHAG", "SHAT", "SHT", "SLAG", "SLT", "TEAT", "TWAT", "TWT", "WTF",
  "XXX", "69", "88", "666",
]

// The letter that a reader may see in a digit.
table as_letter(character: u8) -> u8 {
  '2'        => 'Z'
  '3'        => 'E'
  '4'        => 'A'
  '5'        => 'S'
  '6' or '9' => 'G'
  '7'        => 'T'
  '8'        => 'B'
  else       => character
}

pub fn is_rude(code: [u8]) -> Bool {
  letters = code.map(character => as_letter(character))
  words.any(word => code.contains(word) or letters.contains(word))
}
