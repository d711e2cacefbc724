import ./codes

test "a word is found anywhere in a code, in letters or in digits" {
  for text in ["KKK222222", "222222KKK", "22253X222", "2F4R72222", "2222F4922", "222269222"] {
    expect is_rude(text)
  }
}

test "the offensive codes that reached customers are rude" {
  for code in ["XKYK367Y3", "8H338R457", "H7LR428MM", "8H3WHR34Y"] { expect is_rude(code) }
}

// Each way that a code could spell a listed word. This is written out by hand, so that a word can't
// leave the list unnoticed.
const spellings = """
  4R53 455 84LL5 8R3457 F46 F49 F4R7 FF5 FK FML 64Y 94Y H473 H3LL KKK KY5 MF 53X 5H46 5H49 5H47 5H7
  5L46 5L49 5L7 7347 7W47 7W7 W7F XXX 69 88 666
  KYK3 H338 H7LR WHR3 5HY7 F4K MLF MYLF
  """

test "every word that has been listed is still found, wherever it stands" {
  for spelling in spellings.words() {
    for at in 0..=9 - spelling.size { expect is_rude("{"2".repeat(at)}{spelling}".pad_end(9, '2')) }
  }
}

test "part of a word isn't rude" {
  for text in ["222222222", "KK2K22222", "X22222253", "626292222"] { expect not is_rude(text) }
}

test "the alphabet can spell every word on the list" {
  letters = codes.alphabet.bytes.map(character => as_letter(character))
  for word in words {
    expect word.bytes.all(c => letters.has(c)) or word.bytes.all(c => codes.alphabet.has(c))
  }
}

// If the list ruled out most codes, the search for a free one could go on forever.
test "the list rules out less than a fifth of the codes" {
  var sampled = 0, rude = 0
  for number in 0..codes.count by 1_009 {
    sampled += 1
    if is_rude(codes.from_number(number)) { rude += 1 }
  }

  expect rude < sampled / 5
}
