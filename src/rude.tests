import ./codes

test "a word is found anywhere in a code, in letters or in digits" {
  for text in ["KKK222222", "222222KKK", "22253X222", "2F4R72222", "2222F4922", "222269222"] {
    expect is_rude(text)
  }
}

test "part of a word isn't rude" {
  for text in ["222222222", "KK2K22222", "X22222253", "626292222"] { expect not is_rude(text) }
}

test "the alphabet can spell every word on the list" {
  letters = codes.alphabet.bytes.map(character => as_letter(character))
  for word in words {
    expect word.bytes.all(c => letters.has(c)) or word.bytes.all(c => codes.alphabet.has(c))
  }
}

// If the list ruled out most codes, the search for a free one could go on forever.
test "the list rules out less than a fifth of the codes" {
  var sampled = 0, rude = 0
  for number in 0..codes.count by 1_009 {
    sampled += 1
    if is_rude(codes.from_number(number)) { rude += 1 }
  }

  expect rude < sampled / 5
}
