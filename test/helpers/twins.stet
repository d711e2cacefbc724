// Looks for twins among many codes, without any of the code that the server uses to avoid them.

// Lists what's left of each code without one character, as numbers so that ten million codes fit in
// memory. Twins would put the same number there twice, and so would a repeated code.
pub fn check_no_twins(codes: [Text]) {
  var shortened = List<u64>()
  for code in codes {
    var eights = List.filled_by(9, at => {
      "{code[..at]}{code[at + 1..]}".bytes.be64(0) else panic("a code has nine characters")
    })

    eights.dedup()  // Either of a doubled character leaves the same eight.
    shortened.append(eights)
  }

  shortened.sort()
  for at in 1..shortened.size {
    if shortened[at] == shortened[at - 1] { panic("two of the codes are twins") }
  }
}
