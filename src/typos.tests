fn code_for(typed: [u8]) -> Code? { meant_by(typed)?.code }

fn in_threes(characters: Characters, separator: Str) -> List<u8> {
  concat([characters[..3], separator, characters[3..6], separator, characters[6..]])
}

const sample = codes.from_number(1_234_567)

test "any byte in any position is repaired" {
  for position in 0..9 {
    for byte in 0..256 {
      var typed = sample
      typed[position] = u8(byte)
      expect code_for(typed) == sample
    }
  }
}

test "any character in any code is repaired" (
  number: codes.Number,
  position: Position,
  wrong: Char,
) {
  code = codes.from_number(number)
  expect code_for(concat([code[..position], "{wrong}", code[position + 1..]])) == code

  grouped = in_threes(code, "-")
  at = position + position / 3
  expect code_for(concat([grouped[..at], "{wrong}", grouped[at + 1..]])) == code
}

test "any byte in any position of a code in threes is repaired, even a separator" {
  for separator in ["-", " "] {
    for at in 0..11 {
      for byte in 0..256 {
        var typed = in_threes(sample, separator)
        typed[at] = u8(byte)
        expect code_for(typed) == sample
      }
    }
  }
}

test "a swapped pair is no code at all" (number: codes.Number, first: Position, second: Position) {
  code = codes.from_number(number)
  var typed = copy code
  typed.swap(first, second)
  expect typed == code or code_for(typed) is none
}

test "case is ignored, and so are spaces and hyphens between the characters" {
  code = codes.from_number(codes.count - 1)
  for typed in ["yyyyyylrl", "YYY-YYY-LRL", " yyy yyy lrl ", "YYY-YéY-LRL", "YYY-YYLRL"] {
    expect code_for(typed) == code
  }

  for typed in ["YYYY-YYL-RL", "Y Y Y Y Y Y L R L", "YYYYY-YLRO"] { expect code_for(typed) == code }
}

test "a separator that's out of place isn't a typo, even if the other is where threes have one" {
  code = codes.from_number(codes.count - 1)
  for typed in ["YYY-YY-YLRL", "YY-YYYY-LRL", "YYY-YYYLRL "] {
    expect meant_by(typed) == Meant { code, is_repaired: false }
  }
}

test "a missing or an extra character isn't guessed at" {
  for typed in ["", "YYYYYYLR", "YYYYYYLRLL", "YYY-YYY-LR", "-".repeat(1_000)] {
    expect read(typed) is none
  }
}
