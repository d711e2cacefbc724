// Rules 2, 3 and 7: RESOLVE repairs one wrong character, and reaches nobody else's order.
import server/scenarios { power_loss, start }
import ./server { issue, send, with_codes, with_one_code, with_server }

with scenarios

test "a typed code resolves if at most one character is wrong" {
  with_server(() => {
    code = issue("a")
    power_loss()
    start([])

    lower = code.lower_ascii()
    one_wrong = "O{code[1..]}"
    two_wrong = "OO{code[2..]}"
    expect send("RESOLVE {code}\n") == "EXACT {code} {code}\n"
    expect send("RESOLVE {lower}\n") == "EXACT {code} {lower}\n"
    expect send("RESOLVE {one_wrong}\n") == "REPAIRED {code} {one_wrong}\n"
    expect send("RESOLVE {two_wrong}\n") == "UNKNOWN {two_wrong}\n"
  })
}

test "a code in groups resolves as it does without them" {
  with_server(() => {
    code = issue("a")
    start_of_code = "{code[..3].lower_ascii()}-{code[3..6]} "
    exact = "{start_of_code}{code[6..]}"
    two_wrong = "{start_of_code}{code[6..7]}OO"
    expect send("RESOLVE {exact}\n") == "EXACT {code} {exact}\n"
    expect send("RESOLVE {two_wrong}\n") == "UNKNOWN {two_wrong}\n"
    for wrong in ["O", "é", "-"] {
      typed = "{start_of_code}{code[6..8]}{wrong}"
      expect send("RESOLVE {typed}\n") == "REPAIRED {code} {typed}\n"
    }
  })
}

test "a code that was never issued is unknown, even if its checks are right" {
  with_server(() => {
    _ = issue("a")
    for typed in ["222223384", "222223385", "", "x".repeat(1_015)] {
      expect send("RESOLVE {typed}\n") == "UNKNOWN {typed}\n"
    }
  })
}

test "a hyphen is repaired in a character's place, but not where it hides a missing one" {
  with_codes([("a", "KM273K62R")], () => {
    expect send("RESOLVE KM27-3K6R") == "UNKNOWN KM27-3K6R\n"
    expect send("RESOLVE KM27-K62R") == "REPAIRED KM273K62R KM27-K62R\n"
  })
}

test "one mistyped separator in a code in threes is repaired" {
  with_one_code(() => {
    for typed in ["9RK05HY-9MM", "9rk 5hy_9mm", "9RK-5HY–9MM"] {
      expect send("RESOLVE {typed}") == "REPAIRED 9RK5HY9MM {typed}\n"
      expect send("SUGGEST {typed}") == "MAYBE 9RK5HY9MM {typed}\n"
    }

    expect send("RESOLVE 9RK\t5HY-9MM") == "REPAIRED 9RK5HY9MM 9RK?5HY-9MM\n"
    expect send("RESOLVE 9RK-5HY-9MM") == "EXACT 9RK5HY9MM 9RK-5HY-9MM\n"
  })
}

test "a mistyped separator isn't repaired beside another slip, or in other groups" {
  with_one_code(() => {
    for typed in ["9RK_5HY_9MM", "9RK_5HY-9MX", "9RK05HY9MM", "9RK5-HY-MM", "9RK5_HY-9MM"] {
      expect send("RESOLVE {typed}") == "UNKNOWN {typed}\n"
    }

    // This one's checks are right, but it was never issued.
    expect send("RESOLVE 4L5_X45-44M") == "UNKNOWN 4L5_X45-44M\n"
  })
}

test "with a stray space too, a mistyped separator is only suggested" {
  with_one_code(() => {
    expect send("RESOLVE 9RK05HY-9MM ") == "UNKNOWN 9RK05HY-9MM \n"
    expect send("SUGGEST 9RK05HY-9MM ") == "MAYBE 9RK5HY9MM 9RK05HY-9MM \n"
  })
}

test "twins in old data keep their keys and their answers" {
  with_codes([("a", "4L5X4544M"), ("b", "L5X4544MW")], () => {
    expect send("ISSUE a") == "CODE 4L5X4544M a\n"
    expect send("ISSUE b") == "CODE L5X4544MW b\n"
    for code in ["4L5X4544M", "L5X4544MW"] {
      expect send("RESOLVE {code}") == "EXACT {code} {code}\n"
    }

    expect send("RESOLVE L5X4544M ") == "REPAIRED L5X4544MW L5X4544M \n"
    expect issue("c").size == 9
  })
}
