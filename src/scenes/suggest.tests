// Rules 9 and 10: SUGGEST lists the codes that fit a text with one slip.
import server/scenarios
import ./server { send, with_codes, with_one_code }

with scenarios

test "a code that's right, has one wrong character or was pasted is only ever a MAYBE" {
  with_one_code(() => {
    for typed in ["9RK5HY9MM", "9RK5HY9MX", "9RK5?Y9MM", "#9rk–5hy–9mm."] {
      expect send("SUGGEST {typed}") == "MAYBE 9RK5HY9MM {typed}\n"
    }
  })
}

test "a code with a character missing or extra is suggested, and still doesn't resolve" {
  with_one_code(() => {
    for typed in ["9RK5HY9M", "RK5-HY9-MM", "9RK5HY9MMM", "9RK05HY9MM"] {
      expect send("SUGGEST {typed}") == "MAYBE 9RK5HY9MM {typed}\n"
      expect send("RESOLVE {typed}") == "UNKNOWN {typed}\n"
    }
  })
}

test "a code with two neighbours swapped is suggested, unless it has another slip too" {
  with_one_code(() => {
    expect send("SUGGEST 9rk-5yh-9mm") == "MAYBE 9RK5HY9MM 9rk-5yh-9mm\n"
    expect send("RESOLVE 9rk-5yh-9mm") == "UNKNOWN 9rk-5yh-9mm\n"
    expect send("SUGGEST 9KR5HY9M") == "NOTHING 9KR5HY9M\n"
  })
}

test "two blanks are filled in, but not three, and not two wrong characters" {
  with_one_code(() => {
    for typed in ["9RK?HY9?M", "9RKSHY9NM"] {
      expect send("SUGGEST {typed}") == "MAYBE 9RK5HY9MM {typed}\n"
      expect send("RESOLVE {typed}") == "UNKNOWN {typed}\n"
    }

    for typed in ["9RK?H?9?M", "9RKSHY92M", "9RK2HY93M", "?????????"] {
      expect send("SUGGEST {typed}") == "NOTHING {typed}\n"
    }
  })
}

test "a control character is skipped, though the reply shows it as a blank" {
  with_one_code(() => {
    expect send("SUGGEST 9RK5\nY9MM\r\n") == "MAYBE 9RK5HY9MM 9RK5?Y9MM\n"
    expect send("SUGGEST 9RK\tHY9\tM") == "NOTHING 9RK?HY9?M\n"
  })
}

test "twins in old data are both suggested if both fit, in ASCII order" {
  with_codes([("a", "L5X4544MW"), ("b", "4L5X4544M")], () => {
    for typed in ["L5X4544M", "4L5X4544MW"] {
      expect send("SUGGEST {typed}") == "MAYBE 4L5X4544M,L5X4544MW {typed}\n"
    }

    expect send("SUGGEST 4L5X4544M") == "MAYBE 4L5X4544M 4L5X4544M\n"
  })
}

test "nothing is suggested for no text, or for a code that was never issued" {
  with_one_code(() => {
    expect send("SUGGEST") == "NOTHING \n"
    expect send("SUGGEST 4L5X4544M") == "NOTHING 4L5X4544M\n"
    expect send("SUGGESTS 9RK5HY9M") == ""
  })
}
