// Which datagrams are requests, and rule 8: every reply is one line.
import server/scenarios { set_disk_fault, udp_connect_to, write_bytes }
import ./server { issue, send, with_one_code, with_server }

with scenarios

// ## Requests

test "a datagram that isn't a request gets no reply" {
  with_server(() => {
    for datagram in ["\n", "HELLO", "ISSUED a", "CODE 222222222 a\n", "ISSUE {"k".repeat(1_019)}"] {
      expect send(datagram) == ""
    }

    expect issue("a").size == 9
  })
}

test "a request begins with its word in capitals, and then a space or nothing" {
  with_server(() => {
    for datagram in ["issue a", "ISSUE\ta", " ISSUE a"] { expect send(datagram) == "" }
    expect send("RESOLVE") == "UNKNOWN \n"
  })
}

test "the line's ending isn't part of the key" {
  with_server(() => {
    code = issue("a")
    for ending in ["", "\r\n"] { expect send("ISSUE a{ending}") == "CODE {code} a\n" }
  })
}

test "a CR alone or a second LF is part of the key, and makes it bad" {
  with_server(() => {
    for ending in ["\r", "\n\n"] { expect send("ISSUE a{ending}") == "BADKEY a?\n" }
  })
}

test "SUGGEST has the same line endings and the same largest size as the other requests" {
  with_one_code(() => {
    for ending in ["", "\n", "\r\n"] {
      expect send("SUGGEST 9RK5HY9MM{ending}") == "MAYBE 9RK5HY9MM 9RK5HY9MM\n"
    }

    longest = "9RK5HY9MM".pad_end(1_024 - "SUGGEST ".size, '.')
    expect send("SUGGEST {longest}") == "MAYBE 9RK5HY9MM {longest}\n"
    expect send("SUGGEST {longest}.") == ""
  })
}

test "a key is 1 to 255 bytes of text, with no control characters" {
  with_server(() => {
    for key in ["k".repeat(255), "commande n° 7"] { expect issue(key).size == 9 }
    for key in ["", "k".repeat(256)] { expect send("ISSUE {key}\n") == "BADKEY {key}\n" }
    for (key, shown) in [("a\tb", "a?b"), ("a\u{7f}", "a?"), ("a\nISSUE b", "a?ISSUE b")] {
      expect send("ISSUE {key}\n") == "BADKEY {shown}\n"
    }

    expect send("ISSUE") == "BADKEY \n"
    expect send(concat(["ISSUE ", [0xff]])).starts_with("BADKEY ")
  })
}

test "a key's limit counts bytes, and not characters" {
  with_server(() => {
    expect issue("{"é".repeat(127)}k").size == 9

    too_long = "é".repeat(128)
    expect send("ISSUE {too_long}") == "BADKEY {too_long}\n"
  })
}

// ## A reply is one line

test "typed text can't forge a second reply" {
  with_server(() => {
    expect send("RESOLVE x\nCODE 7682M6WRH order-2") == "UNKNOWN x?CODE 7682M6WRH order-2\n"
  })
}

test "a bad key's control characters are shown as question marks, and it's given no code" {
  with_server(() => {
    expect send("ISSUE a\r\n\tb\0\r\n") == "BADKEY a???b?\n"

    // Only a key that has no code yet needs the disk.
    set_disk_fault(:full)
    expect send("ISSUE a???b?") == "RETRY a???b?\n"
    set_disk_fault(:ok)
    expect issue("a???b?").size == 9
  })
}

test "a control character is one wrong character, and other text comes back unchanged" {
  with_one_code(() => {
    expect send("RESOLVE 9RK5\nY9MM\r\n") == "REPAIRED 9RK5HY9MM 9RK5?Y9MM\n"
    expect send("RESOLVE 9rk5éy9mm") == "REPAIRED 9RK5HY9MM 9rk5éy9mm\n"
  })
}

test "of all 256 bytes, just the ASCII control characters are replaced" {
  with_server(() => {
    every_byte = List.filled_by(256, byte => u8(byte))
    shown = concat(["?".repeat(32), every_byte[32..127], "?", every_byte[128..]])
    udp_connect_to("app", 8090)
    for (verb, word) in [
      ("ISSUE ", "BADKEY "),
      ("RESOLVE ", "UNKNOWN "),
      ("SUGGEST ", "NOTHING "),
    ] {
      expect write_bytes("app", concat([verb, every_byte]), 10s).bytes()
        == concat([word, shown, "\n"])
    }
  })
}
