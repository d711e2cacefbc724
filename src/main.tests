// These tests run the real main on a simulated network, disk and clock.
import server/scenarios { power_loss, start, udp_connect_to, write_bytes }

with scenarios

fn with_server(scenario: fn()) {
  scenarios.run(main, settings: ["--listen", "127.0.0.1:8090", "--data", "data"], scenario)
}

// Sends a datagram, and returns the reply, which is empty if there wasn't one.
fn send(datagram: [u8], client: Str = "app") -> Text {
  udp_connect_to(client, 8090)
  write_bytes(client, datagram, 10s).bytes().utf8_lossy()
}

// Returns the code in a reply, if it's one that gives this key a code.
fn code_in(reply: Str, key: Str) -> Text? {
  (try reply.strip_prefix("CODE ")).strip_suffix(" {key}\n")
}

fn issue(key: Str, client: Str = "app") -> Text {
  reply = send("ISSUE {key}\n", client)
  code_in(reply, key) else panic("no code in: {reply}")
}

test "a key gets the same code every time, even after a power failure" {
  with_server(() => {
    code = issue("order 1")
    expect code.size == 9 and code.bytes.all(character => "23456789FHKLMRWXY".has(character))
    expect issue("order 1", client: "other") == code
    expect issue("Order 1") != code

    power_loss()
    start([])
    expect issue("order 1") == code
  })
}

test "the line's ending isn't part of the key" {
  with_server(() => {
    code = issue("a")
    for ending in ["", "\r\n"] { expect send("ISSUE a{ending}") == "CODE {code} a\n" }
  })
}

test "a key is 1 to 255 bytes of text, with no control characters" {
  with_server(() => {
    for key in ["k".repeat(255), "commande n° 7"] { expect issue(key).size == 9 }
    for key in ["", "k".repeat(256), "a\tb", "a\nISSUE b"] {
      expect send("ISSUE {key}\n") == "BADKEY {key}\n"
    }

    expect send(concat(["ISSUE ", [0xff]])).starts_with("BADKEY ")
  })
}

test "a datagram that isn't a request gets no reply" {
  with_server(() => {
    for datagram in ["\n", "HELLO", "ISSUED a", "CODE 222222222 a\n", "ISSUE {"k".repeat(1_019)}"] {
      expect send(datagram) == ""
    }

    expect issue("a").size == 9
  })
}

test "a typed code resolves if at most one character is wrong" {
  with_server(() => {
    code = issue("a")
    power_loss()
    start([])

    lower = code.lower_ascii()
    one_wrong = "O{code[1..]}"
    two_wrong = "OO{code[2..]}"
    expect send("RESOLVE {code}\n") == "EXACT {code} {code}\n"
    expect send("RESOLVE {lower}\n") == "EXACT {code} {lower}\n"
    expect send("RESOLVE {one_wrong}\n") == "REPAIRED {code} {one_wrong}\n"
    expect send("RESOLVE {two_wrong}\n") == "UNKNOWN {two_wrong}\n"
  })
}

test "a code that was never issued is unknown, even if its checks are right" {
  with_server(() => {
    _ = issue("a")
    for typed in ["222223384", "222223385", "", "x".repeat(1_015)] {
      expect send("RESOLVE {typed}\n") == "UNKNOWN {typed}\n"
    }
  })
}
