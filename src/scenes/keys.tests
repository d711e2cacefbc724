// Rule 4: a key keeps its code in every spelling, and no other key gets that code.
import tasks
import server/scenarios { power_loss, set_disk_fault, start }
import ./server { issue, send, with_codes, with_server }

with scenarios

test "a key gets the same code every time, even after a power failure" {
  with_server(() => {
    code = issue("order 1")
    expect code.size == 9 and code.bytes.all(character => "23456789FHKLMRWXY".has(character))
    expect issue("order 1", client: "other") == code
    expect issue("order 2") != code

    power_loss()
    start([])
    expect issue("order 1") == code
  })
}

test "clients that send one key at once get one code, and other keys get others" {
  with_server(() => {
    keys = ["a", "a", "b", "a"]
    issued = simulate(only: [], () => tasks.map_index(4, i => issue(keys[i], client: "app-{i}")))
    expect issued[0] == issued[1] and issued[0] == issued[3] and issued[0] != issued[2]
  })
}

test "keys that look alike, or differ only in spaces or punctuation, get different codes" {
  with_server(() => {
    spaced: List<Text> = ["a", "a ", " a", "a b", "a  b", "a-b", "ab", " "]
    punctuated: List<Text> = ["order-1", "order_1", "order 1", "order-1 ", "a[1]", `a{1}`]
    accented: List<Text> = ["\u{e9}", "\u{c9}", "e\u{301}"]
    long: List<Text> = ["{"k".repeat(254)}1", "{"k".repeat(254)}2"]
    keys = spaced + punctuated + accented + long
    expect Set.of(keys.map(key => issue(key))).size == keys.size
  })
}

// ## Keys in either case

test "a key gets its code in any case, and the reply spells it as the request did" {
  with_server(() => {
    code = issue("order-1042")
    expect send("ISSUE ORDER-1042") == "CODE {code} ORDER-1042\n"

    start([])
    expect send("ISSUE oRdEr-1042") == "CODE {code} oRdEr-1042\n"
  })
}

test "the longest key matches in either case, and a longer one is still bad" {
  with_server(() => {
    expect issue("k".repeat(255)) == issue("K".repeat(255))

    too_long = "K".repeat(256)
    expect send("ISSUE {too_long}") == "BADKEY {too_long}\n"
  })
}

test "the case of a letter outside ASCII tells keys apart" {
  with_server(() => {
    code = issue("café")
    expect issue("CAFé") == code
    expect issue("CAFÉ") != code
  })
}

test "clients that spell a key differently at once, on a slow disk, get one code" {
  with_server(() => {
    set_disk_fault(:slow(2s))
    keys = [
      each("3f2a9c1e-7b4d-4e0a-9c55-d1e8f6a0b2c7", "3f2a9c1e-7b4d-4e0a-9C55-D1E8F6A0B2C7"),
      "3F2A9C1E-7B4D-4E0A-9C55-D1E8F6A0B2C7",
    ]
    issued = simulate(only: [], () => tasks.map_index(2, i => issue(keys[i], client: "app-{i}")))
    expect issued[0] == issued[1]
  })
}

// ## Keys in old data

test "a key that old data has with a capital is found in any case" {
  with_codes([("Order-7", "9RK5HY9MM")], () => {
    for key in ["order-7", "ORDER-7", "Order-7"] {
      expect send("ISSUE {key}") == "CODE 9RK5HY9MM {key}\n"
    }
  })
}

test "spellings that have a code each in old data keep them, and any other gets the first's" {
  rows = [("order-7", "4L5X4544M"), ("Order-7", "9RK5HY9MM"), ("ORDEr-7", "KM273K62R")]
  with_codes(each(rows[..], rows.reversed()), () => {
    for _ in 0..2 {
      for key in ["ORDER-7", "oRdEr-7"] { expect issue(key) == "KM273K62R" }
      for (key, code) in rows {
        expect issue(key) == code
        expect send("RESOLVE {code}") == "EXACT {code} {code}\n"
        expect send("SUGGEST {code[1..]}") == "MAYBE {code} {code[1..]}\n"
      }

      start([])
    }
  })
}

test "a code that was issued before its word was listed keeps its key and its answers" {
  with_codes([("order-1", "XKYK367Y3")], () => {
    for round in 0..2 {
      expect send("ISSUE order-1") == "CODE XKYK367Y3 order-1\n"
      expect send("RESOLVE XKYK367Y3") == "EXACT XKYK367Y3 XKYK367Y3\n"
      expect send("SUGGEST XKYK367Y") == "MAYBE XKYK367Y3 XKYK367Y\n"
      expect issue("new-{round}").size == 9

      start([])
    }
  })
}
