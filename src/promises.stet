// What a client is promised, in terms of the bytes that it sends and gets. main.stet claims this of
// every reply. The words and limits are README.md's, and are written out again so that a slip in
// the code can't change them. The rules' numbers are those in NOTES.md.
import ./codes { Code }
import ./keys { RequestKey }
import ./saves { Snapshot }
import ./slips
import ./state { State }
import ./typos { is_typed_with, is_typed_with_one_missing, is_typed_with_one_typo }

// Returns the rest of the line, if the datagram begins with this word.
pub spec fn subject_of(datagram: [u8], word: [u8]) -> [u8]? {
  ending = if datagram.ends_with("\r\n") { 2 } else if datagram.ends_with("\n") { 1 } else { 0 }
  line = datagram[..datagram.size - ending]
  if line == word { [] } else { line.strip_prefix(word + " ") }
}

// Rule 8. A client that reads by the line can't take part of one reply for another.
pub spec fn is_one_line(reply: [u8]) -> Bool {
  reply.ends_with("\n") and every byte in reply[..reply.size - 1] { byte >= 32 and byte != 127 }
}

spec fn is_key(key: [u8]) -> Bool {
  1 <= key.size <= 255 and is_utf8(key) and every byte in key { byte >= 0x20 and byte != 0x7f }
}

// How a reply repeats a key or typed text.
pub spec fn shown(subject: [u8]) -> [u8] {
  subject.map(byte => if byte is 0..=31 | 127 { '?' } else { byte })
}

spec fn gives_code(reply: [u8], word: [u8], code: Code, subject: [u8]) -> Bool {
  reply == word + " " + code + " " + shown(subject) + "\n"
}

// Rules 4, 5 and 11. A key that has a saved code gets it in any case, even at the quota or while
// the disk is failing. No other code is given, and a refusal says whether the quota is used up.
pub spec fn answers_issue(reply: [u8], key: [u8]) -> Bool {
  if not is_key(key) {
    reply == "BADKEY " + shown(key) + "\n"
  } else {
    any Snapshot.get() returned on_disk {
      any asked: RequestKey { asked == key and answers_key(reply, asked, on_disk) }
    }
  }
}

spec fn answers_key(reply: [u8], key: RequestKey, on_disk: State) -> Bool {
  if on_disk.has_key(key) {
    any code: Code {
      on_disk.is_code_for(key, code) and gives_code(reply, "CODE", code, key)
    }
  } else if on_disk.is_full(10_000_000) {
    reply == "FULL " + shown(key) + "\n"
  } else {
    reply == "RETRY " + shown(key) + "\n"
  }
}

// Rule 11. Only such a key has to wait for the disk.
pub spec fn needs_code(key: [u8]) -> Bool {
  is_key(key)
    and any Snapshot.get() returned on_disk {
      any asked: RequestKey {
        asked == key and not on_disk.has_key(asked) and not on_disk.is_full(10_000_000)
      }
    }
}

// Rule 2. A saved code with at most one wrong character resolves to its original.
pub spec fn repairs(reply: [u8], typed: [u8]) -> Bool {
  any Snapshot.get() returned on_disk {
    every code: Code {
      if on_disk.has_issued(code) {
        (if is_typed_with(typed, 0, code) { gives_code(reply, "EXACT", code, typed) })
          and (if is_typed_with_one_typo(typed, code) {
            gives_code(reply, "REPAIRED", code, typed)
          })
      }
    }
  }
}

spec fn is_unknown(reply: [u8], typed: [u8]) -> Bool { reply == "UNKNOWN " + shown(typed) + "\n" }

// Rule 3. With two wrong characters, the server admits that it can't tell.
pub spec fn never_guesses(reply: [u8], typed: [u8]) -> Bool {
  every meant: Code {
    if is_typed_with(typed, 2, meant) { is_unknown(reply, typed) }
  }
}

// Rule 7. A code with a character left out reaches no other, unless it has a twin that's saved.
// `State.rules` shows that only codes in old data have one.
pub spec fn keeps_to_its_order(reply: [u8], typed: [u8]) -> Bool {
  any Snapshot.get() returned on_disk {
    every meant: Code {
      if is_typed_with_one_missing(typed, meant) and not on_disk.has_twin_of(meant) {
        is_unknown(reply, typed) or gives_code(reply, "REPAIRED", meant, typed)
      }
    }
  }
}

// Rules 3 and 5. Whatever was typed, any other reply gives a saved code that's that close to it.
pub spec fn answers_resolve(reply: [u8], typed: [u8]) -> Bool {
  is_unknown(reply, typed)
    or any Snapshot.get() returned on_disk {
      any code: Code {
        on_disk.has_issued(code)
          and ((is_typed_with(typed, 0, code) and gives_code(reply, "EXACT", code, typed))
            or (is_typed_with_one_typo(typed, code) and gives_code(reply, "REPAIRED", code, typed)))
      }
    }
}

// The codes in order, with a comma between each and the next.
pub spec fn listed(found: [Code]) -> [u8] {
  claim every byte in result { byte >= 32 and byte != 127 }

  last = found.last() else return []
  if found.size == 1 { last[..] } else { listed(found[..found.size - 1]) + "," + last }
}

spec fn suggests(reply: [u8], found: [Code], typed: [u8]) -> Bool {
  if found.is_empty() {
    reply == "NOTHING " + shown(typed) + "\n"
  } else {
    reply == "MAYBE " + listed(found) + " " + shown(typed) + "\n"
  }
}

// Rules 5 and 9. The reply lists just the saved codes that fit, once each and in ASCII order.
pub spec fn answers_suggest(reply: [u8], typed: [u8]) -> Bool {
  any Snapshot.get() returned on_disk {
    any found: List<Code> {
      suggests(reply, found, typed) and slips.is_in_ascii_order(found) and every code: Code {
        found.has(code) == (on_disk.has_issued(code) and slips.fits(typed, code))
      }
    }
  }
}

// Rule 9. A saved code with one slip is suggested with no other, unless it has a twin that's saved.
pub spec fn suggests_alone(reply: [u8], typed: [u8]) -> Bool {
  any Snapshot.get() returned on_disk {
    every meant: Code {
      if on_disk.has_issued(meant) and slips.fits(typed, meant) and not on_disk.has_twin_of(meant) {
        gives_code(reply, "MAYBE", meant, typed)
      }
    }
  }
}
