// Has the built server issue thousands of codes, and checks that they're far apart. After a kill,
// it has to repair each one, and give each key its code again.
import net
import ./helpers/client { ask_all, code_in }
import ./helpers/server { given_port, kill, start_server, stop_server }

const orders = 5_000

fn check_apart(codes: [Text]) {
  for at, code in codes {
    for earlier in codes[..at] {
      var differences = 0
      for position in 0..9 {
        if code[position] != earlier[position] { differences += 1 }
      }

      if differences < 4 { panic("{code} is too close to {earlier}") }
    }
  }
}

fn check_repairs(port: net.Port, codes: [Text]) {
  typed = List.filled_by(codes.size, i => "{codes[i][..i % 9]}O{codes[i][i % 9 + 1..]}")
  for i, reply in ask_all(port, typed.map(text => "RESOLVE {text}")) {
    if reply != "REPAIRED {codes[i]} {typed[i]}\n" { panic("{typed[i]} got: {reply}") }
  }
}

fn main() {
  port = given_port()
  first_run = start_server(port)

  // Each key is as long as a key can be.
  requests = List.filled_by(orders, order => "ISSUE {order.zero_pad(255)}")
  replies = ask_all(port, requests)
  codes = replies.map(reply => code_in(reply))
  check_apart(codes)

  kill(first_run)
  second_run = start_server(port)
  check_repairs(port, codes)
  if ask_all(port, requests) != replies { panic("a key's code changed after a kill") }

  longest = "x".repeat(1_024 - "RESOLVE ".size)
  if ask_all(port, ["RESOLVE {longest}"]) != ["UNKNOWN {longest}\n"] {
    panic("the longest request got the wrong reply")
  }

  stop_server(second_run)
}
