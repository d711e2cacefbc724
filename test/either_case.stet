// Asks the built server for each of many keys in three spellings at once, and again after a kill.
import net
import ./helpers/client { ask_all, code_in }
import ./helpers/server { given_port, kill, start_server, stop_server }

const orders = 5_000

// Returns each order's code, which all of its spellings have to get.
fn issue_spelled(port: net.Port, words: [Str]) -> List<Text> {
  var keys = List<Text>()
  for order in 0..orders {
    // Each key is as long as a key can be, and each spelling has its turn to go first.
    for i in 0..words.size {
      keys.push("{words[(order + i) % words.size]}{order.zero_pad(250)}")
    }
  }

  replies = ask_all(port, keys.map(key => "ISSUE {key}"))
  codes = List.filled_by(orders, order => code_in(replies[order * words.size]))
  for i, reply in replies {
    if reply != "CODE {codes[i / words.size]} {keys[i]}\n" { panic("{keys[i]} got: {reply}") }
  }

  codes
}

fn main() {
  port = given_port()
  first_run = start_server(port)
  codes = issue_spelled(port, ["order", "ORDER", "Order"])
  if Set.of(codes).size != orders { panic("two orders share a code") }

  kill(first_run)
  second_run = start_server(port)
  if issue_spelled(port, ["oRdEr", "order"]) != codes { panic("a key's code changed after a kill") }

  stop_server(second_run)
}
