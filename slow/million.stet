// Starts the built server on a million keys, at three memory limits. Saving them takes about a
// minute, so the gate leaves it out. README.md says how to run it.
import /test/helpers/client { ask_all, code_in }
import /test/helpers/memory_limit { restarts_with_memory }
import /test/helpers/server { given_port, start_server, stop_server }

fn main() {
  port = given_port()
  first_run = start_server(port)
  codes = ask_all(port, List.filled_by(1_000_000, i => "ISSUE Order-{i}")).map(it => code_in(it))
  stop_server(first_run)

  if restarts_with_memory(port, 50, "Order-7", codes[7]) { panic("it started with 50M") }
  _ = restarts_with_memory(port, 100, "Order-7", codes[7])
  if not restarts_with_memory(port, 150, "Order-7", codes[7]) { panic("it refused 150M") }
}
