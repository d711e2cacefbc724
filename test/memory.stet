// Has the built server fill its memory limit, and restarts it at every limit up to that one.
import net
import ./helpers/client { ask_all, check_lookups, code_in }
import ./helpers/memory_limit { restarts_with_memory, start_with_memory }
import ./helpers/server { given_port, kill }

// In megabytes. The runtime takes nothing lower.
const lowest_limit = 16

const batch = 1_000

fn fill(port: net.Port) {
  var first = 0
  loop {
    replies = ask_all(port, List.filled_by(batch, i => "ISSUE Order-{(first + i).zero_pad(200)}"))
    if replies.any(reply => reply.starts_with("RETRY ")) { return }
    first += batch
  }
}

fn fill_and_restart(port: net.Port, limit: Int) {
  first_run = start_with_memory(port, limit) else panic("the server refused empty data")
  code = code_in(ask_all(port, ["ISSUE Order-7"])[0])
  fill(port)
  check_lookups(port, "Order-7", code)
  kill(first_run)

  // The data takes more than half of the limit that it filled. With more, it may answer or refuse.
  for lower in lowest_limit..limit by 2 {
    has_started = restarts_with_memory(port, lower, "Order-7", code)
    if has_started and lower <= limit / 2 { panic("it started with no room, at {lower}M") }
  }

  if not restarts_with_memory(port, limit, "Order-7", code) { panic("it refused what it saved") }
}

fn main() {
  port = given_port()
  fill_and_restart(port, 64)
  fill_and_restart(net.Port(port + 1), lowest_limit)
}
