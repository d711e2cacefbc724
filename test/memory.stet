// Has the built server fill its memory limit, and restarts it at that limit and at lower ones.
import exec
import net
import settings
import ./client { ask_all, check_lookups, code_in, restarts_with_memory, start_with_memory }

const limit = 64
const batch = 1_000

fn fill(port: net.Port) {
  var first = 0
  loop {
    replies = ask_all(port, List.filled_by(batch, i => "ISSUE Order-{(first + i).zero_pad(200)}"))
    if replies.any(reply => reply.starts_with("RETRY ")) { return }
    first += batch
  }
}

fn main() {
  port = settings.port("PORT") else panic("PORT isn't set")
  first_run = start_with_memory(port, limit) else panic("the server refused empty data")
  code = code_in(ask_all(port, ["ISSUE Order-7"])[0])
  fill(port)
  check_lookups(port, "Order-7", code)
  _ = exec.stop(first_run, :kill, 10s)

  if restarts_with_memory(port, limit / 2, "Order-7", code) { panic("it started with no room") }
  if not restarts_with_memory(port, limit, "Order-7", code) { panic("it refused what it saved") }
}
