// Stalls the built server's disk under a new key, and checks that it still answers and still stops.
import io
import net
import ./helpers/client { ask, check_lookups }
import ./helpers/server { data_folder, given_port }
import ./helpers/strace { delay_calls, start_with_one_key, Started, stop_and_restart }

fn stall(port: net.Port, calls: Str) {
  io.remove_tree(data_folder(port))
  Started { server, code } = start_with_one_key(port)
  tracer = delay_calls(server, port, calls, "30s")
  if ask(port, "ISSUE b", 1s) is some(reply) { panic("with {calls} stalled, b got: {reply}") }
  check_lookups(port, "a", code)
  stop_and_restart(server, tracer, port, code)
}

fn main() {
  port = given_port()

  // A write, the sync that follows it, and then any call at all on the data.
  for calls in ["pwrite64", "fdatasync", "all"] { stall(port, calls) }
}
