// Stalls the built server's disk under a new key, and checks that it still answers and still stops.
import exec
import io
import net
import settings
import ./client { ask, ask_all, check_lookups, data_folder, start_server }
import ./strace { check_shutdown, delay_calls, start_with_one_key, Started }

fn stall(port: net.Port, calls: Str) {
  io.remove_tree(data_folder(port))
  Started { server, code } = start_with_one_key(port)
  tracer = delay_calls(server, port, calls, "30s")
  if ask(port, "ISSUE b", 1s) is some(reply) { panic("with {calls} stalled, b got: {reply}") }
  check_lookups(port, "a", code)
  check_shutdown(server)

  _ = exec.stop(tracer, :kill, 10s)
  if exec.wait_for_end(server) is not :exited(0) { panic("the server didn't exit with 0") }
  restarted = start_server(port)
  check_lookups(port, "a", code)
  _ = exec.stop(restarted, :term, 10s)
}

fn main() {
  port = settings.port("PORT") else panic("PORT isn't set")

  // A write, the sync that follows it, and then any call at all on the data.
  for calls in ["pwrite64", "fdatasync", "all"] { stall(port, calls) }
}
