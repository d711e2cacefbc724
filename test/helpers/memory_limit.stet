// Starts the built server at a memory limit.
import exec
import io
import net
import ./client { check_lookups }
import ./server { Setup, stop_server, try_to_start, usual_setup }

// Returns none if the server refuses to start at this limit, and checks how it does so.
pub fn start_with_memory(port: net.Port, megabytes: Int) -> exec.Child? {
  setup = Setup {
    ..usual_setup(port),
    variables: [exec.any_env("STET_MEMORY", "{megabytes}M")],
    log: :file("log", :truncate),
  }

  match try_to_start(setup) {
    :ready(server) => return server
    :refused(exit_code) => if exit_code != 1 { panic("a refusal didn't exit with 1") }
  }

  if not io.read("log").contains("the memory limit is too low for the data") {
    panic("a refusal didn't say why")
  }

  none
}

// Returns whether the server starts at this limit. If it does, it has to answer for the saved key.
pub fn restarts_with_memory(port: net.Port, megabytes: Int, key: Str, code: Str) -> Bool {
  server = start_with_memory(port, megabytes) else return false
  check_lookups(port, key, code)
  stop_server(server)
  true
}
