// Checks what the built server does with an address that it can't use, and with an empty datagram.
import io
import net
import ./helpers/client { ask, ask_all, check_lookups, code_in }
import ./helpers/server { given_port, Setup, start_server, stop_server, try_to_start, usual_setup }

fn check_bad_address() {
  if try_to_start(Setup { listen: "nonsense", folder: "new" }) is not :refused(2) {
    panic("a bad address wasn't refused with exit code 2")
  }

  if io.exists("new") { panic("a server with a bad address made its folder") }
}

fn check_address_in_use(port: net.Port) {
  if try_to_start(Setup { ..usual_setup(port), folder: "other" }) is not :refused(1) {
    panic("an address that's in use wasn't refused with exit code 1")
  }
}

fn main() {
  check_bad_address()

  port = given_port()
  server = start_server(port)
  code = code_in(ask_all(port, ["ISSUE a"])[0])
  check_address_in_use(port)
  if ask(port, "", 1s) is some(reply) { panic("an empty datagram got: {reply}") }

  check_lookups(port, "a", code)
  stop_server(server)
}
