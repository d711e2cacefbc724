// Asks the built server, over real sockets.
import net
import tasks

const clients = 50

// Returns none if no reply comes in that time.
pub fn ask(port: net.Port, request: Str, timeout: Duration) -> Text? {
  :ok(socket) = Udp.connect("127.0.0.1", port) else panic("there's no socket")
  _ = Udp.write(socket, request)
  var reply = List<u8>()
  received = tasks.limit_waits(timeout, () => Udp.receive(socket, edit reply, 2_048))
  if received is :ok(_, _) { reply.utf8_lossy() } else { none }
}

// Sends the requests from many clients at once, and returns the replies in the same order.
pub fn ask_all(port: net.Port, requests: [Text]) -> List<Text> {
  tasks.map(requests, max_tasks: clients, request => {
    ask(port, request, 30s) else panic("no reply to: {request}")
  })
}

// Checks that RESOLVE, SUGGEST and a repeat of this saved key are each answered within a second.
pub fn check_lookups(port: net.Port, key: Str, code: Str) {
  for (request, expected) in [
    ("RESOLVE {code}", "EXACT {code} {code}\n"),
    ("SUGGEST {code}", "MAYBE {code} {code}\n"),
    ("ISSUE {key.upper_ascii()}", "CODE {code} {key.upper_ascii()}\n"),
  ] {
    reply = ask(port, request, 1s) else panic("no reply within a second to: {request}")
    if reply != expected { panic("{request} got: {reply}") }
  }
}

pub fn code_in(reply: Str) -> Text {
  ["CODE", code, _] = reply.words().list() else panic("no code in: {reply}")
  Text(code)
}

// Returns the codes of the keys from `first` up to `end`, which are numbers.
pub fn issue_all(port: net.Port, first: Int, end: Int) -> List<Text> {
  ask_all(port, List.filled_by(end - first, i => "ISSUE {first + i}")).map(reply => code_in(reply))
}
