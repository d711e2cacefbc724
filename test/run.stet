// Checks the built server on real sockets and a real disk, with thousands of codes. It's run in an
// empty folder, with the program's path in PROGRAM and a free port in PORT.
import exec
import net
import settings
import tasks

const orders = 5_000
const clients = 50

fn start_server(port: net.Port) -> exec.Child {
  program = Env.get("PROGRAM") else panic("PROGRAM isn't set")
  command = exec.any_program(program, ["--listen", "127.0.0.1:{port}", "--data", "data"])
  :started(server) = exec.start(command, exec.Start { output: :pipe, error: :inherit })
    else panic("the server didn't start")
  if Exec.stream(server, :output)?.next() is none { panic("the server didn't get ready") }
  server
}

// Sends the requests from many clients at once, and returns the replies in the same order.
fn ask_all(port: net.Port, requests: [Text]) -> List<Text> {
  tasks.map(requests, max_tasks: clients, request => {
    :ok(socket) = Udp.connect("127.0.0.1", port) else panic("there's no socket")
    _ = Udp.write(socket, request)
    var reply = List<u8>()
    received = tasks.limit_waits(30s, () => Udp.receive(socket, edit reply, 2_048))
    if received is not :ok(_, _) { panic("no reply to: {request}") }
    reply.utf8_lossy()
  })
}

fn check_apart(codes: [Text]) {
  for at, code in codes {
    for earlier in codes[..at] {
      var differences = 0
      for position in 0..9 {
        if code[position] != earlier[position] { differences += 1 }
      }

      if differences < 4 { panic("{code} is too close to {earlier}") }
    }
  }
}

fn check_repairs(port: net.Port, codes: [Text]) {
  typed = List.filled_by(codes.size, i => "{codes[i][..i % 9]}O{codes[i][i % 9 + 1..]}")
  for i, reply in ask_all(port, typed.map(text => "RESOLVE {text}")) {
    if reply != "REPAIRED {codes[i]} {typed[i]}\n" { panic("{typed[i]} got: {reply}") }
  }
}

fn main() {
  port = settings.port("PORT") else panic("PORT isn't set")
  first_run = start_server(port)

  // Each key is as long as a key can be.
  requests = List.filled_by(orders, order => "ISSUE {order.zero_pad(255)}")
  replies = ask_all(port, requests)
  codes = replies.map(reply => {
    ["CODE", code, _] = reply.words().list() else panic("no code in: {reply}")
    Text(code)
  })

  check_apart(codes)

  _ = exec.stop(first_run, :kill, 10s)
  second_run = start_server(port)
  check_repairs(port, codes)
  if ask_all(port, requests) != replies { panic("a key's code changed after a kill") }

  longest = "x".repeat(1_024 - "RESOLVE ".size)
  if ask_all(port, ["RESOLVE {longest}"]) != ["UNKNOWN {longest}\n"] {
    panic("the longest request got the wrong reply")
  }

  if exec.stop(second_run, :term, 10s) is not :exited(0) { panic("the server didn't stop cleanly") }
}
