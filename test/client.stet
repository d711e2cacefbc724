// What the scripts share. Each is run in an empty folder, with the program's path in PROGRAM and a
// free port in PORT.
import exec
import net
import tasks

const clients = 50

pub fn start_server(port: net.Port) -> exec.Child {
  program = Env.get("PROGRAM") else panic("PROGRAM isn't set")
  command = exec.any_program(program, ["--listen", "127.0.0.1:{port}", "--data", "data"])
  :started(server) = exec.start(command, exec.Start { output: :pipe, error: :inherit })
    else panic("the server didn't start")
  if Exec.stream(server, :output)?.next() is none { panic("the server didn't get ready") }
  server
}

// Sends the requests from many clients at once, and returns the replies in the same order.
pub fn ask_all(port: net.Port, requests: [Text]) -> List<Text> {
  tasks.map(requests, max_tasks: clients, request => {
    :ok(socket) = Udp.connect("127.0.0.1", port) else panic("there's no socket")
    _ = Udp.write(socket, request)
    var reply = List<u8>()
    received = tasks.limit_waits(30s, () => Udp.receive(socket, edit reply, 2_048))
    if received is not :ok(_, _) { panic("no reply to: {request}") }
    reply.utf8_lossy()
  })
}

pub fn code_in(reply: Str) -> Text {
  ["CODE", code, _] = reply.words().list() else panic("no code in: {reply}")
  Text(code)
}

// Returns the codes of the keys from `first` up to `end`, which are numbers.
pub fn issue_all(port: net.Port, first: Int, end: Int) -> List<Text> {
  ask_all(port, List.filled_by(end - first, i => "ISSUE {first + i}")).map(reply => code_in(reply))
}

// Lists what's left of each code without one character, as numbers so that ten million codes fit in
// memory. Twins would put the same number there twice, and so would a repeated code.
pub fn check_no_twins(codes: [Text]) {
  var shortened = List<u64>()
  for code in codes {
    var eights = List.filled_by(9, at => {
      "{code[..at]}{code[at + 1..]}".bytes.be64(0) else panic("a code has nine characters")
    })

    eights.dedup()  // Either of a doubled character leaves the same eight.
    shortened.append(eights)
  }

  shortened.sort()
  for at in 1..shortened.size {
    if shortened[at] == shortened[at - 1] { panic("two of the codes are twins") }
  }
}
