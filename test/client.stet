// What the scripts share. Each is run in an empty folder, with the program's path in PROGRAM and a
// free port in PORT.
import exec
import io
import net
import tasks

const clients = 50

// Each port has a folder of its own, so that a script can run several servers at once.
pub fn data_folder(port: net.Port) -> Path { "data-{port}" }

fn server_command(port: net.Port) -> exec.Command {
  program = Env.get("PROGRAM") else panic("PROGRAM isn't set")
  exec.any_program(program, ["--listen", "127.0.0.1:{port}", "--data", "{data_folder(port)}"])
}

pub fn start_server(port: net.Port) -> exec.Child {
  :started(server) = exec.start(server_command(port), exec.Start { output: :pipe, error: :inherit })
    else panic("the server didn't start")
  if Exec.stream(server, :output)?.next() is none { panic("the server didn't get ready") }
  server
}

// Returns none if the server refuses to start at this limit, and checks how it does so.
pub fn start_with_memory(port: net.Port, megabytes: Int) -> exec.Child? {
  options = exec.Start {
    output: :pipe,
    error: :file("log", :truncate),
    settings: [exec.any_env("STET_MEMORY", "{megabytes}M")],
  }

  :started(server) = exec.start(server_command(port), options) else panic("the server didn't start")
  if Exec.stream(server, :output)?.next() is not none { return server }

  if exec.wait_for_end(server) is not :exited(1) { panic("a refusal didn't exit with 1") }
  if not io.read("log").contains("the memory limit is too low for the data") {
    panic("a refusal didn't say why")
  }

  none
}

// Returns none if no reply comes in that time.
pub fn ask(port: net.Port, request: Str, timeout: Duration) -> Text? {
  :ok(socket) = Udp.connect("127.0.0.1", port) else panic("there's no socket")
  _ = Udp.write(socket, request)
  var reply = List<u8>()
  received = tasks.limit_waits(timeout, () => Udp.receive(socket, edit reply, 2_048))
  if received is :ok(_, _) { reply.utf8_lossy() } else { none }
}

// Sends the requests from many clients at once, and returns the replies in the same order.
pub fn ask_all(port: net.Port, requests: [Text]) -> List<Text> {
  tasks.map(requests, max_tasks: clients, request => {
    ask(port, request, 30s) else panic("no reply to: {request}")
  })
}

// Checks that RESOLVE, SUGGEST and a repeat of this saved key are each answered within a second.
pub fn check_lookups(port: net.Port, key: Str, code: Str) {
  for (request, expected) in [
    ("RESOLVE {code}", "EXACT {code} {code}\n"),
    ("SUGGEST {code}", "MAYBE {code} {code}\n"),
    ("ISSUE {key.upper_ascii()}", "CODE {code} {key.upper_ascii()}\n"),
  ] {
    reply = ask(port, request, 1s) else panic("no reply within a second to: {request}")
    if reply != expected { panic("{request} got: {reply}") }
  }
}

// Returns whether the server starts at this limit. If it does, it has to answer for the saved key.
pub fn restarts_with_memory(port: net.Port, megabytes: Int, key: Str, code: Str) -> Bool {
  server = start_with_memory(port, megabytes) else return false
  check_lookups(port, key, code)
  if exec.stop(server, :term, 10s) is not :exited(0) { panic("the server didn't stop cleanly") }
  true
}

pub fn code_in(reply: Str) -> Text {
  ["CODE", code, _] = reply.words().list() else panic("no code in: {reply}")
  Text(code)
}

// Returns the codes of the keys from `first` up to `end`, which are numbers.
pub fn issue_all(port: net.Port, first: Int, end: Int) -> List<Text> {
  ask_all(port, List.filled_by(end - first, i => "ISSUE {first + i}")).map(reply => code_in(reply))
}

// Lists what's left of each code without one character, as numbers so that ten million codes fit in
// memory. Twins would put the same number there twice, and so would a repeated code.
pub fn check_no_twins(codes: [Text]) {
  var shortened = List<u64>()
  for code in codes {
    var eights = List.filled_by(9, at => {
      "{code[..at]}{code[at + 1..]}".bytes.be64(0) else panic("a code has nine characters")
    })

    eights.dedup()  // Either of a doubled character leaves the same eight.
    shortened.append(eights)
  }

  shortened.sort()
  for at in 1..shortened.size {
    if shortened[at] == shortened[at - 1] { panic("two of the codes are twins") }
  }
}
