// Delays the built server's real calls to the disk. A scene can't show what that holds up, since
// its disk never blocks a thread.
import exec
import io
import net
import settings
import tasks
import ./client { ask_all, check_lookups, code_in }
import ./server { data_folder, kill, start_server, stop_server }

// A server whose data has the key "a", with this code.
pub data Started { server: exec.Child, code: Text }

pub fn start_with_one_key(port: net.Port) -> Started {
  first_run = start_server(port)
  code = code_in(ask_all(port, ["ISSUE a"])[0])
  stop_server(first_run)
  Started { server: start_server(port), code }
}

// Delays these calls on the server's data files, until the result is dropped. `delay` is in
// strace's terms, as in "30s:when=1".
pub fn delay_calls(server: exec.Child, port: net.Port, calls: Str, delay: Str) -> exec.Child {
  var words: List<Text> = ["-f", "-o", "/dev/null", "-p", "{Exec.pid(server)}"]
  words.append(["-e", "inject={calls}:delay_enter={delay}"])
  folder = data_folder(port)
  for name in io.list_names(folder) { words.append(["-P", "{folder}/{name}"]) }

  :started(tracer) = exec.start(exec.any_program("strace", words), exec.Start { error: :pipe })
    else skip("strace isn't installed")
  var said = List<u8>()
  while not said.contains(" attached") {
    said.extend(Exec.stream(tracer, :error)?.next() else skip("strace can't attach to the server"))
  }

  tracer
}

fn skip(reason: Str) -> never {
  file = settings.path("SKIP_FILE") else panic("{reason}")
  io.save(file, reason)
  tasks.quit(0)
}

// Checks that the server ends within six seconds of SIGTERM. It can't be waited for while strace
// holds one of its threads, so this looks for its zombie.
fn check_shutdown(server: exec.Child) {
  status: Path = "/proc/{Exec.pid(server)}/status"
  _ = Exec.signal(server, :term, group: false)
  deadline = Clock.monotonic() + 6s
  while not io.read(status).contains("(zombie)") {
    if Clock.monotonic() > deadline { panic("the server still ran six seconds after SIGTERM") }
    _ = tasks.sleep(50ms)
  }
}

// Checks that the server stops while its disk is stalled, and then restarts with the code of "a".
pub fn stop_and_restart(server: exec.Child, tracer: exec.Child, port: net.Port, code: Str) {
  check_shutdown(server)
  kill(tracer)
  if exec.wait_for_end(server) is not :exited(0) { panic("the server didn't exit with 0") }

  restarted = start_server(port)
  check_lookups(port, "a", code)
  stop_server(restarted)
}
