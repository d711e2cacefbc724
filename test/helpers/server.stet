// Starts and stops the built server. Each script is run in an empty folder, with the program's path
// in PROGRAM and a free port in PORT.
import exec
import net
import settings

pub fn given_port() -> net.Port { settings.port("PORT") else panic("PORT isn't set") }

// Each port has a folder of its own, so that a script can run several servers at once.
pub fn data_folder(port: net.Port) -> Path { "data-{port}" }

pub data Setup {
  listen: Text,
  folder: Path,
  variables: List<exec.EnvVar> = [],
  log: exec.Stdio = :inherit,
}

pub fn usual_setup(port: net.Port) -> Setup {
  Setup { listen: "127.0.0.1:{port}", folder: data_folder(port) }
}

// A server that refuses to start prints nothing, and exits.
pub type Outcome = ready(exec.Child) | refused(exit_code: Int)

pub fn try_to_start(setup: Setup) -> Outcome {
  program = Env.get("PROGRAM") else panic("PROGRAM isn't set")
  command = exec.any_program(program, ["--listen", setup.listen, "--data", "{setup.folder}"])
  options = exec.Start { output: :pipe, error: setup.log, settings: setup.variables }
  :started(server) = exec.start(command, options) else panic("the program couldn't be run")
  if Exec.stream(server, :output)?.next() is not none { return :ready(server) }

  :exited(exit_code) = exec.wait_for_end(server) else panic("the server was killed as it started")
  :refused(exit_code)
}

pub fn start_server(port: net.Port) -> exec.Child {
  :ready(server) = try_to_start(usual_setup(port)) else panic("the server didn't get ready")
  server
}

// Sends SIGTERM, and checks that the server exits with code 0.
pub fn stop_server(server: exec.Child) {
  if exec.stop(server, :term, 10s) is not :exited(0) { panic("the server didn't stop cleanly") }
}

pub fn kill(child: exec.Child) { _ = exec.stop(child, :kill, 10s) }
