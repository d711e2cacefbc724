// Has the built server save a thousand keys and stop. Its folder has to be private, a whole copy
// has to work as a backup, and one that's cut short has to be refused.
import exec
import io
import net
import ./helpers/client { issue_all }
import ./helpers/server {
  data_folder, given_port, Setup, start_server, stop_server, try_to_start, usual_setup,
}

// Keys of seven digits don't turn up in a file by chance.
const first_key = 1_000_000
const end_key = first_key + 1_000

fn files_in(folder: Path) -> List<Path> { io.list_names(folder).map(name => "{folder}/{name}") }

// The usual umask would let other users read it, unless the server saw to that itself.
fn check_private(path: Path) {
  :ok(details) = FileInfo.stat(:path(path), follow: false) else panic("{path} can't be looked up")
  if (details.mode & 0o077) != 0 { panic("other users have access to {path}") }
}

fn copy_folder(from: Path, to: Path) {
  io.make_folders(to)
  for name in io.list_names(from) { io.copy_file("{from}/{name}", "{to}/{name}") }
}

fn check_cut_copy(port: net.Port) {
  copy_folder(data_folder(port), "cut")
  [with_keys] = files_in("cut").filter(file => io.read(file).contains("{first_key}"))
    else panic("the keys aren't in one file")
  io.open_to_write(with_keys).resize(1_000)
  if try_to_start(Setup { ..usual_setup(port), folder: "cut" }) is not :refused(4) {
    panic("a copy that was cut short wasn't refused with exit code 4")
  }
}

fn check_whole_copy(port: net.Port, codes: [Text]) {
  copy_folder(data_folder(port), "whole")
  setup = Setup {
    ..usual_setup(port),
    folder: "whole",
    variables: [exec.any_env("DATA_THERE", "1")],
  }

  :ready(server) = try_to_start(setup) else panic("a whole copy was refused")
  if issue_all(port, first_key, end_key) != codes { panic("a key's code changed in the copy") }
  stop_server(server)
}

fn main() {
  port = given_port()
  server = start_server(port)
  codes = issue_all(port, first_key, end_key)
  stop_server(server)

  check_private(data_folder(port))
  for file in files_in(data_folder(port)) { check_private(file) }
  check_cut_copy(port)
  check_whole_copy(port, codes)
}
