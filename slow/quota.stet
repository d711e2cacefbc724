// Has the built server issue its whole quota, with no twins. That takes about ten minutes, so the
// gate leaves it out. README.md says how to run it.
import exec
import settings
import /test/client { ask_all, check_no_twins, issue_all, start_server }

const quota = 10_000_000
const batch = 100_000

fn main() {
  port = settings.port("PORT") else panic("PORT isn't set")
  server = start_server(port)
  var codes = List<Text>()
  for first in 0..quota by batch { codes.append(issue_all(port, first, first + batch)) }

  if ask_all(port, ["ISSUE one more", "ISSUE 0"]) != ["FULL one more\n", "CODE {codes[0]} 0\n"] {
    panic("the quota didn't refuse just the new key")
  }

  if exec.stop(server, :term, 1m) is not :exited(0) { panic("the server didn't stop cleanly") }
  check_no_twins(codes)
}
