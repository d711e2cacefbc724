// Has the built server issue its whole quota, with no twins. That takes about ten minutes, so the
// gate leaves it out. README.md says how to run it.
import /test/helpers/client { ask_all, issue_all }
import /test/helpers/server { given_port, start_server, stop_server }
import /test/helpers/twins { check_no_twins }

const quota = 10_000_000
const batch = 100_000

fn main() {
  port = given_port()
  server = start_server(port)
  var codes = List<Text>()
  for first in 0..quota by batch { codes.append(issue_all(port, first, first + batch)) }

  if ask_all(port, ["ISSUE one more", "ISSUE 0"]) != ["FULL one more\n", "CODE {codes[0]} 0\n"] {
    panic("the quota didn't refuse just the new key")
  }

  stop_server(server)
  check_no_twins(codes)
}
