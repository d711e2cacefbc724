// Has the built server issue 200,000 codes, many at once and with a restart halfway. Left to
// chance, about 120 pairs of them would be twins.
import exec
import settings
import ./client { check_no_twins, issue_all, start_server }

const orders = 200_000

fn main() {
  port = settings.port("PORT") else panic("PORT isn't set")
  first_run = start_server(port)
  earlier = issue_all(port, 0, orders / 2)

  _ = exec.stop(first_run, :kill, 10s)
  second_run = start_server(port)
  later = issue_all(port, orders / 2, orders)
  _ = exec.stop(second_run, :term, 10s)

  check_no_twins(earlier + later)
}
