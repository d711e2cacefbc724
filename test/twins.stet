// Has the built server issue 200,000 codes, many at once and with a restart halfway. Left to
// chance, about 120 pairs of them would be twins, and each of the words below would be in a dozen.
import exec
import settings
import ./client { check_no_twins, issue_all, start_server }

const orders = 200_000
const rude_spellings = "KYK3 H338 H7LR WHR3 5HY7 F4K MLF MYLF"

fn main() {
  port = settings.port("PORT") else panic("PORT isn't set")
  first_run = start_server(port)
  earlier = issue_all(port, 0, orders / 2)

  _ = exec.stop(first_run, :kill, 10s)
  second_run = start_server(port)
  later = issue_all(port, orders / 2, orders)
  _ = exec.stop(second_run, :term, 10s)

  codes = earlier + later
  check_no_twins(codes)
  for word in rude_spellings.words() {
    if codes.any(code => code.contains(word)) { panic("a new code has {word} in it") }
  }
}
