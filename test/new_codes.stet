// Has the built server issue 200,000 codes, many at once and with a kill halfway, and checks that
// none are twins or rude. Left to chance, about 120 pairs of them would be twins, and each of the
// words below would be in a dozen.
import ./helpers/client { issue_all }
import ./helpers/server { given_port, kill, start_server, stop_server }
import ./helpers/twins { check_no_twins }

const orders = 200_000
const rude_spellings = "KYK3 H338 H7LR WHR3 5HY7 F4K MLF MYLF"

fn check_no_rude_words(codes: [Text]) {
  for word in rude_spellings.words() {
    if codes.any(code => code.contains(word)) { panic("a new code has {word} in it") }
  }
}

fn main() {
  port = given_port()
  first_run = start_server(port)
  earlier = issue_all(port, 0, orders / 2)

  kill(first_run)
  second_run = start_server(port)
  later = issue_all(port, orders / 2, orders)
  stop_server(second_run)

  codes = earlier + later
  check_no_twins(codes)
  check_no_rude_words(codes)
}
