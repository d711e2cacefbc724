// Has the built server issue 200,000 codes and restart, and asks it about slips in a thousand.
import random
import ./helpers/client { ask_all, issue_all }
import ./helpers/server { given_port, start_server, stop_server }

const orders = 200_000
const sample = 1_000

const counting = "0123456789ABCDEFGHIJKLMNOPQRSTUVWXYZ?"
const blanks = "01ABCDEGIJNOPQSTUVZ?"

fn one_of(characters: Str, edit rng: random.Rng) -> Char {
  Char(characters[rng.below(characters.size)])
}

fn replaced(code: Str, at: Int, character: Char) -> Text {
  "{code[..at]}{character}{code[at + 1..]}"
}

// Returns a slip of each kind, at a drawn place.
fn slips_of(code: Str, edit rng: random.Rng) -> List<Text> {
  wrong = rng.below(9)
  missing = rng.below(9)
  extra = rng.below(10)
  left = rng.below(8)
  blank = rng.below(9)
  other_blank = (blank + 1 + rng.below(8)) % 9
  one_blank = replaced(code, blank, one_of(blanks, edit rng))
  [
    replaced(code, wrong, one_of(counting, edit rng)),
    "{code[..missing]}{code[missing + 1..]}",
    "{code[..extra]}{one_of(counting, edit rng)}{code[extra..]}",
    "{code[..left]}{Char(code[left + 1])}{Char(code[left])}{code[left + 2..]}",
    replaced(one_blank, other_blank, one_of(blanks, edit rng)),
  ]
}

fn main() {
  port = given_port()
  first_run = start_server(port)
  codes = issue_all(port, 0, orders)
  stop_server(first_run)

  second_run = start_server(port)
  var rng = random.new(1)
  for order in 0..orders by orders / sample {
    texts = slips_of(codes[order], edit rng)
    for i, reply in ask_all(port, texts.map(text => "SUGGEST {text}")) {
      if reply != "MAYBE {codes[order]} {texts[i]}\n" { panic("{texts[i]} got: {reply}") }
    }
  }

  longest = codes[0][1..].pad_start(1_024 - "SUGGEST ".size, '.')
  if ask_all(port, ["SUGGEST {longest}"]) != ["MAYBE {codes[0]} {longest}\n"] {
    panic("the longest request got the wrong reply")
  }

  stop_server(second_run)
}
