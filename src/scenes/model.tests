// Tries the rules together, in generated runs of requests, disk faults and restarts.
import server/scenarios { kill, power_loss, set_disk_fault, start }
import ./server { issue, send, with_server }

with scenarios

type Key = Int where 0 <= it < 4
type Slip = Int where 0 <= it < 9

type Action =
  | issue(Key, in_capitals: Bool)
  | resolve(Key, wrong_at: Slip?, also_wrong_at: Slip?, with_character: Char, is_grouped: Bool)
  | suggest(Key, left_out: Slip)
  | fill_disk
  | free_disk
  | kill
  | lose_power
  | restart

type Actions = List<Action> where it.size <= 16

fn differences(first: Str, second: Str) -> Int {
  List.filled_by(9, i => first[i] != second[i]).count(differs => differs)
}

// Returns what's typed with this character at those positions, and how many that makes wrong.
fn mistype(code: Str, positions: [Slip?], character: Char, is_grouped: Bool) -> (Text, Int) {
  var typed = "", wrong = 0
  for at, right in code.char_list() {
    if is_grouped and at is 3 | 6 { typed.add("-") }
    chosen = if positions.any(position => position == at) { character } else { right }
    typed.push_char(chosen)
    if chosen.lower_ascii() != right.lower_ascii() { wrong += 1 }
  }

  (typed, wrong)
}

test "the server agrees with a plain map of keys to codes" (actions: Actions) {
  with_server(() => {
    keys = ["a", "a ", "Ab", "b"]
    var model = Map<Key, Text>(), is_disk_full = false
    model[0] = issue(keys[0])
    for action in actions {
      match action {
        :issue(key, in_capitals) => {
          spelled = if in_capitals { keys[key].upper_ascii() } else { Text(keys[key]) }
          if model.get(key) is some(code) {
            expect issue(spelled) == code
          } else if is_disk_full {
            expect send("ISSUE {spelled}\n") == "RETRY {spelled}\n"
          } else {
            code = issue(spelled)
            expect model.all((_, other) => differences(code, other) >= 3)
            model[key] = code
          }
        }
        :resolve(key, wrong_at, also_wrong_at, character, is_grouped) => {
          code = model.get(key) else model[0]
          (typed, wrong) = mistype(code, [wrong_at, also_wrong_at], character, is_grouped)
          shown = if Int(character) is 0..=31 | 127 {
            typed.replace("{character}", "?")
          } else {
            copy typed
          }

          expect send("RESOLVE {typed}\r\n") == match wrong {
            0 => "EXACT {code} {shown}\n"
            1 => "REPAIRED {code} {shown}\n"
            else => "UNKNOWN {shown}\n"
          }
        }
        :suggest(key, left_out) => {
          code = model.get(key) else model[0]
          typed = "{code[..left_out]}{code[left_out + 1..]}"
          expect send("SUGGEST {typed}\n") == "MAYBE {code} {typed}\n"
        }
        :fill_disk | :free_disk => {
          is_disk_full = action is :fill_disk
          set_disk_fault(if is_disk_full { :full } else { :ok }, optional: true)
        }
        :kill | :lose_power | :restart => {
          is_disk_full = false
          set_disk_fault(:ok, optional: true)
          if action is :kill { kill() } else if action is :lose_power { power_loss() }
          start([])
        }
      }
    }

    for key, code in model { expect issue(keys[key]) == code }
  })
}
