// These tests run the real main on a simulated network, disk and clock.
import tasks
import server/scenarios {
  checkpoint, kill, power_loss, run_command, send_sigterm, set_disk_fault, start, wait,
}
import ./scenes/server { code_in, issue, send, with_server }

with scenarios

test "a shutdown answers a request that's being saved" {
  with_server(() => {
    since = checkpoint()
    set_disk_fault(:slow(1s))
    (code, _) = tasks.all(
      () => issue("a"),
      () => {
        wait(100ms)
        send_sigterm()
      },
    )
    expect since.exit_codes() == [0]

    set_disk_fault(:ok)
    start([])
    expect issue("a") == code
  })
}

// Sends SIGTERM just after a request whose save takes this long. Returns the reply, and how many
// milliseconds the server took to exit.
fn shut_down_during_save(save_time: Duration) -> (Text, Int) {
  set_disk_fault(:slow(save_time))
  tasks.all(
    () => send("ISSUE a"),
    () => {
      wait(100ms)
      since = checkpoint()
      send_sigterm()
      expect since.exit_codes() == [0]
      checkpoint().at - since.at
    },
  )
}

test "a shutdown waits for a save that ends within four seconds" {
  with_server(() => {
    (reply, _) = shut_down_during_save(3900ms)
    set_disk_fault(:ok)
    start([])
    expect code_in(reply, "a") == issue("a")
  })
}

test "a shutdown gives up on a save after four seconds, and sends no code for it" {
  with_server(() => {
    earlier = issue("earlier")
    (reply, took) = shut_down_during_save(each(4300ms, 20s))
    expect reply == "" and 4_000 <= took < 5_000

    set_disk_fault(:ok)
    start([])
    expect issue("earlier") == earlier and issue("a") != earlier
  })
}

test "an idle server shuts down at once" {
  with_server(() => {
    _ = issue("a")
    since = checkpoint()
    send_sigterm()
    expect since.exit_codes() == [0] and checkpoint().at - since.at < 1_000
  })
}

// ## The data folder
// A server that started without all of the saved codes would give old keys new ones.

test "a second server can't use the same data" {
  with_server(() => {
    code = issue("a")
    expect run_command("--listen 127.0.0.1:8091 --data data").exit_code == 3
    expect issue("a") == code
  })
}

test "with DATA_THERE, a server doesn't start on a folder that has no codes" {
  with_server(() => {
    code = issue("a")
    expect run_command("DATA_THERE=1 --listen 127.0.0.1:8091 --data mistyped").exit_code == 2

    start(["DATA_THERE=1"])
    expect issue("a") == code
  })
}

// ## Against a plain model

type Key = Int where 0 <= it < 4
type Slip = Int where 0 <= it < 9

type Action =
  | issue(Key, in_capitals: Bool)
  | resolve(Key, wrong_at: Slip?, also_wrong_at: Slip?, with_character: Char, is_grouped: Bool)
  | suggest(Key, left_out: Slip)
  | fill_disk
  | free_disk
  | kill
  | lose_power
  | restart

type Actions = List<Action> where it.size <= 16

fn differences(first: Str, second: Str) -> Int {
  List.filled_by(9, i => first[i] != second[i]).count(differs => differs)
}

// Returns what's typed with this character at those positions, and how many that makes wrong.
fn mistype(code: Str, positions: [Slip?], character: Char, is_grouped: Bool) -> (Text, Int) {
  var typed = "", wrong = 0
  for at, right in code.char_list() {
    if is_grouped and at is 3 | 6 { typed.add("-") }
    chosen = if positions.any(position => position == at) { character } else { right }
    typed.push_char(chosen)
    if chosen.lower_ascii() != right.lower_ascii() { wrong += 1 }
  }

  (typed, wrong)
}

test "the server agrees with a plain map of keys to codes" (actions: Actions) {
  with_server(() => {
    keys = ["a", "a ", "Ab", "b"]
    var model = Map<Key, Text>(), is_disk_full = false
    model[0] = issue(keys[0])
    for action in actions {
      match action {
        :issue(key, in_capitals) => {
          spelled = if in_capitals { keys[key].upper_ascii() } else { Text(keys[key]) }
          if model.get(key) is some(code) {
            expect issue(spelled) == code
          } else if is_disk_full {
            expect send("ISSUE {spelled}\n") == "RETRY {spelled}\n"
          } else {
            code = issue(spelled)
            expect model.all((_, other) => differences(code, other) >= 3)
            model[key] = code
          }
        }
        :resolve(key, wrong_at, also_wrong_at, character, is_grouped) => {
          code = model.get(key) else model[0]
          (typed, wrong) = mistype(code, [wrong_at, also_wrong_at], character, is_grouped)
          shown = if Int(character) is 0..=31 | 127 {
            typed.replace("{character}", "?")
          } else {
            copy typed
          }

          expect send("RESOLVE {typed}\r\n") == match wrong {
            0 => "EXACT {code} {shown}\n"
            1 => "REPAIRED {code} {shown}\n"
            else => "UNKNOWN {shown}\n"
          }
        }
        :suggest(key, left_out) => {
          code = model.get(key) else model[0]
          typed = "{code[..left_out]}{code[left_out + 1..]}"
          expect send("SUGGEST {typed}\n") == "MAYBE {code} {typed}\n"
        }
        :fill_disk | :free_disk => {
          is_disk_full = action is :fill_disk
          set_disk_fault(if is_disk_full { :full } else { :ok }, optional: true)
        }
        :kill | :lose_power | :restart => {
          is_disk_full = false
          set_disk_fault(:ok, optional: true)
          if action is :kill { kill() } else if action is :lose_power { power_loss() }
          start([])
        }
      }
    }

    for key, code in model { expect issue(keys[key]) == code }
  })
}
