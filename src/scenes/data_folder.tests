// A server that started without all of the saved codes would give old keys new ones.
import server/scenarios { run_command, start }
import ./server { issue, with_server }

with scenarios

test "a second server can't use the same data" {
  with_server(() => {
    code = issue("a")
    expect run_command("--listen 127.0.0.1:8091 --data data").exit_code == 3
    expect issue("a") == code
  })
}

test "with DATA_THERE, a server doesn't start on a folder that has no codes" {
  with_server(() => {
    code = issue("a")
    expect run_command("DATA_THERE=1 --listen 127.0.0.1:8091 --data mistyped").exit_code == 2

    start(["DATA_THERE=1"])
    expect issue("a") == code
  })
}
