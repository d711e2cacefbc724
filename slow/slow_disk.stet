// Delays the built server's syncs across its first minute, when the store rewrites its files. That
// takes a minute and a half, so the gate leaves it out. README.md says how to run it.
import net
import tasks
import /test/helpers/client { ask, check_lookups, code_in }
import /test/helpers/server { given_port, kill, stop_server }
import /test/helpers/strace { delay_calls, start_with_one_key, Started, stop_and_restart }

fn sleep_until(time: MonotonicTime) { _ = tasks.sleep(time - Clock.monotonic()) }

fn look_up_during_one_long_sync(port: net.Port) {
  Started { server, code } = start_with_one_key(port)
  start = Clock.monotonic()
  tracer = delay_calls(server, port, "fdatasync", "30s:when=1")
  sleep_until(start + 50s)
  _ = tasks.all(
    () => {
      if ask(port, "ISSUE b", 29s) is some(reply) and reply != "RETRY b\n" {
        panic("before its sync had ended, b got: {reply}")
      }
    },
    () => {
      for time in [55s, 64s, 75s] {
        sleep_until(start + time)
        check_lookups(port, "a", code)
      }
    },
  )

  _ = code_in(ask(port, "ISSUE b", 10s) else panic("b got no reply after its sync"))
  kill(tracer)
  stop_server(server)
}

fn stop_during_one_long_sync(port: net.Port) {
  Started { server, code } = start_with_one_key(port)
  start = Clock.monotonic()
  tracer = delay_calls(server, port, "fdatasync", "30s:when=1")
  sleep_until(start + 50s)
  _ = ask(port, "ISSUE b", 1s)
  sleep_until(start + 65s)
  stop_and_restart(server, tracer, port, code)
}

fn look_up_while_every_sync_is_slow(port: net.Port) {
  Started { server, code } = start_with_one_key(port)
  end = Clock.monotonic() + 90s
  tracer = delay_calls(server, port, "fsync,fdatasync", "1s")
  var order = 0
  while Clock.monotonic() < end {
    order += 1
    _ = ask(port, "ISSUE order-{order}", 20ms)
    check_lookups(port, "a", code)
  }

  kill(tracer)
  stop_server(server)
}

fn main() {
  port = given_port()
  _ = tasks.all(
    () => look_up_during_one_long_sync(port),
    () => stop_during_one_long_sync(net.Port(port + 1)),
    () => look_up_while_every_sync_is_slow(net.Port(port + 2)),
  )
}
