// Delays the built server's syncs across its first minute, when the store rewrites its files. That
// takes a minute and a half, so the gate leaves it out. README.md says how to run it.
import exec
import net
import settings
import tasks
import /test/client { ask, check_lookups, code_in, start_server }
import /test/strace { check_shutdown, delay_calls, start_with_one_key, Started }

fn sleep_until(time: MonotonicTime) { _ = tasks.sleep(time - Clock.monotonic()) }

fn look_up_during_one_long_sync(port: net.Port) {
  Started { server, code } = start_with_one_key(port)
  start = Clock.monotonic()
  tracer = delay_calls(server, port, "fdatasync", "30s:when=1")
  sleep_until(start + 50s)
  _ = tasks.all(
    () => {
      if ask(port, "ISSUE b", 29s) is some(reply) and reply != "RETRY b\n" {
        panic("before its sync had ended, b got: {reply}")
      }
    },
    () => {
      for time in [55s, 64s, 75s] {
        sleep_until(start + time)
        check_lookups(port, "a", code)
      }
    },
  )

  _ = code_in(ask(port, "ISSUE b", 10s) else panic("b got no reply after its sync"))
  _ = exec.stop(tracer, :kill, 10s)
}

fn stop_during_one_long_sync(port: net.Port) {
  Started { server, code } = start_with_one_key(port)
  start = Clock.monotonic()
  tracer = delay_calls(server, port, "fdatasync", "30s:when=1")
  sleep_until(start + 50s)
  _ = ask(port, "ISSUE b", 1s)
  sleep_until(start + 65s)
  check_shutdown(server)

  _ = exec.stop(tracer, :kill, 10s)
  _ = exec.wait_for_end(server)
  restarted = start_server(port)
  check_lookups(port, "a", code)
  _ = exec.stop(restarted, :term, 10s)
}

fn look_up_while_every_sync_is_slow(port: net.Port) {
  Started { server, code } = start_with_one_key(port)
  end = Clock.monotonic() + 90s
  tracer = delay_calls(server, port, "fsync,fdatasync", "1s")
  var order = 0
  while Clock.monotonic() < end {
    order += 1
    _ = ask(port, "ISSUE order-{order}", 20ms)
    check_lookups(port, "a", code)
  }

  _ = exec.stop(tracer, :kill, 10s)
}

fn main() {
  port = settings.port("PORT") else panic("PORT isn't set")
  _ = tasks.all(
    () => look_up_during_one_long_sync(port),
    () => stop_during_one_long_sync(net.Port(port + 1)),
    () => look_up_while_every_sync_is_slow(net.Port(port + 2)),
  )
}
