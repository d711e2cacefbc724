// What the scenes in this folder share. A scene runs the real main on a simulated network, disk and
// clock. Each file has the scenes of the rules that it names, by their numbers in NOTES.md.
import server/scenarios { start, udp_connect_to, write_bytes }
import ../main
import ../old_data

const arguments: [Str] = ["--listen", "127.0.0.1:8090", "--data", "data"]

pub fn with_server(scenario: fn()) { scenarios.run(main.main, settings: arguments, scenario) }

// The server starts on data that already has these keys and codes.
pub fn with_codes(rows: [(Str, Str)], scenario: fn()) {
  scenarios.run(main.main, autostart: false, settings: arguments, () => {
    old_data.save(rows)
    start([])
    scenario()
  })
}

pub fn with_one_code(scenario: fn()) { with_codes([("a", "9RK5HY9MM")], scenario) }

// Sends a datagram, and returns the reply, which is empty if there wasn't one.
pub fn send(datagram: [u8], client: Str = "app", timeout: Duration = 10s) -> Text {
  udp_connect_to(client, 8090)
  write_bytes(client, datagram, timeout).bytes().utf8_lossy()
}

// Listens without sending, since a scene can't send an empty datagram.
pub fn next_reply(client: Str) -> Text { send("", client) }

// Returns the code in a reply, if it's one that gives this key a code.
pub fn code_in(reply: Str, key: Str) -> Text? {
  (try reply.strip_prefix("CODE ")).strip_suffix(" {key}\n")
}

pub fn issue(key: Str, client: Str = "app") -> Text {
  reply = send("ISSUE {key}\n", client)
  code_in(reply, key) else panic("no code in: {reply}")
}
