// issuer --listen HOST:PORT --data FOLDER
//
// A UDP server that issues short codes for reading aloud. README.md describes the protocol.
must only panic explicitly

import cli
import error
import net
import serving
import system
import tasks
import server/saved_state { Database }
import ./desk
import ./promises { subject_of }
import ./protocol
import ./saves { Saves }
import ./state { database, State }

// Nothing is sent but the replies that the claims below describe.
claim never uses Udp.reply except [handle_datagram]
claim never uses Udp.send

// How long a shutdown waits for the requests that have begun.
const shutdown_timeout = 4s

data Options is cli.Cli {
  listen: net.Address,  // where requests are sent, by UDP
  data: cli.File,       // the folder that holds the issued codes
}

data Datagram { sender: net.Peer, bytes: List<u8> }

// A shutdown ends this wait at once, and leaves the requests that have begun to finish.
fn next_datagram(socket: net.Socket) -> tasks.Next<Datagram> {
  var bytes = List<u8>()
  received = tasks.cancel_when(
    () => Udp.receive(socket, edit bytes, protocol.max_request_size),
    () => { _ = Signal.wait_for_term() },
  )
  match received {
    :ok(_, sender) => :ok(Datagram { sender, bytes })
    :refused | :timed_out => :not_yet
    :canceled => :done
    :closed | :malformed => fail error.other("the socket failed")
  }
}

// Returns none for a datagram that isn't a request.
fn reply_to(datagram: [u8]) -> List<u8>? {
  spec key = subject_of(datagram, "ISSUE")
  spec typed = subject_of(datagram, "RESOLVE")
  spec unclear = subject_of(datagram, "SUGGEST")
  claim (result is none) == (key is none and typed is none and unclear is none)
  claim if result is some(reply) { promises.is_one_line(reply) }

  claim if result is some(reply) and key is some(subject) { promises.answers_issue(reply, subject) }
  claim if result is some(reply) and key is some(subject) { promises.repeats_code(reply, subject) }
  claim before State.issue(_, _, quota) { quota == 10_000_000 }

  claim if result is some(reply) and typed is some(text) { promises.repairs(reply, text) }
  claim if result is some(reply) and typed is some(text) { promises.never_guesses(reply, text) }
  claim if result is some(reply) and typed is some(text) { promises.answers_resolve(reply, text) }
  claim if result is some(reply) and typed is some(text) {
    promises.keeps_to_its_order(reply, text)
  }

  claim if result is some(reply) and unclear is some(text) { promises.answers_suggest(reply, text) }
  claim if result is some(reply) and unclear is some(text) { promises.suggests_alone(reply, text) }

  claim if key is none { Database<State>.change never called }
  claim if key is none { State.issue never called }

  request = try protocol.parse(datagram)
  protocol.encode(desk.answer(request), request.subject)
}

fn handle_datagram(socket: net.Socket, datagram: Datagram) {
  // The sender gets the reply to its datagram, once, if there is one.
  claim before Udp.reply(_, to, bytes) {
    to == datagram.sender and last reply_to(datagram.bytes) returned some(reply) and bytes == reply
  }

  claim Udp.reply.calls.size == if reply_to(datagram.bytes) returned none { 0 } else { 1 }

  reply = reply_to(datagram.bytes) else return

  // A reply that can't be sent is like one that's lost on the way, and the client asks again.
  _ = Udp.reply(socket, datagram.sender, reply)
}

// Each datagram has a task of its own, so that many new codes can share one sync of the disk.
fn handle_datagrams(socket: net.Socket) {
  tasks.workers(
    max_tasks: 2 * saves.max_waiting,
    limits: tasks.request_limits,
    () => next_datagram(socket),
    datagram => handle_datagram(socket, datagram),
  )
}

fn serve(address: net.Address) {
  // **Never waits for the disk.** Even a read of the store waits for its lock, which is held during
  // calls to the disk.
  claim never uses saved_state.Store
  claim never uses files

  _serving = serving.begin()
  socket = net.listen_udp(address.host, address.port)
  Console.line("ready")
  tasks.cancel_when(
    () => handle_datagrams(socket),
    () => {
      _ = Signal.wait_for_term()
      _ = tasks.sleep(shutdown_timeout)
    },
  )
}

// The exit code is 2 for a bad option, 3 if the data is in use, 4 if it's damaged, and 1 for any
// other failure.
fn main() {
  system.private_file_modes()  // so that this machine's other users can't read the codes
  options = cli.read<Options>("issuer")
  with saved_state.Store = database.open_in(options.data.path()), Saves = saves.Tally() {
    database.upkeep().run(() => serve(options.listen))
  }
}
