// issuer --listen HOST:PORT --data FOLDER
//
// A UDP server that issues short codes for reading aloud. README.md describes the protocol.
//
// One core answers every request from a snapshot of the saved codes, and the other keeps the store.
// A key that isn't in the snapshot goes this way:
// 1. `handle_datagram` puts it in the queue (waiters.stet).
// 2. `handle_batches`, in another task, takes all who are waiting.
// 3. `handle_batch` sends their keys to the other core, and waits.
// 4. There, `saves.serve_requests` saves them in one change, and updates the snapshot.
// 5. `answer_waiter` looks the key up again. It gets `CODE`, unless it couldn't be saved.
//
// A proof can't follow a request from one task to another, so each step has claims of its own.
// scenes/new_keys.tests tests what lies between them.
must only panic explicitly

import cli
import cores
import error
import net
import runtime
import serving
import system
import tasks
import server/mailbox
import server/saved_state { Database }
import ./desk
import ./keys { RequestKey }
import ./promises { subject_of }
import ./protocol
import ./saves { Saver, Snapshot }
import ./state { database, State }
import ./waiters { Queue, Waiter }

// Nothing is sent but the replies that the claims below describe.
claim never uses Udp.reply except [send_reply]
claim never uses Udp.send

// **Saved first.** Replies come from the snapshot, which only ever has what's on disk.
claim never uses Snapshot.set except [saves.update_snapshot]

// Only the keys that have waited in the queue are saved.
claim never uses Queue.join except [handle_datagram]
claim never uses saves.request except [handle_batch]
claim never uses Database.change except [saves.serve_requests]

// **Answered once.** A request has no other way to a reply, or out of the queue.
claim never uses send_reply except [handle_datagram, answer_waiter]
claim never uses answer_waiter except [handle_datagram, handle_batch]
claim never uses handle_batch except [handle_batches]
claim never uses Queue.take_batch except [handle_batches]
claim never uses Queue.close except [receive_datagrams]

// How long a shutdown waits for the requests that have begun, and for the store to close.
const shutdown_timeout = 4s

data Options is cli.Cli {
  listen: net.Address,  // where requests are sent, by UDP
  data: cli.File,       // the folder that holds the issued codes
}

data Datagram { sender: net.Peer, bytes: List<u8> }

type Action = ignore | reply(List<u8>) | save(RequestKey)

// A shutdown ends this wait at once, with none, and leaves the requests that have begun to finish.
fn next_datagram(socket: net.Socket) -> Datagram? {
  loop {
    var bytes = List<u8>()
    received = tasks.cancel_when(
      () => Udp.receive(socket, edit bytes, protocol.max_request_size),
      () => { _ = Signal.wait_for_term() },
    )
    match received {
      :ok(_, sender) => return Datagram { sender, bytes }
      :refused | :timed_out => {}
      :canceled => return none
      :closed | :malformed => fail error.other("the socket failed")
    }
  }
}

fn action_for(datagram: [u8]) -> Action {
  spec key = subject_of(datagram, "ISSUE")
  spec typed = subject_of(datagram, "RESOLVE")
  spec unclear = subject_of(datagram, "SUGGEST")
  claim (result is :ignore) == (key is none and typed is none and unclear is none)
  claim if result is :reply(reply) { promises.is_one_line(reply) }

  claim if result is :save(new_key) { key is some(subject) and subject == new_key }
  claim if key is some(subject) { (result is :save(_)) == promises.needs_code(subject) }
  claim if result is :reply(reply) and key is some(subject) {
    promises.answers_issue(reply, subject)
  }

  claim if result is :reply(reply) and typed is some(text) { promises.repairs(reply, text) }
  claim if result is :reply(reply) and typed is some(text) { promises.never_guesses(reply, text) }
  claim if result is :reply(reply) and typed is some(text) { promises.answers_resolve(reply, text) }
  claim if result is :reply(reply) and typed is some(text) {
    promises.keeps_to_its_order(reply, text)
  }

  claim if result is :reply(reply) and unclear is some(text) {
    promises.answers_suggest(reply, text)
  }

  claim if result is :reply(reply) and unclear is some(text) {
    promises.suggests_alone(reply, text)
  }

  request = protocol.parse(datagram) else return :ignore
  match desk.answer(request) {
    :now(reply) => :reply(protocol.encode(reply, request.subject))
    :after_saving(new_key) => :save(new_key)
  }
}

fn reply_to_waiter(key: RequestKey) -> List<u8> {
  claim promises.is_one_line(result)
  claim promises.answers_issue(result, key)

  protocol.encode(desk.answer_waiter(key), key)
}

fn send_reply(socket: net.Socket, client: net.Peer, reply: [u8]) {
  claim before Udp.reply(_, to, bytes) { to == client and bytes == reply }
  claim Udp.reply.calls.size == 1

  // A reply that can't be sent is like one that's lost on the way, and the client asks again.
  _ = Udp.reply(socket, client, reply)
}

fn answer_waiter(socket: net.Socket, waiter: Waiter) {
  claim before send_reply(_, to, bytes) {
    to == waiter.sender and last reply_to_waiter(waiter.key) returned reply and bytes == reply
  }

  claim send_reply.calls.size == 1

  send_reply(socket, waiter.sender, reply_to_waiter(waiter.key))
}

// A new key joins the queue, if there's room. Anything else is answered at once, and in this task,
// since the runtime stops a pool's tasks when memory is short.
fn handle_datagram(socket: net.Socket, datagram: Datagram) {
  claim before Queue.join(waiter) {
    waiter.sender == datagram.sender and action_for(datagram.bytes) returned :save(waiter.key)
  }

  // The sender gets the reply to its own datagram.
  claim before send_reply(_, to, bytes) {
    to == datagram.sender and any action_for(asked) returned action {
      asked == datagram.bytes and match action {
        :ignore => false
        :reply(reply) => bytes == reply
        :save(key) =>
          Queue.join returned false and last reply_to_waiter(key) returned reply and bytes == reply
      }
    }
  }

  // A request is answered once, unless it has joined the queue.
  claim send_reply.calls.size
    == if action_for(datagram.bytes) returned :ignore or Queue.join returned true { 0 } else { 1 }

  match action_for(datagram.bytes) {
    :ignore => {}
    :reply(reply) => send_reply(socket, datagram.sender, reply)
    :save(key) => {
      waiter = Waiter { key, sender: datagram.sender }
      if not Queue.join(waiter) { answer_waiter(socket, waiter) }
    }
  }
}

fn handle_batch(socket: net.Socket, batch: [Waiter]) {
  claim before saves.request(keys) { keys == batch.map(waiter => waiter.key) }

  // Each is answered once, after the save has ended.
  claim before answer_waiter(_, waiter) {
    saves.request returned _ and batch.get(answer_waiter.calls.size) == waiter
  }

  claim answer_waiter.calls.size == batch.size

  saves.request(batch.map(waiter => waiter.key))
  for waiter in batch { answer_waiter(socket, waiter) }
}

// Nothing else cancels these tasks, not even a shutdown.
fn has_another_task_failed() -> Bool { tasks.is_canceled() }

spec fn batches_taken() -> Int {
  Queue.take_batch.calls.count(call => call.result is :ready(_))
}

fn handle_batches(socket: net.Socket) {
  // Each batch is handled once, before the next is taken.
  claim before handle_batch(_, batch) {
    last Queue.take_batch returned :ready(batch) and handle_batch.calls.size == batches_taken() - 1
  }

  claim handle_batch.calls.size == batches_taken()

  // It goes on until the queue is closed and empty.
  claim last Queue.take_batch returned :closed or has_another_task_failed returned true

  while not has_another_task_failed() {
    match Queue.take_batch() {
      :ready(batch) => handle_batch(socket, batch)
      :not_yet => waiters.wait_for_change()
      :closed => return
    }
  }
}

fn receive_datagrams(socket: net.Socket) {
  // Nobody joins a closed queue, where they might never be taken.
  claim before Queue.join(_) { Queue.close never called }
  claim if succeeds { Queue.close called }

  while next_datagram(socket) is some(datagram) { handle_datagram(socket, datagram) }
  Queue.close()
}

fn handle_datagrams(socket: net.Socket) {
  // The other core goes on saving until the last batch has been answered.
  claim before Saver.close() { handle_batches returned _ }

  with Queue = waiters.Waiters() {
    _ = tasks.all(() => receive_datagrams(socket), () => handle_batches(socket))
  }

  Saver.close()
}

// The other core may be stuck in a call to the disk, so this can't wait for it.
fn limit_shutdown() {
  if Signal.wait_for_term() is :stop and tasks.sleep(shutdown_timeout) is :woke { tasks.quit(0) }
}

fn serve(address: net.Address) {
  // **Never waits for the disk.** Even a read of the store waits for its lock, which is held during
  // calls to the disk, and the log may be a file there.
  claim never uses saved_state.Store
  claim never uses files
  claim never uses Log

  _serving = serving.begin()
  socket = net.listen_udp(address.host, address.port)
  Console.line("ready")
  _ = tasks.all(() => handle_datagrams(socket), limit_shutdown)
}

// Ends the program once the store is closed, unless that's because the other core has failed.
fn keep_store() {
  database.upkeep().run(saves.serve_requests)
  if not has_another_task_failed() { tasks.quit(0) }
}

// Opening the store ignores the memory limit. Past this share of it, the runtime stops every task
// that it can, including the store's own.
fn check_memory() {
  limit = runtime.read(:memory_limit) else return
  used = runtime.read(:memory_long_lived) else return
  if used >= serving.Split.last.of(limit) {
    fail error.other(
      "the memory limit is too low for the data, which takes {used >> 20} of {limit >> 20} MB"
    )
  }
}

// README.md lists the exit codes.
pub fn main() {
  system.private_file_modes()  // so that this machine's other users can't read the codes
  options = cli.read<Options>("issuer")
  with saved_state.Store = database.open_in(options.data.path()) {
    check_memory()
    with Snapshot = saves.Latest(), Saver = mailbox.new() {
      cores.each(2, core => if core == 0 { serve(options.listen) } else { keep_store() })
    }
  }
}
