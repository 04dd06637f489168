// The operator's end of a command. It asks the relay for a challenge, and sends the command with
// it.
import net
import settings
import tasks
import ./command { Command, Refusal }
import ./exchange { Outcome, Request }
import ./keys { Keyring }
import ./message { Name, no_nonce, nonce_size, to_nonce }
import ./report { Report }

const patience = 3s
const retry_time = 250ms
const max_ipv4_datagram_size = 65_507

pub type Failure = refused(Refusal) | no_answer | too_many_neighbors

// Returns the relay's report from just after the command.
pub fn send(name: Name, address: settings.Peer, keyring: Keyring, command: Command) -> Report
    fails Failure {
  claim before Udp.connect(host, port) { host == address.host and port == address.port }
  claim never uses Udp except [Udp.connect, Udp.write, Udp.receive]

  deadline = Clock.monotonic() + patience
  :ok(socket) = Udp.connect(address.host, address.port) else fail :no_answer
  id = to_nonce(Random.bytes(nonce_size))
  first = Request { recipient: name, id, challenge: no_nonce, command }
  :challenge(challenge, size) =
    ask(socket, keyring, first, 0, deadline) else panic("that's all that answers a first request")
  if size > max_ipv4_datagram_size { fail :too_many_neighbors }

  // It never asks for another challenge. The command may have been carried out with this one, and
  // the relay may have restarted since.
  match ask(socket, keyring, Request { ..first, challenge }, size, deadline) {
    :done(report) => report
    :refused(refusal) => fail :refused(refusal)
    :challenge(_, _) => panic("that only answers a first request")
  }
}

// Sends the same datagram until it's answered.
fn ask(
  socket: net.Socket,
  keyring: Keyring,
  request: Request,
  size: Size,
  deadline: MonotonicTime,
) -> Outcome fails Failure {
  datagram = keyring.sign(request.encode(size))
  var retry_at = MonotonicTime.distant_past()
  loop {
    now = Clock.monotonic()
    if now >= deadline or tasks.is_canceled() { fail :no_answer }
    if now >= retry_at {
      _ = tasks.limit_waits(deadline - now, () => Udp.write(socket, datagram))
      retry_at = now + retry_time
    }

    // A report that nothing listens there could be forged, so it's treated as a loss.
    var received = List<u8>()
    _ = tasks.limit_waits(
      min(retry_at, deadline) - Clock.monotonic(),
      () => Udp.receive(socket, edit received, max_ipv4_datagram_size),
    )
    if outcome_of(request, keyring, received) is some(outcome) { return outcome }
  }
}

// Returns none unless the datagram is a genuine answer to that very request.
fn outcome_of(request: Request, keyring: Keyring, datagram: [u8]) -> Outcome? {
  answer = try exchange.decode_answer(try keyring.verify(datagram))
  is_first = request.challenge == no_nonce
  if answer.id != request.id or (answer.outcome is :challenge(_, _)) != is_first { return none }
  answer.outcome
}
