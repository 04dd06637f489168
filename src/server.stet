// The loop that connects a relay to its socket, the clock and the log.
import error
import logging
import net
import settings
import tasks
import ./message { Name }
import ./relay { Config, Rejection, Relay }

// No datagram is larger, so even one that can't be a message gets its line in the log.
const max_datagram_size = 65_536

pub type Link { name: Name, address: settings.Peer, is_refusing: Bool = false }

pub fn Link.new(name: Name, address: settings.Peer) -> Link { Link { name, address } }

// A refusal is logged when it begins, and not again at each heartbeat.
fn Link.send(edit self, socket: net.Socket, datagram: [u8]) {
  is_refusing = Udp.send(socket, @address.host, @address.port, datagram) is :refused
  if is_refusing and not @is_refusing { logging.warn("can't send", [("neighbor", "{@name}")]) }
  @is_refusing = is_refusing
}

// Runs until it's canceled, or fails if the socket does. `links` has the config's neighbors, in the
// same order.
pub fn serve(socket: net.Socket, config: Config, take links: List<Link>) {
  var relay = Relay(config), received = List<u8>()
  while not tasks.is_canceled() {
    for at, datagram in relay.announce(Clock.monotonic()) { links[at].send(socket, datagram) }

    sender = receive(socket, edit received, relay.next_deadline()) else continue
    relay.receive(received) catch rejection { log_rejection(rejection, sender) }
  }
}

// Waits for a datagram, and returns its sender, or none if the deadline comes first.
fn receive(socket: net.Socket, edit datagram: List<u8>, deadline: MonotonicTime) -> net.Peer? {
  datagram.clear()
  outcome = tasks.limit_waits(
    deadline - Clock.monotonic(),
    () => Udp.receive(socket, edit datagram, max_datagram_size),
  )
  match outcome {
    :ok(_, sender) => sender
    :timed_out | :canceled | :refused => none
    :closed | :malformed => fail error.other("the socket failed")
  }
}

fn log_rejection(rejection: Rejection, sender: net.Peer) {
  from = sender.endpoint() else panic("a UDP sender has an address")
  logging.warn("rejected", [("reason", "{rejection.reason}"), ("from", "{from}")])
}
