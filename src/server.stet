// The loop that connects a relay to its socket, the clock and the log.
import logging
import net
import settings
import tasks
import ./message { Name }
import ./relay { Config, Relay }

pub type Link { name: Name, address: settings.Peer, is_refusing: Bool = false }

pub fn Link.new(name: Name, address: settings.Peer) -> Link { Link { name, address } }

// A refusal is logged when it begins, and not again at each heartbeat.
fn Link.send(edit self, socket: net.Socket, datagram: [u8]) {
  is_refusing = Udp.send(socket, @address.host, @address.port, datagram) is :refused
  if is_refusing and not @is_refusing { logging.warn("can't send", [("neighbor", "{@name}")]) }
  @is_refusing = is_refusing
}

// Runs until it's canceled. `links` has the config's neighbors, in the same order.
pub fn serve(socket: net.Socket, config: Config, take links: List<Link>) {
  var relay = Relay(config)
  while not tasks.is_canceled() {
    for at, datagram in relay.announce(Clock.monotonic()) { links[at].send(socket, datagram) }
    _ = tasks.sleep(relay.next_deadline() - Clock.monotonic())
  }
}
