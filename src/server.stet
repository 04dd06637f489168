// The loop that connects a relay to its socket, the clock and the log.
import error
import net
import settings
import tasks
import ./desk { Desk }
import ./exchange
import ./journal { Journal }
import ./message { Message, Name, Nonce, nonce_size, to_nonce }
import ./relay { Config, Relay, carries }

// No datagram is larger, so even one that can't be a message gets its line in the log.
const receive_buffer_size = 65_536

// Runs until it's canceled, or fails if the socket does. Each neighbor has to have an address.
pub fn serve(socket: net.Socket, config: Config, addresses: [(Name, settings.Peer)]) {
  // Each datagram goes to a neighbor's address, and tells that neighbor of the latest selection.
  claim before Udp.send(_, host, port, datagram) {
    last Relay.advance(advanced, _) returned _ and any (name, address) in addresses {
      address.host == host and address.port == port and advanced.may_send(datagram, name)
    }
  }

  // Whatever message its bytes can be read as, one for the source says do-not-use.
  claim before Udp.send(_, _, _, datagram) {
    last Relay.advance(advanced, _) returned _ and every said: Message {
      if carries(datagram, said) and said.recipient == advanced.selection.source {
        said.quality == :do_not_use
      }
    }
  }

  // Any other datagram is the desk's reply to the one that last came, and goes back to its sender.
  claim before Udp.reply(_, to, datagram) {
    last Desk.receive(_, _, request, _, _) returned given
      and datagram == given.datagram
      and datagram.size <= request.size
      and last Udp.receive returned :ok(_, asker)
      and to == asker
  }

  // Before it waits, it has sent every message that's due.
  claim before Udp.receive(_, _, _) {
    last Relay.advance returned due and every outgoing in due { was_sent(outgoing) }
  }

  // One relay makes every decision, at the time that the clock last gave.
  claim before Relay.new(given, _, _) { identical(given, config) and not Relay.new called }
  claim before Relay.new(_, _, time) { last Clock.monotonic returned time }
  claim before Relay.renew_challenge(_, time, _) { last Clock.monotonic returned time }
  claim before Relay.advance(_, time) { last Clock.monotonic returned time }
  claim before Relay.receive(_, _, time, _) { last Clock.monotonic returned time }
  claim before Desk.new(_) { not Desk.new called }
  claim before Desk.receive(_, _, _, time, _) { last Clock.monotonic returned time }

  // The run and each challenge are drawn at random.
  claim before Relay.new(_, run, _) { last draw_nonce returned run }
  claim before Relay.renew_challenge(_, _, given) { last draw_nonce returned given }
  claim before Relay.receive(_, _, _, given) { last draw_nonce returned given }
  claim before Desk.receive(_, _, _, _, given) { last draw_nonce returned given }

  claim never uses Udp except [Udp.send, Udp.receive, Udp.reply]

  var relay = Relay(config, draw_nonce(), Clock.monotonic()), spare = draw_nonce()
  var desk = Desk(relay), journal = Journal(), received = List<u8>()
  started_at = Clock.monotonic()
  journal.add_events(relay.take_events(started_at), started_at)
  while not tasks.is_canceled() {
    now = Clock.monotonic()
    if relay.renew_challenge(now, spare) { spare = draw_nonce() }
    messages = relay.advance(now)
    journal.advance(now)
    journal.add_events(relay.take_events(now), now)
    for done, outgoing in messages {
      invariant every i in 0..done { was_sent(messages[i]) }

      (name, address) = addresses.first_where(((each, _)) => each == outgoing.recipient)
        else panic("each neighbor has an address")
      outcome = Udp.send(socket, address.host, address.port, relay.sign(outgoing))
      journal.add_sending(name, outcome is :refused)
    }

    peer = receive(socket, edit received, relay.next_deadline(now)) else continue
    sender = peer.endpoint() else panic("a UDP sender has an address")

    // An input may have failed during the wait, and this datagram could end the failure unseen.
    received_at = Clock.monotonic()
    journal.add_events(relay.take_events(received_at), received_at)
    {
      if exchange.is_request(received) {
        reply = desk.receive(edit relay, received, received_at, spare)
        if reply.decision is some(decision) { journal.add_decision(decision, sender) }

        // If this is lost, `control` asks again.
        _ = Udp.reply(socket, peer, reply.datagram)
      } else if relay.receive(received, received_at, spare) is :greeting(name) {
        journal.add_greeting(name, received_at)
      }
    } catch rejection {
      journal.add_rejection(rejection, sender, received_at)
      continue
    }

    spare = draw_nonce()
  }

  journal.flush()
}

fn draw_nonce() -> Nonce { to_nonce(Random.bytes(nonce_size)) }

spec fn was_sent(outgoing: Message) -> Bool {
  any Udp.send(_, _, _, datagram) returned _ { carries(datagram, outgoing) }
}

// Waits for a datagram, and returns its sender, or none if the deadline comes first.
fn receive(socket: net.Socket, edit datagram: List<u8>, deadline: MonotonicTime) -> net.Peer? {
  datagram.clear()
  outcome = tasks.limit_waits(
    deadline - Clock.monotonic(),
    () => Udp.receive(socket, edit datagram, receive_buffer_size),
  )
  match outcome {
    :ok(_, sender) => sender
    :timed_out | :canceled | :refused => none
    :closed | :malformed => fail error.other("the socket failed")
  }
}
