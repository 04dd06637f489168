// A scripted neighbor of the hub, which keeps to the protocol and never restarts.
import net
import ../keys { Keyring }
import ../message { Message, Name, Quality, Trail, no_nonce }
import ./fixtures { keyring, opened, to_hub }
import ./loopback { port_of }

pub data Neighbor {
  name: Name,
  socket: net.Socket,
  quality: Quality,
  trail: Trail = [],
  signer: Keyring = keyring,
  sequence: u64 = 0,
  due_at: MonotonicTime = MonotonicTime.distant_past(),  // when it next repeats itself
  told: Message? = none,                                 // the hub's latest
  is_deaf: Bool = false,
  is_held_up: Bool = false,
  held: Deque<List<u8>> = Deque(),
}

pub fn Neighbor.new(name: Name, quality: Quality) -> Neighbor {
  socket = net.listen_udp("127.0.0.1", port_of(name)) catch e { panic("{e}") }
  Neighbor { name, socket, quality }
}

// Reads all that the hub has sent it so far.
pub fn Neighbor.listen(edit self) {
  loop {
    var datagram = List<u8>()
    if Udp.receive_now(@socket, edit datagram, 65_536) is not :ok(_, _) { return }
    if not @is_deaf { @told = opened(datagram) }
  }
}

// Says this at once, and then every second if it's given turns.
pub fn Neighbor.say(edit self, quality: Quality, trail: Trail = []) {
  @quality = quality
  @trail = trail
  @sequence += 1
  @due_at = Clock.monotonic() + 1s
  said = Message { ..to_hub(@name, @sequence, @told?.challenge else no_nonce, quality), trail }
  @held.push_back(@signer.sign(said.encode()))
  if not @is_held_up { @let_one_through() }
}

pub fn Neighbor.let_one_through(edit self) {
  datagram = @held.pop_front() else panic("none is held")
  expect Udp.send(@socket, "127.0.0.1", port_of("hub"), datagram) == :sent
}

pub fn Neighbor.take_turn(edit self) {
  @listen()
  if Clock.monotonic() >= @due_at { @say(@quality, @trail) }
}

pub fn Neighbor.was_told(self, quality: Quality, trail: Trail) -> Bool {
  @told is some(told) and told.quality == quality and told.trail == trail
}
