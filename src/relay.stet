// One relay's state and decisions. It's given the time, and returns what to send.
import ./input { Input, Status, Timers }
import ./keys { Keyring }
import ./message { ClockQuality, Message, Name, Quality, Trail, max_hops }

pub const heartbeat = 1s

pub data Config {
  name: Name,
  own_quality: ClockQuality,
  neighbors: List<Name>,
  keys: Keyring,
  timers: Timers,
}

// The clock that a relay runs on. With no source, that's its own. Otherwise the trail begins with
// the source.
pub data Selection { source: Name?, quality: Quality, trail: Trail = [] }

pub type Relay {
  name: Name,
  own_quality: ClockQuality,
  keys: Keyring,
  inputs: Map<Name, Input>,  // in the order that the operator listed them
  pub readonly selection: Selection,
  next_heartbeat: MonotonicTime = MonotonicTime.distant_past(),
}

pub table Rejection | reason: Str {
  bad_tag           | "bad-tag"
  malformed         | "malformed"
  misaddressed      | "misaddressed"
  unknown_sender    | "unknown-sender"
}

pub fn Relay.new(config: Config) -> Relay {
  Relay {
    name: config.name,
    own_quality: config.own_quality,
    keys: config.keys,
    inputs: Map.of(config.neighbors, name => (name, Input(config.timers))),
    selection: Selection { source: none, quality: config.own_quality },
  }
}

// Nothing in a datagram is read until its tag has matched. A neighbor is known by the name that it
// signs, and not by the datagram's source address, which anyone can forge.
pub fn Relay.receive(edit self, datagram: [u8], now: MonotonicTime) fails Rejection {
  claim (fails :bad_tag) == not (old @keys).has_signed(datagram)
  claim if fails { identical(self, old self) }

  // A clock that came through this relay stops counting at once.
  claim if succeeds {
    message.decode(datagram[..datagram.size - keys.tag_size]) is some(accepted)
      and @inputs.get(accepted.sender) is some(sender)
      and if accepted.trail.has(@name) { sender.quality_at(now) is :do_not_use | :failed }
  }

  body = @keys.verify(datagram) else fail :bad_tag
  received = message.decode(body) else fail :malformed
  if received.recipient != @name { fail :misaddressed }
  edit heard = @inputs.get(received.sender) else fail :unknown_sender
  if received.quality == :failed {
    heard.hear_fault(now)
  } else {
    heard.hear(received.quality, received.trail, now)
  }

  // A full trail has no room for its sender, so a loop through it couldn't be seen.
  if received.trail.has(@name) or received.trail.size == max_hops { heard.disqualify() }
}

// Takes the best clock, and returns the messages that are due.
pub fn Relay.advance(edit self, now: MonotonicTime) -> List<Message> {
  claim @is_best(@selection, now)

  // The source is only ever sent do-not-use, and a new source is sent it at once.
  claim every sent in result {
    if sent.recipient == @selection.source { sent.quality == :do_not_use }
  }

  claim if @selection.source is some(source) and source != old @selection.source {
    any sent in result { sent.recipient == source }
  }

  best = @best_clock(now)
  if best == @selection and now < @next_heartbeat { return [] }
  @selection = best
  @next_heartbeat = now + heartbeat
  @inputs.keys().map(neighbor => @message_for(neighbor))
}

// The selection is the relay's own clock or a working input, at the quality that it counts for now.
spec fn Relay.is_available(self, selection: Selection, now: MonotonicTime) -> Bool {
  name = selection.source else return selection.quality == @own_quality
  source = @inputs.get(name) else return false
  source.status_at(now) == :working
    and selection.quality == source.quality_at(now)
    and selection.quality is not :do_not_use | :failed
}

spec fn Relay.is_best(self, selection: Selection, now: MonotonicTime) -> Bool {
  @is_available(selection, now)
    and selection.quality.rank <= @own_quality.rank
    and every _, each in @inputs { selection.quality.rank <= each.quality_at(now).rank }
}

// A tie goes to the shortest trail, and then to the neighbor that's listed first. If the listed
// order came first, two relays that each preferred the other could swap sources forever.
fn Relay.best_clock(self, now: MonotonicTime) -> Selection {
  claim @is_best(result, now)

  var best = Selection { source: none, quality: @own_quality }
  for name, each in @inputs {
    invariant @is_available(best, now) and best.quality.rank <= @own_quality.rank
    invariant every done, other in @inputs {
      _rest.has(done) or best.quality.rank <= other.quality_at(now).rank
    }

    quality = each.quality_at(now)
    if quality is :do_not_use | :failed { continue }
    trail = each.trail_of(quality) else panic("each quality that was heard has a trail")
    if (quality.rank, 1 + trail.size) < (best.quality.rank, best.trail.size) {
      best = Selection { source: name, quality, trail: [name] + trail }
    }
  }

  best
}

fn Relay.message_for(self, recipient: Name) -> Message {
  quality: Quality = if recipient == @selection.source { :do_not_use } else { @selection.quality }
  Message { sender: @name, recipient, quality, trail: @selection.trail }
}

pub fn Relay.sign(self, outgoing: Message) -> List<u8> { @keys.sign(outgoing.encode()) }

pub fn Relay.status_of(self, neighbor: Name, now: MonotonicTime) -> Status? {
  @inputs.get(neighbor)?.status_at(now)
}

// Returns when the relay next has something to do, if no message comes first.
pub fn Relay.next_deadline(self, now: MonotonicTime) -> MonotonicTime {
  var soonest = @next_heartbeat
  for _, each in @inputs {
    for deadline in each.deadlines() {
      if now < deadline < soonest { soonest = deadline }
    }
  }

  soonest
}
