// One relay's state and decisions. It's given the time, and returns what to send.
import ./command { Command, Refusal }
import ./events { Event, Events }
import ./input { Delay, Heard, Input, Timers }
import ./keys { KeyKind, Keyring }
import ./message { ClockQuality, Message, Name, Nonce, Quality, Trail, max_hops }
import ./pace { Pace }
import ./report { InputReport, Report }
import ./sessions { Challenges, Session, Sessions }

pub data Config {
  name: Name,
  own_quality: ClockQuality,
  neighbors: List<Name>,
  keys: Keyring,
  timers: Timers,
} where not neighbors.has(name), "a relay can't be its own neighbor"

// The clock that a relay runs on. With no source, that's its own. Otherwise the trail begins with
// the source.
pub data Selection { source: Name?, quality: Quality, trail: Trail = [] }

pub type Relay {
  pub readonly name: Name,
  own_quality: ClockQuality,
  pub readonly keys: Keyring,
  timers: Timers,
  inputs: Map<Name, Input>,  // in the order that the operator listed them
  pub readonly selection: Selection,
  pub readonly locked_out: Set<Name> = Set(),
  forced: Name? = none,  // it may have lapsed since, so read it with `force_at`
  sessions: Sessions,
  last_sent: u64 = 0,       // the sequence of its latest messages
  owed: Set<Name> = Set(),  // those that are sent a message at once: greeters and a new source
  pace: Pace = Pace(),
  events: Events,
}
  // No clock that the relay runs on, or could switch to, came through the relay itself.
  claim not @selection.trail.has(@name) and @selection.trail.first() == @selection.source
  claim not @inputs.has(@name)
  claim if @forced is some(name) {
    @inputs.get(name) is some(forced) and forced.last_heard is not none
  }
  claim every _, each in @inputs {
    every quality: Quality {
      if each.may_count_as(quality) {
        each.trail_of(quality) is some(trail) and can_pass_on(trail, @name)
      }
    }
  }
  // Every input goes by the relay's timers.
  claim every _, each in @inputs { each.timers == @timers }
  // Nothing changes the other settings or the run, or takes back a sequence.
  claim every method {
    @name == old @name
      and @own_quality == old @own_quality
      and identical(@keys, old @keys)
      and @inputs.keys() == (old @inputs).keys()
      and @sessions.run == old @sessions.run
      and @last_sent >= old @last_sent
  }
  // No wait-to-restore is shorter than the time that it began with. `receive` may only replace one
  // that a fault has ended.
  claim every pub method except [receive] {
    every name, before in old @inputs {
      @inputs.get(name) is some(after)
        and after.earliest_restore == before.earliest_restore
        and after.restored_at >= before.earliest_restore
    }
  }
  // Only `advance`, which tells the neighbors, changes the selection or when they're told.
  claim every method except [advance] { @selection == old @selection and @pace == old @pace }
  // Only a message or a command changes an input.
  claim every pub method except [receive, carry_out] { identical(@inputs, old @inputs) }
  // Only a message changes what was last heard.
  claim every pub method except [receive] {
    every name, before in old @inputs {
      @inputs.get(name) is some(after) and after.last_heard == before.last_heard
    }
  }
  // Only that or a new challenge changes what would tell a recording from a new message.
  claim every pub method except [receive, renew_challenge] {
    every name: Name { identical(@sessions.of(name), (old @sessions).of(name)) }
  }
  // Only a command sets a timer, changes a lockout or begins a force.
  claim every method except [carry_out] {
    @timers == old @timers
      and identical(@locked_out, old @locked_out)
      and (@forced == old @forced or @forced is none)
  }

pub table Rejection | reason: Str {
  bad_tag           | "bad-tag"
  malformed         | "malformed"
  misaddressed      | "misaddressed"
  unknown_sender    | "unknown-sender"
  replayed          | "replayed"
}

// A greeting is a message that doesn't echo a recent challenge. It could be a recording, or have
// been held up, so it's answered, and its quality and sequence are ignored.
pub type Receipt = accepted | greeting(sender: Name)

// `run` has to be newly drawn.
pub fn Relay.new(config: Config, run: Nonce, now: MonotonicTime) -> Relay {
  claim result.name == config.name and result.own_quality == config.own_quality
  claim identical(result.keys, config.keys)
  claim every name: Name { result.inputs.has(name) == config.neighbors.has(name) }
  claim every _, each in result.inputs {
    each.timers == config.timers and each.is_disqualified() and each.last_heard is none
  }

  claim result.locked_out.is_empty() and result.forced is none
  claim result.sessions.run == run
  claim every name: Name {
    result.sessions.of(name).challenge == run and result.sessions.of(name).run is none
  }

  // Nothing that was written before `run` was drawn would be accepted, and nor would anything later
  // than 20 seconds from now.
  claim every heard: Message, time: MonotonicTime {
    if result.would_accept(heard, time) { has_echo(heard, run) and time < now + 20s }
  }

  selection = Selection { source: none, quality: config.own_quality }
  Relay {
    name: config.name,
    own_quality: config.own_quality,
    keys: config.keys,
    timers: config.timers,
    inputs: Map.of(config.neighbors, name => (name, Input(config.timers))),
    selection,
    sessions: Sessions(run, now),
    events: Events(selection, now),
  }
}

// The datagram is this message, and then a tag.
pub spec fn carries(datagram: [u8], said: Message) -> Bool {
  datagram.size >= keys.tag_size and datagram[..datagram.size - keys.tag_size] == said.layout()
}

// It's a neighbor's message for this relay, and isn't a replay within the run that's listened to.
spec fn Relay.expects(self, heard: Message) -> Bool {
  session = @sessions.of(heard.sender)
  heard.recipient == @name
    and @inputs.has(heard.sender)
    and (heard.run != session.run or heard.sequence > session.sequence)
}

// It also echoes a recent challenge that's unused, or that was used up when its run was let in.
spec fn Relay.would_accept(self, heard: Message, time: MonotonicTime) -> Bool {
  session = @sessions.of(heard.sender)
  @expects(heard)
    and (has_recent_echo(heard, session.unused, time)
      or (heard.run == session.run and has_recent_echo(heard, session.used, time)))
}

spec fn has_recent_echo(said: Message, challenges: Challenges, time: MonotonicTime) -> Bool {
  (challenges.get(said.acknowledged) is some(one) and time < one + 16s)
    or (challenges.get(said.answered) is some(other) and time < other + 16s)
}

spec fn has_echo(said: Message, challenge: Nonce) -> Bool {
  said.acknowledged == challenge or said.answered == challenge
}

// Nothing in a message is read until its tag has matched. A neighbor is known by the name that it
// signs, and not by the datagram's source address, which anyone can forge. `spare` may become a
// challenge, so once a call has succeeded, the next needs one that's newly drawn.
pub fn Relay.receive(edit self, datagram: [u8], now: MonotonicTime, spare: Nonce) -> Receipt
    fails Rejection {
  claim (fails :bad_tag) == not (old @keys).has_signed(datagram)
  claim if fails { identical(self, old self) }

  // A well-signed message has to be taken if it's for this relay and isn't a replay. It's
  // accepted if it has the right echo, and otherwise its sender is owed an answer.
  claim every heard: Message {
    if (old @keys).has_signed(datagram) and carries(datagram, heard) {
      succeeds == (old self).expects(heard)
        and if succeeds {
          if (old self).would_accept(heard, now) {
            result == :accepted
          } else {
            result == :greeting(heard.sender) and @owed.has(heard.sender)
          }
        }
    }
  }

  claim if succeeds {
    any heard: Message { carries(datagram, heard) }
  }

  // An accepted message is the one that its sender's next has to be newer than.
  claim if succeeds {
    message.decode(datagram[..datagram.size - keys.tag_size]) is some(heard)
      and (old self).expects(heard)
      and (result is :accepted) == (old self).would_accept(heard, now)
      and if result is :accepted {
        has_accepted(
          @sessions.of(heard.sender),
          heard,
          (old @sessions).of(heard.sender),
          now,
          spare,
        )
      }
  }

  // A message that wouldn't be accepted never will be, unless it echoes a challenge that has yet to
  // be drawn, and then only within 20 seconds of that.
  claim @opens_only_to(spare, old self, now)

  // One that's accepted joins those. So do all that are no newer in its run, and all of other runs
  // that hadn't heard a challenge which was drawn since its run was let in.
  claim every heard: Message, other: Message, time: MonotonicTime {
    if succeeds
        and result is :accepted
        and carries(datagram, heard)
        and other.sender == heard.sender
        and @would_accept(other, time) {
      if other.run == heard.run {
        other.sequence > heard.sequence
      } else {
        has_recent_echo(other, @sessions.of(heard.sender).unused, time)
      }
    }
  }

  // A greeting may be a recording, so it changes no input, nothing about what would be accepted,
  // and nothing that the neighbor needs to hear in order to go on accepting this relay.
  claim if succeeds and result is :greeting(_) {
    identical(@inputs, old @inputs)
      and every other: Message, time: MonotonicTime {
        @would_accept(other, time) == (old self).would_accept(other, time)
      }
      and every name: Name {
        is_same_but_for_answer(@sessions.of(name), (old @sessions).of(name))
      }
  }

  // What the relay next says to the sender echoes this message's challenge.
  claim every heard: Message, reply: Message {
    if succeeds
        and carries(datagram, heard)
        and reply.recipient == heard.sender
        and @may_say(reply) {
      if result is :accepted {
        reply.acknowledged == heard.challenge
      } else {
        reply.answered == heard.challenge
      }
    }
  }

  // A message leaves every other neighbor's input and session alone.
  claim every heard: Message, name: Name {
    if carries(datagram, heard) and name != heard.sender {
      identical(@inputs.get(name), (old @inputs).get(name))
        and identical(@sessions.of(name), (old @sessions).of(name))
    }
  }

  claim every heard: Message {
    if succeeds and result is :accepted and carries(datagram, heard) {
      @has_acted_on(heard, old self, now)
    }
  }

  // What an operator is told of a neighbor comes from its last accepted message alone.
  claim every heard: Message, name: Name {
    if succeeds and carries(datagram, heard) {
      if result is :accepted and name == heard.sender {
        @inputs.get(name)?.last_heard is some(noted)
          and noted.quality == heard.quality
          and (noted.key == :current) == @keys.has_signed_with_current(datagram)
      } else {
        @inputs.get(name)?.last_heard == (old @inputs).get(name)?.last_heard
      }
    }
  }

  // No message brings back a force that had lapsed.
  claim if succeeds and result is :accepted { @forced == (old self).force_at(now) }

  // The next three are about what the relay can then select. Until the hold-off has passed, that's
  // no worse than it would have been, unless the trail is bad or a fault ends a wait-to-restore. A
  // message may also save a force that was about to lapse, and so keep a better clock out.
  claim every heard: Message, time: MonotonicTime, was: Selection, next: Selection {
    if carries(datagram, heard)
        and can_pass_on(heard.trail, @name)
        and (old @inputs).get(heard.sender) is some(before)
        and (heard.quality != :failed or before.is_sound_at(now))
        and now <= time < now + before.timers.hold_off
        and (old self).force_at(time) == (old self).force_at(now)
        and (old self).is_right(was, time)
        and @is_right(next, time) {
      next.quality.rank <= was.quality.rank
    }
  }

  // No datagram lets it select a failed input before a whole wait-to-restore has passed.
  claim every name, before in old @inputs {
    every time: MonotonicTime, next: Selection {
      if before.state_at(now) == :failed
          and now <= time < now + before.timers.wait_to_restore
          and @is_available(next, time) {
        next.source != name
      }
    }
  }

  // A wait's end is only moved when the input has failed again, and then the next is a whole one.
  claim every name, before in old @inputs {
    @inputs.get(name) is some(after)
      and (after.has_same_wait(before) or after.waits_to_restore(before, now))
  }

  // When a working neighbor offers a clock, the relay at once selects one that's at least as good,
  // unless an operator has said otherwise.
  claim every heard: Message, next: Selection {
    if succeeds
        and result is :accepted
        and carries(datagram, heard)
        and can_pass_on(heard.trail, @name)
        and (old @inputs).get(heard.sender) is some(before)
        and before.is_sound_at(now)
        and not (old @locked_out).has(heard.sender)
        and @is_best(next, now) {
      next.quality.rank <= heard.quality.rank
    }
  }

  signed = @keys.open(datagram) else fail :bad_tag
  received = message.decode(signed.body) else fail :malformed
  if received.recipient != @name { fail :misaddressed }
  if not @inputs.has(received.sender) { fail :unknown_sender }
  session = @sessions.of(received.sender)
  if session.is_replay(received) { fail :replayed }

  if not session.is_echoed_by(received, now) {
    @sessions.note_greeting(received)
    @owed.add(received.sender)
    return :greeting(received.sender)
  }

  // This message mustn't bring back a force that lapsed while the relay slept.
  @end_lapsed_force(now)
  @sessions.accept(received, now, spare)
  @update_input(received, signed.kind, now)
  :accepted
}

spec fn is_same_but_for_answer(one: Session, other: Session) -> Bool {
  (one.challenge, one.run, one.sequence, one.acknowledged)
      == (other.challenge, other.run, other.sequence, other.acknowledged)
    and identical(one.unused, other.unused)
    and identical(one.used, other.used)
}

spec fn Relay.opens_only_to(self, spare: Nonce, earlier: Relay, now: MonotonicTime) -> Bool {
  every heard: Message, time: MonotonicTime {
    if @would_accept(heard, time) {
      earlier.would_accept(heard, time) or (has_echo(heard, spare) and time < now + 20s)
    }
  }
}

// The message's run and sequence are kept. A run that's let in uses up the challenges.
spec fn has_accepted(
  after: Session,
  heard: Message,
  before: Session,
  now: MonotonicTime,
  spare: Nonce,
) -> Bool {
  after.run == heard.run
    and after.sequence == heard.sequence
    and if heard.run == before.run {
      after.challenge == before.challenge
        and identical(after.unused, before.unused)
        and identical(after.used, before.used)
    } else {
      after.challenge == spare
        and identical(after.used, before.unused)
        and every challenge, drawn_at in after.unused { challenge == spare and drawn_at == now }
    }
}

// The message has reached its sender's input, and started that input's timers. The hold-off is
// skipped exactly when the trail rules the clock out, and then the input counts for nothing.
spec fn Relay.has_acted_on(self, heard: Message, earlier: Relay, now: MonotonicTime) -> Bool {
  before = earlier.inputs.get(heard.sender) else return false
  after = @inputs.get(heard.sender) else return false
  is_usable = can_pass_on(heard.trail, @name)
  if not is_usable and not after.is_disqualified() { return false }
  if is_usable and not after.withdraws_all_but(heard.quality, before, now) { return false }

  if heard.quality == :failed {
    after.fails_on_fault(before, now) and if is_usable { after.holds_off_fault(before, now) }
  } else {
    after.waits_to_restore(before, now)
      and after.fails_on_silence(now)
      and if is_usable {
        after.holds_off(before, now)
          and after.prolongs_nothing(heard.quality, before, now)
          and after.counts_as(heard.quality, now)
          and after.has_noted(heard.quality, heard.trail, before)
      }
  }
}

// The clock didn't come through that relay, and would be within 255 hops of it.
spec fn can_pass_on(trail: Trail, relay: Name) -> Bool { not trail.has(relay) and trail.size < 255 }

fn Relay.update_input(edit self, received: Message, key: KeyKind, now: MonotonicTime) {
  claim @has_acted_on(received, old self, now)
  claim @inputs[received.sender].last_heard == Heard { quality: received.quality, key }
  claim every name: Name {
    name == received.sender or identical(@inputs.get(name), (old @inputs).get(name))
  }

  edit heard = @inputs.get(received.sender) else panic("the sender is a neighbor")
  if received.quality == :failed {
    heard.hear_fault(key, now)
  } else {
    if heard.is_holding_off_fault(now) { @events.add(:glitched(received.sender)) }
    heard.hear(received.quality, received.trail, key, now)
  }

  // A full trail has no room for its sender, so a loop through it couldn't be seen.
  if received.trail.has(@name) or received.trail.size == max_hops { heard.disqualify() }
}

// Call this before each `advance`. Returns whether `spare` has become a challenge, and then the
// next call needs one that's newly drawn.
pub fn Relay.renew_challenge(edit self, now: MonotonicTime, spare: Nonce) -> Bool {
  claim result == (now >= old @sessions.renewed_at + 2s)
  claim if not result { identical(self, old self) }
  claim @opens_only_to(spare, old self, now)
  claim every name: Name {
    if result {
      @sessions.of(name).has_renewed((old @sessions).of(name), now, spare)
    }
  }

  @sessions.renew(now, spare)
}

// The next `advance` acts on the command, and tells the neighbors.
pub fn Relay.carry_out(edit self, command: Command, now: MonotonicTime) fails Refusal {
  spec refused_for = (old self).reason_to_refuse(command, now)
  claim if refused_for is some(reason) { fails reason } else { succeeds }
  claim if fails or command is :status { identical(self, old self) }

  claim if succeeds {
    every name: Name {
      @locked_out.has(name)
        == (command == :lockout(name) or ((old @locked_out).has(name) and command != :unlock(name)))
    }
  }

  // Setting a timer is never refused, and leaves the other's setting alone. It reaches every input,
  // and no other command changes one.
  claim match command {
    :hold_off(time) => succeeds and @timers == Timers { ..old @timers, hold_off: time }
    :wait_to_restore(time) => succeeds
      and @timers == Timers { ..old @timers, wait_to_restore: time }
    else => @timers == old @timers and identical(@inputs, old @inputs)
  }

  claim every name, before in old @inputs {
    @inputs.get(name) is some(after) and match command {
      :hold_off(time) => after.has_taken_hold_off(time, before, now)
      :wait_to_restore(time) => after.has_taken_wait(time, before, now)
      else => true
    }
  }

  // No command spares an input the wait that it began, or brings back a quality that was dropped.
  claim every name, before in old @inputs {
    @inputs.get(name) is some(after) and after.gains_nothing(before, now)
  }

  // No command but `force` leaves a force that wasn't in effect before.
  spec was_forced = (old self).force_at(now)
  claim if succeeds {
    @force_at(now) == match command {
      :force(name) => some(name)
      :release => none
      :lockout(name) if name == was_forced => none
      :hold_off(_)
        if was_forced is some(name) and @inputs[name].quality_at(now) is :do_not_use | :failed =>
          none
      :lockout(_) | :unlock(_) | :status | :hold_off(_) | :wait_to_restore(_) => was_forced
    }
  }

  if command.neighbor() is some(neighbor) and not @inputs.has(neighbor) { fail :unknown_neighbor }
  if command is :force(neighbor) and @bar_to_force(neighbor, now) is some(refusal) { fail refusal }
  if command is :status { return }

  @end_lapsed_force(now)
  match command {
    :status => {}
    :lockout(neighbor) => @locked_out.add(neighbor)
    :unlock(neighbor) => @locked_out.swap_remove(neighbor)
    :force(neighbor) => @forced = neighbor
    :release => @forced = none
    :hold_off(time) => {
      @timers.hold_off = time
      for _, edit each in @inputs { each.set_hold_off(time, now) }
    }
    :wait_to_restore(time) => {
      @timers.wait_to_restore = time
      for _, edit each in @inputs { each.set_wait_to_restore(time, now) }
    }
  }
}

spec fn Relay.reason_to_refuse(self, command: Command, now: MonotonicTime) -> Refusal? {
  (:lockout(name) | :unlock(name) | :force(name)) = command else return none
  input = @inputs.get(name) else return :unknown_neighbor
  if command is not :force(_) { return none }
  if @locked_out.has(name) { return :locked_out }
  if input.last_heard is none { return :unheard }
  if input.state_at(now) == :failed { return :failed }
  if input.state_at(now) == :restoring { return :restoring }
  if input.quality_at(now).rank >= Quality.do_not_use.rank { :do_not_use } else { none }
}

// Returns the first reason why an input can't be forced, or can't stay so.
fn Relay.bar_to_force(self, neighbor: Name, now: MonotonicTime) -> Refusal? {
  if @locked_out.has(neighbor) { return :locked_out }
  match @inputs[neighbor].state_at(now) {
    :unheard => :unheard
    :failed => :failed
    :restoring => :restoring
    :working if @inputs[neighbor].quality_at(now) is :do_not_use | :failed => :do_not_use
    :working => none
  }
}

// Returns the input that's forced at that time, if nothing more is heard by then.
fn Relay.force_at(self, time: MonotonicTime) -> Name? {
  claim result is none or result == @forced
  claim if @forced is some(name) {
    (result is none)
      == (@locked_out.has(name) or @inputs[name].quality_at(time) is :do_not_use | :failed)
  }

  neighbor = try @forced
  if @bar_to_force(neighbor, time) is none { neighbor } else { none }
}

// Time alone never brings back a force, so a relay that slept through its end still sees it.
pub proof fn lapsed_force_stays_so(
  relay: Relay,
  began: MonotonicTime,
  lapsed: MonotonicTime,
  later: MonotonicTime,
) {
  require began <= lapsed <= later
  require relay.force_at(began) is not none, relay.force_at(lapsed) is none
  claim relay.force_at(later) is none
}

fn Relay.end_lapsed_force(edit self, now: MonotonicTime) {
  if @forced is some(neighbor) and @force_at(now) is none {
    @events.add(:force_ended(neighbor))
    @forced = none
  }
}

// Takes the best clock, and returns the messages that are due.
pub fn Relay.advance(edit self, now: MonotonicTime) -> List<Message> {
  claim @is_right(@selection, now) and @forced == (old self).force_at(now)

  // Whatever an operator has asked for, the source isn't locked out, failed or waiting.
  claim if @selection.source is some(source) {
    not @locked_out.has(source) and @inputs[source].state_at(now) == :working
  }

  // The source is only ever sent do-not-use, and a new source is sent it at once.
  claim every sent in result {
    if sent.recipient == @selection.source { sent.quality == :do_not_use }
  }

  claim if @selection.source is some(source) and source != old @selection.source {
    any sent in result { sent.recipient == source }
  }

  claim every sent in result { @may_say(sent) and sent.sequence > old @last_sent }

  // Changes, even in the trail alone, are counted from when the selection was steady for a second.
  claim if @selection == old @selection {
    @pace.changed_at == old @pace.changed_at and @pace.changes == old @pace.changes
  } else {
    @pace.changed_at == now
      and @pace.changes == if now >= old @pace.changed_at + 1s { 1 } else { old @pace.changes + 1 }
  }

  // Every neighbor is told of the first three at once, of any other when 100ms have passed since
  // they were last told, and at each heartbeat. Until then nothing puts that off, and a message
  // goes only to a greeter or a new source.
  claim if now >= old @pace.due_at
      or (@selection != old @selection
        and (@pace.changes <= 3 or now >= old @pace.told_at + 100ms)) {
    result.map(sent => sent.recipient) == @inputs.keys()
      and @pace.told_at == now
      and @pace.due_at == now + 1s
  } else if @selection == old @selection {
    result.map(sent => sent.recipient) == (old @owed).keys() and @pace == old @pace
  } else {
    @pace.told_at == old @pace.told_at
      and @pace.due_at == min(old @pace.due_at, @pace.told_at + 100ms)
      and every name: Name {
        (any sent in result { sent.recipient == name })
          == ((old @owed).has(name)
            or (name == @selection.source and name != old @selection.source))
      }
  }

  @end_lapsed_force(now)
  best = @choose_clock(now)
  if best != @selection {
    if best.source is some(source) and source != @selection.source { @owed.add(source) }
    @selection = best
    @events.add(:selected(best))
    @pace.note_change(now)
  }

  if now >= @pace.due_at {
    @pace.note_telling(now)
    return @messages_for(@inputs.keys())
  }

  // Only the greeter is answered. If every neighbor were, a ring of one-way links would never rest.
  if @owed.is_empty() { [] } else { @messages_for(@owed.keys()) }
}

// Each neighbor is told the selected clock's trail, and all but the source are told its quality.
pub spec fn Relay.may_say(self, said: Message) -> Bool {
  said.sender == @name
    and said.quality
      == (if said.recipient == @selection.source { Quality.do_not_use } else { @selection.quality })
    and said.trail == @selection.trail
    and said.run == @sessions.run
    and said.sequence == @last_sent
    and said.challenge == @sessions.of(said.recipient).challenge
    and said.acknowledged == @sessions.of(said.recipient).acknowledged
    and said.answered == @sessions.of(said.recipient).answered
}

// The selection is the relay's own clock or a working input that isn't locked out, at the quality
// that it counts for now, and with the trail that came with that quality.
spec fn Relay.is_available(self, selection: Selection, now: MonotonicTime) -> Bool {
  name = selection.source else return selection.quality == @own_quality and selection.trail == []
  source = @inputs.get(name) else return false
  not @locked_out.has(name)
    and source.state_at(now) == :working
    and selection.quality == source.quality_at(now)
    and selection.quality is not :do_not_use | :failed
    and source.trail_of(selection.quality) is some(trail)
    and selection.trail == [name] + trail
}

// It's the forced input, or else the best clock.
spec fn Relay.is_right(self, selection: Selection, now: MonotonicTime) -> Bool {
  name = @force_at(now) else return @is_best(selection, now)
  selection.source == name and @is_available(selection, now)
}

spec fn Relay.is_best(self, selection: Selection, now: MonotonicTime) -> Bool {
  @is_available(selection, now)
    and selection.quality.rank <= @own_quality.rank
    and (selection.source is none or selection.quality != @own_quality)
    and every name, each in @inputs { @locked_out.has(name) or selection.is_as_good_as(each, now) }
}

// Its quality is better than the input's, or is the same and comes over no more hops.
spec fn Selection.is_as_good_as(self, other: Input, now: MonotonicTime) -> Bool {
  quality = other.quality_at(now)
  @quality.rank < quality.rank
    or (@quality == quality
      and other.trail_of(quality) is some(trail)
      and @trail.size <= 1 + trail.size)
}

fn Relay.choose_clock(self, now: MonotonicTime) -> Selection {
  claim @is_right(result, now)

  name = @force_at(now) else return @best_clock(now)
  quality = @inputs[name].quality_at(now)
  trail = @inputs[name].trail_of(quality) else panic("each quality that was heard has a trail")
  Selection { source: name, quality, trail: [name] + trail }
}

// A tie goes to the shortest trail, and then to the neighbor that's listed first. If the listed
// order came first, two relays that each preferred the other could swap sources forever.
fn Relay.best_clock(self, now: MonotonicTime) -> Selection {
  claim @is_best(result, now)

  var best = Selection { source: none, quality: @own_quality }
  for name, each in @inputs {
    invariant @is_available(best, now) and best.quality.rank <= @own_quality.rank
    invariant best.source is none or best.quality != @own_quality
    invariant every done, other in @inputs {
      _rest.has(done) or @locked_out.has(done) or best.is_as_good_as(other, now)
    }

    quality = each.quality_at(now)
    if quality is :do_not_use | :failed or @locked_out.has(name) { continue }
    trail = each.trail_of(quality) else panic("each quality that was heard has a trail")
    if (quality.rank, 1 + trail.size) < (best.quality.rank, best.trail.size) {
      best = Selection { source: name, quality, trail: [name] + trail }
    }
  }

  best
}

fn Relay.messages_for(edit self, recipients: [Name]) -> List<Message> {
  @last_sent += 1
  @owed.clear()
  recipients.map(recipient => Message {
    sender: @name,
    recipient,
    run: @sessions.run,
    sequence: @last_sent,
    challenge: @sessions.of(recipient).challenge,
    acknowledged: @sessions.of(recipient).acknowledged,
    answered: @sessions.of(recipient).answered,
    quality: if recipient == @selection.source { :do_not_use } else { @selection.quality },
    trail: @selection.trail,
  })
}

pub fn Relay.sign(self, outgoing: Message) -> List<u8> {
  proved require @may_say(outgoing)
  claim carries(result, outgoing) and @may_send(result, outgoing.recipient)
  claim every said: Message {
    if carries(result, said) { said == outgoing }
  }

  prove every said: Message {
    if said.layout() == outgoing.layout() { said == outgoing }
  } by {
    message.has_one_meaning(said, outgoing)
  }

  @keys.sign(outgoing.encode())
}

// The datagram is signed with the current key, and is what that neighbor should now be told.
pub spec fn Relay.may_send(self, datagram: [u8], neighbor: Name) -> Bool {
  @keys.has_signed_with_current(datagram) and any said: Message {
    carries(datagram, said) and said.recipient == neighbor and @may_say(said)
  }
}

// What one relay sends is what `receive` has to take at its neighbor, even in a change of keys.
pub proof fn is_taken_by_neighbor(
  sender: Relay,
  recipient: Relay,
  datagram: List<u8>,
  now: MonotonicTime,
) {
  require sender.may_send(datagram, recipient.name)
  require recipient.inputs.has(sender.name), recipient.keys.trusts(sender.keys)
  require recipient.sessions.of(sender.name).run != sender.sessions.run
    or recipient.sessions.of(sender.name).sequence < sender.last_sent

  claim recipient.keys.has_signed(datagram)
  claim any said: Message { carries(datagram, said) and recipient.expects(said) }

  // It counts if the sender has had an unused challenge that's less than 16 seconds old, whatever
  // either has heard besides. The present challenge is always unused.
  spec session = sender.sessions.of(recipient.name)
  claim every challenge, drawn_at in recipient.sessions.of(sender.name).unused {
    if (session.acknowledged == challenge or session.answered == challenge)
        and now < drawn_at + 16s {
      any said: Message {
        carries(datagram, said) and recipient.would_accept(said, now)
      }
    }
  }
}

pub fn Relay.neighbor_count(self) -> Size { @inputs.size }

// Returns what has happened since the last call. A message or a command can end a failure before
// it's seen, so call this before each of those, as well as after each `advance`.
pub fn Relay.take_events(edit self, now: MonotonicTime) -> List<Event> {
  @events.take_all(@inputs, now)
}

// It gives the selection that `advance` would make at that time.
pub fn Relay.report(self, now: MonotonicTime) -> Report {
  claim result.inputs.size == @neighbor_count()
  claim 0 <= 1000 * Int(result.hold_off_ms) - @timers.hold_off.micros() < 1000
  claim 0 <= 1000 * Int(result.wait_to_restore_ms) - @timers.wait_to_restore.micros() < 1000

  selection = @choose_clock(now)
  Report {
    name: @name,
    source: selection.source,
    quality: selection.quality,
    hops: u8(selection.trail.size),
    forced: @force_at(now),
    hold_off_ms: rounded_up_ms(@timers.hold_off),
    wait_to_restore_ms: rounded_up_ms(@timers.wait_to_restore),
    inputs: @inputs.keys().map(neighbor => @input_report(neighbor, now)),
  }
}

fn rounded_up_ms(time: Delay) -> u64 { u64(time.micros().ceil_div(1000)) }

fn Relay.input_report(self, neighbor: Name, now: MonotonicTime) -> InputReport {
  input = @inputs[neighbor]
  state = input.state_at(now)
  wait = if state == :restoring { input.restored_at - now } else { 0s }
  InputReport {
    neighbor,
    state,
    quality: input.last_heard?.quality,
    key: input.last_heard?.key,
    locked_out: @locked_out.has(neighbor),
    wait_left: u64(wait.round_up(1s).seconds()),
  }
}

// Returns when the relay next has something to do, if no message comes first.
pub fn Relay.next_deadline(self, now: MonotonicTime) -> MonotonicTime {
  // It sleeps through no heartbeat, no untold change and no timer, and doesn't spin.
  claim result <= @pace.due_at and (now < result or @pace.due_at <= now)
  claim every _, each in @inputs {
    every time: MonotonicTime {
      if now <= time < result { each.is_steady(now, time) }
    }
  }

  var soonest = @events.next_deadline(now, @pace.due_at)
  for _, each in @inputs { soonest = each.next_deadline(now, soonest) }

  soonest
}
