// Two relays, an enemy between them who keeps every datagram and delivers it at will, and a key
// holder who signs wild numbers. What's right is judged by when each datagram was really written.
import random
import ./message { Message, Nonce }
import ./pace { heartbeat }
import ./testing/fixtures { new_config, nonce, opened, signed, start }
import ./testing/stepped { Stepped }

const latency = 100ms

type End = gps | hub

fn End.other(self) -> End {
  if self == :gps { :hub } else { :gps }
}

table Wild | number: u64 {
  zero     | 0
  huge     | 1 << 62
  halfway  | 1 << 63
  highest  | u64.max_value()
}

// The numbers that differ from those in the last message that the relay really sent.
data Forgery { run: Wild?, sequence: Wild?, challenge: Wild?, acknowledged: Wild? }

fn wild_or(wild: Wild?, real: Nonce) -> Nonce { wild.map(each => nonce(each.number)) else real }

type Seconds = Int where 0 <= it <= 30

type Step =
  | restart(End)
  | talk                       // for a heartbeat, with nothing lost
  | withhold                   // all that's sent for a heartbeat
  | outage(Seconds)            // the same, for that long
  | play(age: u8)              // any datagram so far
  | forge(End, Forgery, Bool)  // in that relay's name, and whether it's delivered at once

type Steps = List<Step> where it.size <= 24

data Recording { to: End, bytes: List<u8>, written_at: MonotonicTime, is_forged: Bool = false }

// The numbers are positions in the list of recordings, which is in the order they were written.
data Run { relay: Stepped, started: Int, newest_acted_on: Int = -1 }

type World {
  now: MonotonicTime = start,
  runs: Map<End, Run> = Map(),
  recordings: List<Recording> = [],
  in_flight: List<Int> = [],
  acted_on: Set<List<u8>> = Set(),
}

fn World.after(steps: Steps) -> World {
  var world = World {}
  for end in End.all { world.start(end) }
  for step in steps { world.take_step(step) }
  world
}

fn World.take_step(edit self, step: Step) {
  match step {
    :restart(end) => @start(end)
    :talk => for _ in 0..heartbeat.ms() / latency.ms() { @pass_on() }
    :withhold => {
      @wait(heartbeat)
      @in_flight.clear()
    }
    :outage(seconds) => for _ in 0..seconds { @take_step(:withhold) }
    :play(age) => @deliver(@recordings.size - 1 - Int(age) % @recordings.size)
    :forge(end, forgery, is_delivered) => {
      @forge(end, forgery)
      if is_delivered { @deliver(@recordings.size - 1) }
    }
  }
}

fn World.start(edit self, end: End) {
  config = new_config(end.name, [end.other().name], if end == :gps { :prc } else { :sec })
  relay = Stepped(config, @now)
  @runs[end] = Run { relay, started: @recordings.size }
  @wake(end)
}

fn World.wake(edit self, end: End) {
  for outgoing in @runs[end].relay.wake(@now) {
    @in_flight.push(@recordings.size)
    @recordings.push(Recording { to: end.other(), bytes: signed(outgoing), written_at: @now })
  }
}

fn World.wait(edit self, time: Duration) {
  @now += time
  for end in End.all { @wake(end) }
}

fn World.pass_on(edit self) {
  arriving = replace(edit @in_flight, [])
  @wait(latency)
  for at in arriving { @deliver(at) }
}

// Returns the position of the last datagram that was really sent to that relay.
fn World.last_sent_to(self, end: End) -> Int {
  @recordings.find_last_where(each => each.to == end and not each.is_forged)
    else panic("a relay sends as it starts")
}

fn World.forge(edit self, sender: End, forgery: Forgery) {
  real = opened(@recordings[@last_sent_to(sender.other())].bytes)
  forged = Message {
    ..real,
    run: wild_or(forgery.run, real.run),
    sequence: forgery.sequence?.number else real.sequence,
    challenge: wild_or(forgery.challenge, real.challenge),
    acknowledged: wild_or(forgery.acknowledged, real.acknowledged),

    // A key holder reads the wire too, and so can always answer the latest challenge.
    answered: opened(@recordings[@last_sent_to(sender)].bytes).challenge,
    trail: ["forger"],
  }

  @recordings.push(Recording {
    to: sender.other(),
    bytes: signed(forged),
    written_at: @now,
    is_forged: true,
  })
}

// Every delivery in every test is held to rule 7 of NOTES.md.
fn World.deliver(edit self, at: Int) {
  recording = copy @recordings[at]
  edit run = @runs[recording.to]
  receipt = run.relay.receive(recording.bytes, @now) catch _ { return }
  if receipt == :accepted {
    expect at >= run.started and @now - recording.written_at <= 20s
    expect @acted_on.add(recording.bytes)
    if not recording.is_forged {
      expect at > run.newest_acted_on
      run.newest_acted_on = at
    }
  }

  @wake(recording.to)
}

test "no message is acted on twice, after a newer one, or from before the start" (steps: Steps) {
  var world = World.after(steps)
  count = world.recordings.size
  for at in reverse 0..count { world.deliver(at) }
  for at in 0..count { world.deliver(at) }
}

test "no message is acted on over 20 seconds after it was written" (
  steps: Steps,
  delay: Seconds,
  is_asleep: Bool,
) {
  var world = World.after(steps)
  world.take_step(:withhold)
  if is_asleep { world.now += 1s * delay } else { world.take_step(:outage(delay)) }
  for at in 0..world.recordings.size { world.deliver(at) }
}

// Passes on what's in flight, with any datagrams from the past before, between and after.
fn World.pass_on_among_recordings(edit self, edit luck: random.Rng) {
  for _ in 0..luck.below(6) {
    // At least half of them are from before the last restart.
    newest_start = max(@runs[:gps].started, @runs[:hub].started)
    count = if luck.chance(0.5) { newest_start } else { @recordings.size }
    @in_flight.insert(luck.below(@in_flight.size + 1), luck.below(count))
  }

  @pass_on()
}

fn World.expect_link_to_work(edit self, since: Int, edit luck: random.Rng) {
  for _ in 0..3000 / latency.ms() { @pass_on_among_recordings(edit luck) }
  for _, run in @runs { expect run.newest_acted_on >= since }

  // From then on, each end acts on the other's latest message as soon as it arrives.
  for _ in 0..2000 / latency.ms() {
    due = End.all.map(end => (end, @last_sent_to(end)))
    @pass_on_among_recordings(edit luck)
    for (end, at) in due { expect @runs[end].newest_acted_on >= at }
  }
}

test "whatever came before, a restart has the link working in three seconds, and it stays so" (
  steps: Steps,
  restarted: End,
  seed: Int,
) {
  var world = World.after(steps), luck = random.new(seed)
  world.start(restarted)
  world.expect_link_to_work(world.runs[restarted].started, edit luck)
}

test "so does the end of an outage, however long it was" (seconds: Seconds, seed: Int) {
  var world = World.after([:talk, :restart(:gps), :talk, :talk, :outage(seconds)])
  var luck = random.new(seed)
  world.expect_link_to_work(world.recordings.size, edit luck)
}
