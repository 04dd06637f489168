// Networks of relays, on simulated cables that lose, repeat and reorder datagrams.
import fake_net { Faults }
import net
import random
import sim
import tasks
import ./message { ClockQuality, Name, Quality }
import ./pace { heartbeat }
import ./relay { Config }
import ./testing/fixtures { new_config, opened }
import ./testing/loopback { Witness, port_of, run_relay }

// This is long enough for an input to fail or be restored, and for each relay to hold off the news.
// Each datagram that's lost meanwhile can delay that by a heartbeat.
const settling_time = 10s

// Relays that switch together can form a loop before any of them can know. It has to be gone by the
// time that a message has gone around it, which at worst is 7 cables of 20ms, and 20ms for each
// relay to wake. That's less than a hold-off, so a loop that's waited out is noticed. A relay may
// also tell a change late, but these networks are too small to need more time for that.
const max_loop_time = 280ms

// A relay can go from one loop straight into another, by a trail that's stale too. Nothing in the
// protocol limits how often, so this figure is measured. The longest stay that any search has found
// is 304ms, and this allows about one more cable and one more waking. It's less than a hold-off
// too.
const max_time_in_loops = 340ms

table Node | clock: ClockQuality {
  gps      | :prc
  cesium   | :prc
  rubidium | :ssu_a
  a        | :sec
  b        | :sec
  c        | :sec
  d        | :sec
  e        | :sec
  f        | :sec
  g        | :sec
}

type Cable = (Node, Node)

// Each dash is a cable. The first two lead to the references.
table Layout | paths: Str {
  triangle   | "gps-a cesium-b a-b-c-a"
  ring       | "gps-a cesium-d a-b-c-d-e-f-g-a"
  mesh       | "gps-a cesium-d rubidium-e a-b-c-d-e-a b-e-c"
}

fn Layout.cables(self) -> List<Cable> {
  @paths.words().list().flat_map(path => {
    nodes = path.split('-').map(node_named)
    List.filled_by(nodes.size - 1, i => (nodes[i], nodes[i + 1]))
  })
}

fn Layout.nodes(self) -> List<Node> {
  Node.all.filter(node => not node.neighbors(@cables()).is_empty())
}

fn node_named(name: Str) -> Node { Node.from_name(name) else panic("an unknown node") }

fn Node.neighbors(self, cables: [Cable]) -> List<Node> {
  cables.filter_map(((one, other)) => {
    if one == self { other } else if other == self { one } else { none }
  })
}

// What an observer can tell from the logs and the wire.
type Observations {
  luck: random.Rng,
  losses: Int = 0,
  cables: List<Cable> = [],  // those that are plugged in
  sources: Map<Node, Node> = Map(),
  sent_to_source: Map<Node, Quality> = Map(),  // the latest, since that source was selected
  missed: Set<(Node, Node)> = Set(),  // the last datagram from the one to the other was lost
  looping_since: Map<List<Node>, MonotonicTime> = Map(),  // by the relays in the loop
  longest_loop: Duration = 0s,
  in_loops_since: Map<Node, MonotonicTime> = Map(),  // in one loop or another, without a break
  longest_time_in_loops: Duration = 0s,
}

shared port Observer = Observations { reseed, select, send, toggle, snapshot }

fn Observations.reseed(edit self, seed: Int) { @luck = random.new(seed) }

fn Observations.select(edit self, node: Node, source: Node?, now: MonotonicTime) {
  if @sources.get(node) != source { _ = @sent_to_source.swap_remove(node) }
  if source is some(chosen) { @sources[node] = chosen } else { _ = @sources.swap_remove(node) }
  @time_loops(now)
}

// Returns whether the datagram gets through.
fn Observations.send(
  edit self,
  from: Node,
  to: Node,
  quality: Quality,
  now: MonotonicTime,
) -> Bool {
  if @sources.get(from) == to { @sent_to_source[from] = quality }
  is_plugged_in = from.neighbors(@cables).has(to)
  arrives = is_plugged_in and @luck.below(1000) >= losses_per_1000
  if is_plugged_in and not arrives { @losses += 1 }
  if arrives { _ = @missed.swap_remove((from, to)) } else { _ = @missed.add((from, to)) }
  @time_loops(now)
  arrives
}

fn Observations.time_loops(edit self, now: MonotonicTime) {
  for _, since in @looping_since { @longest_loop = max(@longest_loop, now - since) }
  for _, since in @in_loops_since {
    @longest_time_in_loops = max(@longest_time_in_loops, now - since)
  }

  loops = Node.all.filter_map(node => @loop_from(node))
  @looping_since = Map.of(loops, nodes => (nodes, @looping_since.get(nodes) else now))
  looping = loops.map(nodes => nodes[0])
  @in_loops_since = Map.of(looping, node => (node, @in_loops_since.get(node) else now))
}

// A loop doesn't count while a relay in it has missed its source's last message, which may be the
// one that reveals it. The next heartbeat that gets through starts the time again.
fn Observations.loop_from(self, start: Node) -> List<Node>? {
  var node = start, nodes = List<Node>()
  for _ in Node.all {
    nodes.push(node)
    source = try @sources.get(node)
    if @missed.has((source, node)) { return none }
    if source == start { return nodes }
    node = source
  }

  none
}

fn Observations.toggle(edit self, cable: Cable) {
  if @cables.find(cable) is some(at) { _ = @cables.remove(at) } else { @cables.push(cable) }
}

fn Observations.snapshot(self) -> Observations { self }

// Follows the sources to the relay that runs on its own clock. Returns none if they form a loop.
fn Observations.origin(self, start: Node) -> Node? {
  var node = start
  for _ in Node.all { node = @sources.get(node) else return node }
  none
}

fn Observations.best_reachable(self, start: Node) -> Quality? {
  var reached = Set.of([start])
  for _ in Node.all {
    for node in reached.keys() { reached.extend(node.neighbors(@cables)) }
  }

  reached.keys().min_by(node => node.clock.rank)?.clock
}

// Passes on to the observer what the relays log and send.
data Lookout {}

Lookout is Witness {
  fn note_line(self, relay: Name, text: Str, now: MonotonicTime) {
    if not text.starts_with("info: selected") { return }
    source = Node.all.first_where(each => text.contains("source={each.name} "))
    Observer.select(node_named(relay), source, now)
  }

  fn note_datagram(self, relay: Name, to: net.Port, bytes: [u8], now: MonotonicTime) -> Bool {
    recipient = Node.all.first_where(each => port_of(each.name) == to) else panic("an unknown port")
    Observer.send(node_named(relay), recipient, opened(bytes).quality, now)
  }
}

// The observer loses datagrams itself, since it has to know which ones were lost.
const losses_per_1000 = 10

const faults = Faults {
  duplicates_per_1000: 50,
  min_datagram_delay_ms: 1,
  max_datagram_delay_ms: 20,
}

with loopback, Observer = Observations { luck: random.new(0) }

fn Layout.config(self, node: Node) -> Config {
  neighbors = node.neighbors(@cables()).map(neighbor => Name(neighbor.name))
  new_config(node.name, neighbors, node.clock, wait_to_restore: 2s)
}

fn sources_only_get_do_not_use() -> Bool {
  Observer.snapshot().sent_to_source.all((_, quality) => quality == :do_not_use)
}

fn loops_are_brief() -> Bool {
  seen = Observer.snapshot()
  seen.longest_loop <= max_loop_time and seen.longest_time_in_loops <= max_time_in_loops
}

fn with_network(layout: Layout, seed: Int, script: fn()) {
  fake_net.Network.set_faults(faults)
  Observer.reseed(seed)
  for cable in layout.cables() { Observer.toggle(cable) }
  always(sources_only_get_do_not_use, () => always(loops_are_brief, () => {
    tasks.cancel_when(
      () => {
        sim.sleep(3s)
        script()
      },
      () => {
        with Witness = Lookout {} {
          _ = tasks.map(layout.nodes(), node => run_relay(layout.config(node)))
        }
      },
    )
  }))
}

// No relay is in a loop, each has the best clock that it can reach, and each source knows.
fn expect_to_settle() {
  losses_before = Observer.snapshot().losses
  sim.sleep(settling_time)
  sim.sleep(heartbeat * (Observer.snapshot().losses - losses_before))
  seen = Observer.snapshot()
  for node in Node.all {
    expect seen.origin(node) is some(origin) and origin.clock == seen.best_reachable(node)
    expect seen.sent_to_source.has(node) == seen.sources.has(node)
  }
}

test "the observer times a loop that has cleared, from the last message that was missed" {
  var seen = Observations { luck: random.new(0), cables: Layout.triangle.cables() }
  start = Clock.monotonic()
  for (node, source) in [(Node.a, Node.b), (:b, :c), (:c, :a)] { seen.select(node, source, start) }
  seen.toggle((:a, :b))
  expect not seen.send(:b, :a, :prc, start + 1s)
  seen.toggle((:a, :b))
  expect seen.send(:b, :a, :prc, start + 5s)
  seen.select(:c, none, start + 7s)
  seen.select(:c, :a, start + 20s)
  expect seen.longest_loop == 2s and seen.longest_time_in_loops == 2s
}

test "a loop that gives way to another is timed apart from it, and a relay's stay in both as one" {
  var seen = Observations { luck: random.new(0), cables: Layout.triangle.cables() }
  start = Clock.monotonic()
  for (node, source) in [(Node.a, Node.b), (:b, :a), (:c, :a)] { seen.select(node, source, start) }
  seen.select(:b, :c, start + 2s)
  seen.select(:b, none, start + 5s)
  expect seen.longest_loop == 3s and seen.longest_time_in_loops == 5s
}

test "losing both references at once leaves no loop, and the network recovers" (seed: Int) {
  layout = each(Layout.all)
  (to_gps, to_cesium) = (layout.cables()[0], layout.cables()[1])
  sim.set_max_delay(20ms)
  simulate(only: [], () => with_network(layout, seed, () => {
    expect_to_settle()
    if layout == :triangle {
      expect Observer.snapshot().sources
        == Map.of_pairs([(Node.a, Node.gps), (:b, :cesium), (:c, :b)])
    }

    Observer.toggle(to_gps)
    Observer.toggle(to_cesium)
    expect_to_settle()

    Observer.toggle(to_gps)
    expect_to_settle()
  }))
}

type Pause = Int where 0 <= it <= 7000

// The number picks a cable to cut or mend.
type Changes = List<(u8, Pause)> where it.size <= 6

test "whichever cables are cut, sources get do-not-use and loops are brief" (
  changes: Changes,
  seed: Int,
) {
  layout = each(Layout.all)
  cables = layout.cables()
  with_network(layout, seed, () => {
    for (number, pause) in changes {
      Observer.toggle(cables[Int(number) % cables.size])
      sim.sleep(1ms * pause)
    }

    expect_to_settle()
  })
}
