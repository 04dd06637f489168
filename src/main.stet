// Reads the options and the keys, and serves until SIGTERM or SIGINT.
import addr
import cli
import logging
import net
import serving
import settings
import tasks
import ./input { Delay, Timers }
import ./keys
import ./message { ClockQuality, Name }
import ./relay { Config }
import ./server

// The choices for --clock, so that the help doesn't offer do-not-use or failed.
table OwnClock | quality: ClockQuality {
  prc          | :prc
  ssu_a        | :ssu_a
  ssu_b        | :ssu_b
  sec          | :sec
}

// Relays the quality of a network clock. RELAY_KEY holds the shared key, as 32 hex digits, and
// RELAY_PREVIOUS_KEYS may list others that are still accepted, with commas between them.
data Options {
  name: Name,                             // what the neighbors call this relay
  listen: net.Address,                    // where the neighbors send their messages
  neighbor: List<(Name, settings.Peer)>,  // a neighbor, and the address that it listens on
  clock: OwnClock = :sec,                 // the quality of this relay's own clock
  hold_off: Delay = 500ms,                // how long a worse quality or a fault has to last
  wait_to_restore: Delay = 5m,            // how long a failed input has to work before it's used
}

Options is cli.Cli { neighbor as "--neighbor NAME=IP:PORT", clock as "--clock" }

fn Options.problem(self) -> LogLine? {
  if @neighbor.is_empty() { return "give at least one --neighbor" }
  var names = Set.of([@name])
  for (name, address) in @neighbor {
    if not names.add(name) { return "the name {name} is used twice" }

    // Looking up a host's name at each send could hold up every timer.
    if addr.parse_with_zone(address.host) is none { return "{name} needs an IP address" }
  }

  none
}

// Nothing is sent but what `serve` sends.
claim never uses Udp except [net.listen_udp, server.serve]

// The exit code is 2 for a bad option or key, and 1 for any other failure.
fn main() {
  options = cli.read<Options>("relay")
  if options.problem() is some(problem) { fail cli.invalid("relay", problem) }
  config = Config {
    name: options.name,
    own_quality: options.clock.quality,
    neighbors: options.neighbor.map(((name, _)) => name),
    keys: keys.from_env(),
    timers: Timers { hold_off: options.hold_off, wait_to_restore: options.wait_to_restore },
  }

  with Log = logging.JsonLogger.new() {
    _serving = serving.begin()
    socket = net.listen_udp(options.listen.host, options.listen.port)
    Console.line("listening on {options.listen}")
    tasks.cancel_when(
      () => server.serve(socket, config, options.neighbor),
      () => { _ = Signal.wait_for_term() },
    )
  }
}
