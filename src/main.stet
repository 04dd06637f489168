// Reads the options and the keys, and either serves until SIGTERM or SIGINT, or sends one command.
import addr
import cli
import io
import json
import logging
import net
import serving
import settings
import tasks
import ./command { Command }
import ./control
import ./input { Delay, Timers }
import ./keys
import ./message { ClockQuality, Name }
import ./relay { Config }
import ./server

// The choices for --clock, so that the help doesn't offer do-not-use or failed.
table OwnClock | quality: ClockQuality {
  prc          | :prc
  ssu_a        | :ssu_a
  ssu_b        | :ssu_b
  sec          | :sec
}

// Relays the quality of a network clock. RELAY_KEY holds the shared key, as 32 hex digits, and
// RELAY_PREVIOUS_KEYS may list others that are still accepted, with commas between them. To see
// or steer a relay that's running, use `relay control`.
data Options {
  name: Name,                             // what the neighbors call this relay
  listen: net.Address,                    // where the neighbors send their messages
  neighbor: List<(Name, settings.Peer)>,  // a neighbor, and the address that it listens on
  clock: OwnClock = :sec,                 // the quality of this relay's own clock
  hold_off: Delay = 500ms,                // how long a worse quality or a fault has to last
  wait_to_restore: Delay = 5m,            // how long a failed input has to work before it's used
}

Options is cli.Cli { neighbor as "--neighbor NAME=IP:PORT", clock as "--clock" }

fn Options.problem(self) -> LogLine? {
  if @neighbor.is_empty() { return "give at least one --neighbor" }
  var names = Set.of([@name])
  for (name, address) in @neighbor {
    if not names.add(name) { return "the name {name} is used twice" }
    if not has_ip_address(address) { return "{name} needs an IP address" }
  }

  none
}

// Looking up a host's name could hold up every timer.
fn has_ip_address(peer: settings.Peer) -> Bool { addr.parse_with_zone(peer.host) is not none }

// Sees or steers a running relay. RELAY_KEY holds any key that it accepts.
data Control {
  relay: cli.AnyText,  // the relay's --name and --listen
  command: Command,
}

Control is cli.Cli { relay as "NAME=IP:PORT", command as "COMMAND" }

// std/cli can't read a pair from an operand, so this takes apart the argument itself.
fn Control.target(self) -> (Name, settings.Peer)? {
  arguments = Env.args()
  argument = try arguments.first_where(each => each == @relay.text())
  [name, address] = argument.split_settings("=") else return none
  peer = try settings.parse_peer(address)
  if has_ip_address(peer) { (try Name.of("{name}"), peer) } else { none }
}

// Nothing is sent but what `serve` sends, or an operator's command.
claim never uses Udp except [net.listen_udp, server.serve, control.send]

// The exit code is 2 for a bad option or key, 3 for a refusal, and 1 for any other failure.
fn main() -> u8 {
  if Env.args().first() is some(word) and word == "control" { return run_control() }
  run_relay()
  0
}

fn run_control() -> u8 {
  // A relay's required options don't apply, so this can't be a subcommand in `Options`.
  arguments = Env.args()
  options = cli.parse<Control>("relay control", arguments[1..].map(each => each[..])) catch e {
    return cli.report(e)
  }

  (name, address) =
    options.target() else fail cli.invalid("relay control", "give the relay as NAME=IP:PORT")
  keyring = keys.from_env()
  report = control.send(name, address, keyring, options.command) catch control.Failure(failure) {
    return match failure {
      :refused(refusal) => {
        io.print_error(refusal.reason)
        3
      }
      :no_answer => io.report(1, "no answer, so the command may or may not have been carried out")
      :too_many_neighbors => io.report(1, "the relay has too many neighbors to take a command")
    }
  }

  Console.print(json.encode(report))
  0
}

fn run_relay() {
  options = cli.read<Options>("relay")
  if options.problem() is some(problem) { fail cli.invalid("relay", problem) }
  config = Config {
    name: options.name,
    own_quality: options.clock.quality,
    neighbors: options.neighbor.map(((name, _)) => name),
    keys: keys.from_env(),
    timers: Timers { hold_off: options.hold_off, wait_to_restore: options.wait_to_restore },
  }

  with Log = logging.JsonLogger.new() {
    _serving = serving.begin()
    socket = net.listen_udp(options.listen.host, options.listen.port)
    Console.line("listening on {options.listen}")
    tasks.cancel_when(
      () => server.serve(socket, config, options.neighbor),
      () => { _ = Signal.wait_for_term() },
    )
  }
}
