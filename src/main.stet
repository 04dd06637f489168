// Reads the options and the keys, and either serves until SIGTERM or SIGINT, or sends one command.
import addr
import cli
import io
import json
import logging
import net
import serving
import settings
import tasks
import ./command { Command }
import ./control
import ./input { Delay, Timers }
import ./keys
import ./message { ClockQuality, Name }
import ./relay { Config }
import ./server

// The choices for --clock, so that the help doesn't offer do-not-use or failed.
table OwnClock | quality: ClockQuality {
  prc          | :prc
  ssu_a        | :ssu_a
  ssu_b        | :ssu_b
  sec          | :sec
}

// Relays the quality of a network clock. RELAY_KEY holds the shared key, as 32 hex digits, and
// RELAY_PREVIOUS_KEYS may list others that are still accepted, with commas between them. The
// options are for starting a relay, and `control` takes none of them.
data Options {
  name: Name? = none,  // what the neighbors call this relay (needed to start it)
  listen: net.Address? = none,  // where the neighbors send their messages (needed to start it)
  neighbor: List<(Name, settings.Peer)> = [],  // a neighbor, and the address that it listens on
  clock: OwnClock? = none,  // the quality of this relay's own clock (sec by default)
  hold_off: Delay? = none,  // how long a worse quality or a fault has to last (500ms by default)
  // how long a failed input has to work before it's used (5m by default)
  wait_to_restore: Delay? = none,
  action: Action?,
}

// The limits in package.stet can only name options if one type has the whole command line.
type Action =
  | control(Control)  // see or steer a running relay, with any key that it accepts in RELAY_KEY

data Control {
  relay: (Name, settings.Peer),  // the relay's --name and --listen
  command: Command,
}

Options is cli.Cli {
  neighbor as "--neighbor NAME=IP:PORT", clock as "--clock", action as "COMMAND"
}

Control is cli.Cli { relay as "--relay NAME=IP:PORT", command as "COMMAND" }

fn Options.has_any_for_starting(self) -> Bool { self != Options { action: @action } }

fn Options.problem(self, own_name: Name) -> LogLine? {
  if @neighbor.is_empty() { return "give at least one --neighbor" }
  var names = Set.of([own_name])
  for (name, address) in @neighbor {
    if not names.add(name) { return "the name {name} is used twice" }
    if not has_ip_address(address) { return "{name} needs an IP address" }
  }

  none
}

// Looking up a host's name could hold up every timer.
fn has_ip_address(peer: settings.Peer) -> Bool { addr.parse(peer.host) is not none }

// Nothing is sent but what `serve` sends, or an operator's command.
claim never uses Udp except [net.listen_udp, server.serve, control.send]

// The exit code is 2 for a bad option or key, 3 for a refusal, and 1 for any other failure.
fn main() -> u8 {
  options = cli.read<Options>("relay")
  if options.action is some(:control(given)) {
    if options.has_any_for_starting() {
      fail cli.invalid("relay", "control takes none of the options that start a relay")
    }

    return run_control(given)
  }

  run_relay(options)
  0
}

fn run_control(options: Control) -> u8 {
  (name, address) = options.relay
  if not has_ip_address(address) { fail cli.invalid("relay", "--relay needs an IP address") }
  keyring = keys.from_env()
  report = control.send(name, address, keyring, options.command) catch control.Failure(failure) {
    return match failure {
      :refused(refusal) => {
        io.print_error(refusal.reason)
        3
      }
      :no_answer => io.report(1, "no answer, so the command may or may not have been carried out")
      :too_many_neighbors => io.report(1, "the relay has too many neighbors to take a command")
    }
  }

  Console.print(json.encode(report))
  0
}

fn run_relay(options: Options) {
  name = options.name else fail cli.invalid("relay", "--name is needed")
  listen = options.listen else fail cli.invalid("relay", "--listen is needed")
  if options.problem(name) is some(problem) { fail cli.invalid("relay", problem) }
  config = Config {
    name,
    own_quality: (options.clock else :sec).quality,
    neighbors: options.neighbor.map(((neighbor, _)) => neighbor),
    keys: keys.from_env(),
    timers: Timers {
      hold_off: options.hold_off else 500ms,
      wait_to_restore: options.wait_to_restore else 5m,
    },
  }

  with Log = logging.JsonLogger.new() {
    _serving = serving.begin()
    socket = net.listen_udp(listen.host, listen.port)
    Console.line("listening on {listen}")
    tasks.cancel_when(
      () => server.serve(socket, config, options.neighbor),
      () => { _ = Signal.wait_for_term() },
    )
  }
}
