# Signed quality level relay

Equipment in a network often has to run at one frequency. So a very good clock is passed from device
to device, and each tells its neighbors how good the clock that it passes on is. This program is that
conversation, in an invented version of SyncE's quality-level protocol, over UDP. You run one *relay*
for each device. It picks the best clock that its neighbors offer, tells the others what it has, and
logs what it chose. Every message has a tag that's made with a shared key, so a stranger can't pull
the network onto a bad clock.

## The terms
- A **quality** says how good a clock is. From best to worst, the qualities are `prc` (a primary
  reference, such as GPS), `ssu-a`, `ssu-b` and `sec` (a device's ordinary clock).
- An **input** is the clock that one neighbor offers. The input that a relay selects is its *source*.
  If no input is better than its own clock, it runs on that.
- **Do-not-use** is what a relay tells its source, in place of a quality. It keeps the source from
  taking its own clock back, which would make a loop with no real clock in it.
- A **fault** is five seconds of silence from a neighbor, or a message that says `failed`.
- The **hold-off** is how long a worse quality or a fault has to last before the relay acts on it. A
  fault that lasts that long *fails* the input, and a shorter one is only a *glitch*.
- The **wait-to-restore** is how long a failed input has to work without a fault before the relay
  uses it again.

## Try it
Paste this into one shell, in the project's folder. It starts a reference called `gps`, a backup
called `bits`, and a relay called `hub` that has both as its neighbors.

```sh
stet build
export RELAY_KEY=$(od -An -N16 -tx1 /dev/urandom | tr -d ' \n')

tmp/main --name gps --clock prc --listen 127.0.0.1:7001 \
  --neighbor hub=127.0.0.1:7000 2>tmp/gps.log &
gps=$!
tmp/main --name bits --clock ssu-a --listen 127.0.0.1:7002 \
  --neighbor hub=127.0.0.1:7000 2>tmp/bits.log &
bits=$!
tmp/main --name hub --listen 127.0.0.1:7000 \
  --neighbor gps=127.0.0.1:7001 --neighbor bits=127.0.0.1:7002 2>tmp/hub.log &
hub=$!
sleep 3

tmp/main control --relay hub=127.0.0.1:7000 status
tmp/main control --relay hub=127.0.0.1:7000 lockout gps
sleep 2
tmp/main control --relay hub=127.0.0.1:7000 status

kill $gps $bits $hub
cat tmp/hub.log
```

Each `control` prints the hub's status on one line. The three lines begin like this:

    {"name":"hub","source":"gps","quality":"prc","hops":1,…
    {"name":"hub","source":null,"quality":"sec","hops":0,…
    {"name":"hub","source":"bits","quality":"ssu-a","hops":1,…

At first the hub is on `gps`. The backup takes that better clock from the hub, and so tells it
do-not-use. The lockout forbids `gps`, which leaves the hub on its own clock for a moment. After one
hold-off the backup goes back to its own clock and offers that, and the hub switches to it.

## Running a relay
| Setting | Meaning |
|-|-|
| `--name` | What the neighbors call this relay. Each relay in a network needs a different one |
| `--listen` | Where the neighbors send their messages |
| `--neighbor NAME=IP:PORT` | A neighbor. Give it once for each, and list this relay at the neighbor too |
| `--clock` | The quality of its own clock, which is `sec` by default |
| `--hold-off` | The hold-off, which is 500ms by default |
| `--wait-to-restore` | The wait-to-restore, which is 5m by default |
| `RELAY_KEY` | The key that it signs with, as 32 hex digits |
| `RELAY_PREVIOUS_KEYS` | Other keys that it accepts, with commas between them |

SIGTERM or Ctrl-C stops a relay. It exits with 2 for a bad setting, and with 1 if its socket fails or
its address is in use. To change the key, first restart each relay with the new one in
`RELAY_PREVIOUS_KEYS`, then again with the two swapped, and at last without the old one.

The log is JSON lines on standard error, and each line's `msg` says what happened.

    {"time":"…","level":"info","msg":"selected","source":"gps","quality":"prc","hops":1}
    {"time":"…","level":"warn","msg":"rejected","reason":"bad-tag","from":"127.0.0.1:40122"}
    {"time":"…","level":"info","msg":"command","command":"hold-off","from":"127.0.0.1:40124","ms":2000}
    {"time":"…","level":"warn","msg":"input glitched more","neighbor":"gps","count":90}

| `msg` | Meaning |
|-|-|
| `selected`, `selected own clock` | The relay's clock has changed |
| `input failed`, `input waiting to restore`, `input restored` | An input has failed, begun its wait or finished it |
| `input glitched` | A fault ended within the hold-off, and changed nothing |
| `input unheard`, `input heard` | A neighbor wasn't heard in the first five seconds, and then was. That isn't a fault |
| `greeted` | A neighbor's message couldn't be shown to be new, as after a restart, so it was only answered |
| `rejected` | A datagram was ignored as `bad-tag`, `malformed`, `misaddressed`, `unknown-sender` or `replayed` |
| `can't send` | The system has begun to refuse datagrams for a neighbor |
| `command`, `command refused` | An operator gave a command other than `status` |
| `force ended` | A force ended without a `release` or another force |
| `rejected more`, `greeted more`, `input glitched more` | Past ten lines a second for one reason or one neighbor, this counts the rest |

## Seeing and steering a relay
`control` sends one command to the relay that `--relay` names by its `--name` and `--listen`. It reads
the keys as a relay does, and signs with `RELAY_KEY`, which may be any key that the relay accepts.
Several operators may work at once.

| Command | What it does |
|-|-|
| `status` | It changes nothing |
| `lockout NEIGHBOR` | It keeps that input from being selected. The input is still heard and sent to, and its timers run as usual |
| `unlock NEIGHBOR` | It ends the lockout |
| `force NEIGHBOR` | It selects that input, whatever better clock there is, in place of any earlier force. The force ends for good once the input is locked out, fails or counts as do-not-use |
| `release` | It ends the force |
| `hold-off TIME` | It sets the hold-off. One that's running goes by the new time too, counted from when it began, so a shorter one can fail an input or end its force at once |
| `wait-to-restore TIME` | It sets the wait-to-restore. A wait that's running lasts the longer of this and the time that it began with, counted from when it began. If that's already past, the input is restored at once |

A command takes effect at once, and one that asks for what's already so succeeds. TIME is written as
`1.5s` or `2m` is, and has to be a whole number of milliseconds from 0 to 24 hours. Setting a timer is
never refused, and changes no other setting and no lockout. Put `--` before a neighbor's name that
begins with a dash, and join such a relay's name on, as in `--relay=-hub=…`. If `--relay` is given
twice, the last one wins. `control --help` lists the six options that start a relay, but `control`
refuses them.

In the status, `source` is null on the relay's own clock, and `hops` is how many links the clock came
over. `forced` names the forced input, and `hold_off_ms` and `wait_to_restore_ms` are the present
settings, rounded up. Each input's `state` is `unheard`, `working`, `failed` or `restoring`. Its
`quality` is what it last said, even if that's still held off, and its `key` is `current` or
`previous`, by that message's tag. Both are null while it's unheard. Its `wait_left` is the seconds
until it's restored, rounded up, and is 0 unless it's restoring.

| Exit code | Meaning |
|-|-|
| 0 | The command was carried out |
| 1 | No genuine answer came in three seconds, so it may or may not have been. A wrong name or key ends this way too |
| 2 | An argument or a key was badly written |
| 3 | It was refused, and nothing changed. Standard error has the first reason that fits: `unknown-neighbor`, and for `force` also `locked-out`, `unheard`, `failed`, `restoring` or `do-not-use` |
| 101 | See "Commands" under the limits |

## What's proved, and what's only tested
These rules are proved for one run of one relay, whatever messages come and whenever they do.
- A message with a bad tag changes nothing.
- A working input's worse quality isn't acted on until the hold-off has passed, unless the clock turns
  out to have come through this relay, or over too many hops to tell.
- A failed input isn't selected until a whole wait-to-restore has passed without a fault, and no
  command makes that wait shorter than the time that it began with.
- Every message to the source says do-not-use, and a new source is sent one at once.
- The relay selects the forced input, or else the best clock that's working and isn't locked out. It
  never selects one that it has been told came through itself.
- No message counts twice, and no command is carried out twice. This assumes that the relay's random
  numbers don't repeat.

The rest is only tested. That includes everything across a restart, and how a whole network settles
and clears its loops. It also includes the options, the log, `control`, and the server's waking on
time. Nothing here shows that a tag is hard to forge, or that a neighbor tells the truth. As the
program runs, it's stopped from sending anywhere but to a neighbor, to `control`'s relay, or back to
whoever asked. [docs/PROOFS.md](docs/PROOFS.md) has the exact account.

## Limits
- **The hold-off hides bad news.** A relay can switch to an input whose worse quality, or do-not-use, is
  being held off, and it leaves again when the hold-off ends. An input that keeps glitching stays
  selected, so lock it out.
- **Withdrawn clocks.** Only a fault starts a wait, so nothing damps a neighbor that keeps withdrawing
  its clock with do-not-use. The relay switches away and back each time.
- **Pauses and floods.** A relay that's paused or flooded may hear only silence, which can cost every
  input a whole wait-to-restore. A pause can also make a long fault look like a glitch, since the
  messages that queued up are read together. A flood needs no key, so keep it out with a firewall.
- **Restarts.** Nothing is saved, so a restart forgets every wait, every lockout and the force, and
  goes back to the timers that the options give. A change of keys takes three restarts.
- **Long waits.** No command makes a wait shorter than the time that it began with, even if that was
  a mistake. Another fault on that input begins a new wait, by the present setting.
- **Loops.** Do-not-use can't stop a loop of three or more, so each message also lists the relays that
  its clock came through. Relays that switch together can still form a loop until a message has gone
  around it. That takes a second longer each time the message is lost, and each relay whose selection
  keeps changing may add a quarter of a second. A relay can go from one loop straight into another.
- **Large meshes.** A mesh that loses its reference may take about one hold-off and 100ms for each
  relay to settle, so give a large one a short hold-off. On four shared cores, a full mesh of 100 took
  about 25 seconds with the default, and sparser meshes of 196 took 8 to 15 with 100ms or less.
- **Slow and one-way links.** A message can be held up for as long as 20 seconds and still count. A
  neighbor that can't hear the relay for ten seconds goes on as usual, but after about 13 its input can
  fail. So can one whose round trip takes that long, and that link's traffic then slowly grows.
- **Key holders.** Whoever has a listed key, even a previous one, can give commands, and that includes
  every neighbor. A key holder can also fail a link both ways, by signing a huge sequence number in a
  neighbor's name. Restart either end, and the link works within three seconds, though a failed input
  at the other end still serves its wait. Nothing is encrypted, and `from` in the log can be forged.
- **Commands.** `control` exits with 101 if it can't write its output, though the command was carried
  out. It does so too if a key holder keeps answering with a challenge of zeros, which a real relay
  wouldn't. Past 1,452 neighbors it exits with 1 and says why, and the command isn't carried out.
  Past about 30, the path to the relay has to carry IP fragments.
- **Addresses.** An IPv6 address with a zone, such as `[fe80::1%eth0]:7001`, is refused.

## Further reading
[docs/PROTOCOL.md](docs/PROTOCOL.md) lays out the datagrams. [NOTES.md](NOTES.md) has the rules that
the program must keep, and [AGENTS.md](AGENTS.md) says where things are in the code.
