# Signed quality level relay

A UDP server for an invented version of SyncE's quality-level protocol. It picks the best clock that
its neighbors offer, tells the others what it has, and sends do-not-use back to its source. It waits
out glitches, and rejects any message whose keyed tag is wrong.

## Running it
Build it with `stet build`. This starts a reference clock, and a relay that takes its clock from it:

    export RELAY_KEY=$(od -An -N16 -tx1 /dev/urandom | tr -d ' \n')
    tmp/main --name gps --clock prc --listen 127.0.0.1:7001 --neighbor hub=127.0.0.1:7002 &
    tmp/main --name hub --listen 127.0.0.1:7002 --neighbor gps=127.0.0.1:7001

| Setting | Meaning |
|-|-|
| `--name` | What the neighbors call this relay. Each relay in a network needs a different one |
| `--listen` | Where the neighbors send their messages |
| `--neighbor NAME=IP:PORT` | A neighbor. Give it once for each, and list this relay at the neighbor too |
| `--clock` | The quality of its own clock. From best to worst: `prc`, `ssu-a`, `ssu-b` or `sec`, the default |
| `--hold-off` | How long a worse quality or a fault has to last before it's acted on. 500ms by default |
| `--wait-to-restore` | How long a failed input has to go without a fault before it's used. 5m by default |
| `RELAY_KEY` | The key that it signs with, as 32 hex digits |
| `RELAY_PREVIOUS_KEYS` | Other keys that it accepts, with commas between them |

To change the key, first restart each relay with the new one in `RELAY_PREVIOUS_KEYS`, then again
with the two swapped, and at last without the old one. SIGTERM or Ctrl-C stops a relay. It exits with
2 for a bad setting, and 1 if its socket fails.

The log is JSON lines on standard error:

    {"time":"…","level":"info","msg":"selected","source":"gps","quality":"prc","hops":1}
    {"time":"…","level":"warn","msg":"rejected","reason":"bad-tag","from":"127.0.0.1:40122"}

The other reasons are `malformed`, `misaddressed`, `unknown-sender` and `replayed`. It also logs when
it goes onto its own clock, is greeted or can't send, and when an input fails, begins its wait or is
restored. `input glitched` warns of a working input's fault, reported or silence, that ended without
failing it. That changes no selection or timer, so lock out an input that keeps doing it.

Five seconds after it starts, it warns `input unheard` once for each neighbor that has had no message
accepted, and it logs `input heard` when that neighbor's first is. That isn't a fault, and starts no
wait.

Past 10 rejections a second for one reason, or 10 greetings or 10 glitches from one neighbor, it only
counts them:

    {"time":"…","level":"info","msg":"greeted more","neighbor":"gps","count":15}
    {"time":"…","level":"warn","msg":"input glitched more","neighbor":"gps","count":90}

## Seeing and steering a relay
`control` sends one command to a running relay, which `--relay` names by its `--name` and `--listen`.
It takes none of the options above. It reads the keys as a relay does, and `RELAY_KEY` may be any key
that the relay accepts. Several operators may work at once.

    tmp/main control --relay hub=127.0.0.1:7002 lockout gps

| Command | What it does |
|-|-|
| `status` | Changes nothing |
| `lockout NEIGHBOR` | Keeps that input from being selected. It's still heard and sent to, and its timers run as usual |
| `unlock NEIGHBOR` | Ends that |
| `force NEIGHBOR` | Selects that input, whatever better clock there is, in place of any earlier force. Once it's locked out, fails or counts as do-not-use, the force ends for good |
| `release` | Ends the force |
| `hold-off TIME` | Sets the hold-off, for every input. One that's running goes by the new time too, so a shorter one can fail an input, or end its force, at once |
| `wait-to-restore TIME` | Sets the wait-to-restore, for every input. A wait that's running lasts the longer of this and the time that it began with, counted from when it began. If that's already past, the input is restored at once |

TIME is written as for the options, such as `1.5s` or `2m`, and has to come to a whole number of
milliseconds, from 0 to 24 hours. Neither command is ever refused, and the time holds until it's set
again or the relay restarts.

A command takes effect at once, and one that asks for what's already so succeeds. Put `--` before a
neighbor's name that begins with a dash, and join such a relay's name on, as in `--relay=-hub=…`.
`control` prints the status after the command, on one line:

    {"name":"hub","source":null,"quality":"sec","hops":0,"forced":null,"hold_off_ms":500,"wait_to_restore_ms":300000,"inputs":[{"neighbor":"gps","state":"working","quality":"prc","key":"current","locked_out":true,"wait_left":0}]}

`source` is null on the relay's own clock. `hold_off_ms` and `wait_to_restore_ms` are the present
settings, rounded up. An input's `state` is `unheard`, `working`, `failed` or `restoring`. Its
`quality` is what its last accepted message said, even if that's still held off, and `key` is
`current` or `previous`, by that message's tag. Both are null while it's unheard.
`wait_left` is the seconds until it's restored, rounded up, and 0 unless it's restoring.

| Exit code | Meaning |
|-|-|
| 0 | It was carried out |
| 1 | No genuine answer came in three seconds, so it may or may not have been. A wrong name, or a key that the relay doesn't list, ends this way too |
| 2 | A bad argument or key |
| 3 | It was refused, and nothing changed. Standard error has the first reason that fits: `unknown-neighbor`, and for `force` also `locked-out`, `unheard`, `failed`, `restoring` or `do-not-use` |

The relay logs each command but `status`, and a force that ends without a `release` or another force:

    {"time":"…","level":"info","msg":"command","command":"lockout","from":"127.0.0.1:40122","neighbor":"gps"}
    {"time":"…","level":"info","msg":"command","command":"hold-off","from":"127.0.0.1:40124","ms":2000}
    {"time":"…","level":"warn","msg":"force ended","neighbor":"gps"}
    {"time":"…","level":"warn","msg":"command refused","command":"force","from":"127.0.0.1:40123","neighbor":"gps","reason":"locked-out"}

## Limits
- **Loops.** Do-not-use alone can't stop a loop of three or more, so each message also has a trail.
  Relays that switch together, by themselves or on a command, can still form a loop. It gets no
  hold-off, but may last until a message has gone around it, and a second longer each time that
  message is lost. Each relay whose selection keeps changing may hold that message up for a quarter
  of a second. A new source is sent do-not-use at once, so a loop of two is never held up.
- **Faults.** A fault is five seconds of silence, or a message that says `failed`. That includes
  silence that comes from a flood, or from the relay being paused, and either can cost a whole
  wait-to-restore. A flood needs no key, so keep it out with a firewall. A relay answers every
  greeting, so a flood of recordings reaches the neighbor that they name too.
- **Held-up messages.** No message is accepted more than 20 seconds after it was sent. It has to echo
  a challenge that the relay drew in the last 16, by a clock that ignores the date but may stand still
  while the machine is suspended. So a neighbor that can't hear the relay for ten seconds goes on as
  usual, but after about 13 its messages may only be greetings. That's silence, and can fail its
  input. The same goes for a link whose round trip takes that long. Its two ends then go on answering
  each other's greetings, so its traffic slowly grows until the delay ends or datagrams are lost.
- **Restarts.** Nothing is saved, so a restart forgets every wait, every lockout and the force, and
  goes back to the timers that the options give.
- **Long waits.** No command makes a wait shorter than the time that it began with, even if that was
  a mistaken `wait-to-restore`. Another fault on that input begins a new one, by the present time.
- **Commands.** `control` works with a relay of up to 1,452 neighbors. Past that it exits with 1 and
  says why, and the command isn't carried out. A command's datagram has to hold the whole status,
  which at 200 neighbors is 9,146 bytes. So past about 30, the path has to carry IP fragments, and
  the system may have a lower limit of its own.
- **Operators.** Whoever has a key can give commands, and that includes every neighbor. `from` in the
  log is the datagram's source address, which can be forged. Nothing is encrypted.
- **Large meshes.** The hold-off protects every input, and not just the source. So a mesh that loses
  its reference may take about one hold-off and 100ms for each relay to settle. Give a large one a
  short hold-off. On four shared cores, a full mesh of 100 took about 25 seconds with the default,
  and sparser meshes of 196 took 8 to 15 with 100ms or less.
- **Wild numbers.** A key holder who signs a huge sequence in a neighbor's name makes that neighbor's
  messages `replayed`, and in time the link fails both ways. Restart either end, and the link works
  within three seconds if nothing is lost. An input that has failed still serves its wait-to-restore.
- **Addresses.** An IPv6 address with a zone, such as `[fe80::1%eth0]:7001`, is refused.

## The protocol
A relay sends each neighbor one message a second, and one when its selection changes. Once the
selection has been steady for a second, its next three changes are told at once. Later ones are told
when 100ms have passed since every neighbor was last told, and then only the latest is. That leaves
a busy relay room to keep the limit, which is a quarter of a second. A new source is always sent
do-not-use at once, and the selection itself never waits for any of this.

A name is a length byte, and then 1 to 32 ASCII letters, digits, dashes, underscores or dots. A
*nonce* is 16 bytes that nobody can predict. The date plays no part.

| Field | Bytes | Value |
|-|-|-|
| version | 4 | `QLR2`. Any other, such as the old `QLR1`, is `malformed` |
| sender, recipient | 2 names | |
| run | 16 | A nonce that the sender drew when it started |
| sequence | 8, big-endian | More than in this run's last message to the recipient. It may begin anywhere |
| challenge | 16 | The sender's present challenge to the recipient, which is a nonce. The first may be its run |
| acknowledged | 16 | The challenge in the last message that the sender accepted from the recipient, or zeros |
| answered | 16 | The challenge in the last greeting that the sender had from the recipient, or zeros |
| quality | 1 | 2 prc, 4 ssu-a, 8 ssu-b, 11 sec, 15 do-not-use, or 255 if the sender's signal has failed |
| trail | a count byte, and that many names | The other relays that the sender's clock came through, nearest first |
| tag | 8, little-endian | SipHash-2-4 of all that comes before it |

A message *echoes* a challenge if that's in `acknowledged` or in `answered`. A relay draws a new
challenge for its neighbors every two seconds, so they have to go on reading it. Each is *recent* for
16 seconds. For each neighbor, a relay keeps its recent challenges, and the run and the sequence of
the last message that it accepted.

When a message is well signed, well formed, for this relay and from a neighbor, the first row that
fits says what happens.

| Its run | And | Then |
|-|-|-|
| The one that's kept | Its sequence is no higher than the one that's kept | It's rejected as `replayed` |
| The one that's kept | It echoes a recent challenge that's unused, or that this run used up when it was let in | It's accepted |
| Any other, or none is kept | It echoes a recent challenge that's unused | It's accepted, and its run is let in, whatever its sequence. Every challenge so far is used up, so the relay draws another for this neighbor |
| Any | Anything else | It's a *greeting* |

A greeting could be a recording, or have been held up, so nothing but its challenge is kept. The relay
at once sends that neighbor a message with this challenge in `answered`. It does so for every greeting,
or recordings could crowd out the real one. So a relay that starts greets each neighbor and accepts the
answer, and the neighbor accepts the relay's next message.

This relies on chance, as the tag does. A recording could count if a new nonce happened to be one
that's in it. That's a few chances in 2^128 for each message, where guessing a tag is one in 2^64.

### Commands
`control` sends *requests* to the relay's usual port, and each *answer* goes to the address that asked.
Names, nonces, qualities and tags are as above, and other numbers are big-endian.

| Request's field | Bytes | Value |
|-|-|-|
| version | 4 | `QLC2`. The old `QLC1` is `malformed` |
| recipient | a name | |
| id | 16 | A nonce that's drawn for this command |
| challenge | 16 | Zeros in the first request, and then the one that the relay gave |
| command | 1 | 1 status, 2 lockout, 3 unlock, 4 force, 5 release, 6 hold-off or 7 wait-to-restore |
| neighbor | a name | Only after 2, 3 or 4 |
| time | 4 | Only after 6 or 7. It's in milliseconds, and more than 86,400,000 is `malformed` |
| padding | any number | Zeros, to make the whole datagram the size that came with the challenge |
| tag | 8 | |

An answer is `QLA2`, the request's id, one of these, and a tag under the key that signed the request.

| Kind byte | And then |
|-|-|
| 1, a challenge | A nonce, and in 2 bytes the size that the next request has to have. That's 146, and 45 more for each neighbor, or 65,535 if that's less |
| 2, a refusal | 1 unknown-neighbor, 2 locked-out, 3 unheard, 4 failed, 5 restoring or 6 do-not-use |
| 3, the status | The relay's name, its source, a byte each for the quality and the hops, the forced input, 8 bytes each for `hold_off_ms` and `wait_to_restore_ms`, and then each input. A zero byte stands for null |

An input is its name, a byte for its state (0 unheard, 1 working, 2 failed or 3 restoring), one for
its quality, one for its key (1 current or 2 previous), one that's 1 if it's locked out and otherwise
0, and 8 for `wait_left`.

When a request is well signed, well formed and for this relay, the first row that fits says what
happens. Any other is rejected as a message would be. A rejection gets no answer.

| The request | Then |
|-|-|
| Its challenge is zeros | It's given a challenge, which was drawn in the last 100ms |
| Its challenge isn't one that this run drew in the last two seconds | It's rejected as `replayed` |
| It's smaller than the size that came with the challenge | It's rejected as `malformed` |
| Its id has come with that challenge before | It gets the same answer again |
| Anything else | It's carried out or refused, and answered |

`control` sends each request every 250ms until an answer has its id, and takes only one challenge.
It stops after three seconds, so a command can't be carried out more than five after it began.

## What's proved
These are about one run of one relay, for every message and time. A restart forgets every timer.
An input *counts for* the quality that the relay acts on. During a hold-off, that can be better than
what the neighbor last said.

**Receiving**
- A message is rejected for its tag exactly when that matches under no listed key, and a rejected
  message leaves the relay's state as it was.
- A well-signed message escapes rejection exactly when it's laid out as above, is for this relay, is
  from a neighbor, and isn't `replayed` by the table above. It's a greeting exactly when the table
  says so, and a greeting changes no input.
- A relay that has just started would accept only a message that echoes its first challenge.
- Once a message is accepted, it isn't accepted again, and nor is an earlier one of its run. One of
  another run has to echo a challenge that has been drawn since the accepted run was let in.
- A message is accepted only if it echoes a challenge that this run drew less than 20 seconds before.
  Drawing a new challenge takes nothing from the 16 seconds of an earlier one.
- A message that wouldn't be accepted never will be, unless it echoes a challenge that's drawn later.
- A greeting changes nothing about what would be accepted, or what the relay acknowledges.
- A message that's accepted reaches its sender's input, with its quality and its trail, and
  leaves every other input alone.

**The timers**

These go by the times that are set when a message comes. What a later command does is under Commands.
- No worse quality or reported fault makes a working input count for less until the hold-off has
  passed. From then on it does count for less. No later message puts that off, unless it offers as
  good a quality again. A working input's better quality counts at once.
- Nor does such a message make the selection worse during the hold-off. The exception is when a force
  was about to end. A message that keeps it going also keeps the relay off any better clock.
- A working input's hold-off is skipped only for a trail that's full or names this relay. That input
  then counts for nothing at once.
- A failed input can't be selected until it has recovered and a whole wait-to-restore has passed.
  A fault during the wait, whether it's reported or is five seconds of silence, fails it again.
- The time that the relay asks to wake at is no later than when it's next due to tell its neighbors,
  or than the next change in any input's quality or status. That the server wakes then is only tested.

**Selecting**
- The relay selects its own clock, or a working input that isn't locked out. If an input is forced,
  it's that one. Otherwise none of those counts for a better quality, and a tie goes to its own
  clock, and then to the fewest hops.
- The selection's trail is its source, and then the trail that came with that quality. It never
  names this relay.

**Commands**
- A command is refused exactly when one of the reasons fits, and with the first. A refusal changes no
  input, lockout or force, and nor does `status`. Any other command changes the lockouts and the
  force as its row says. Only `hold-off` and `wait-to-restore` change an input or a timer.
- Those two are never refused. Each sets its own time for every input, and leaves the other's setting
  and every lockout as they were. Nothing else changes a setting, and the status that the relay works
  out has both, rounded up.
- A hold-off that's running then ends by the new time, counted from when it began. So does a wait,
  unless the time that it began with is longer, and then it ends by that. For an input that isn't
  waiting, a new wait-to-restore changes only the setting. That a new hold-off doesn't change
  whether a waiting input fails is only tested.
- No command makes a wait shorter than the time that it began with, ends an input's failure, or brings
  back a quality that was dropped.
- A force is over once its input is locked out, has failed or counts as do-not-use, however late the
  relay wakes. Only another `force` begins one.
- A request is carried out only if it's well signed, names this relay, and echoes a challenge that
  this run drew less than two seconds before. Once it's carried out or refused, no request with that
  id and challenge ever is, unless the same challenge is drawn again.
- Such a request has to be carried out or refused if it's new and padded, and the relay has kept its
  challenge. No datagram with another id can prevent that, unless the same challenge is drawn again.
  That the relay gives out challenges and keeps them, so that a command works at all, is only tested.
- An answer goes to the address that the last datagram came from, and is no larger than the request.

**Sending**
- Apart from those answers, every datagram that a relay sends goes to a listed neighbor's address,
  is laid out as above with that neighbor as its recipient, and is signed with the current key.
- Its bytes say do-not-use if that neighbor is the source, and otherwise the selected quality. They
  always have the selected clock's trail.
- A message is due for a new source at once. One is due for every neighbor at each heartbeat, and at
  once for the first three changes of any kind after a steady second. For a later change, it's due
  when 100ms have passed since they were all last told, and nothing puts that off. No other message
  is due, but for the answer to a greeting.
- Each message that's due is handed to the socket before the relay next waits for a datagram. The
  socket or the network may lose it.
- A neighbor can't reject that datagram, if it lists this relay and its key, and has accepted nothing
  newer in the name of this run. It has to accept it, and not treat it as a greeting, if one of its
  recent, unused challenges was in the last message that this relay accepted from it, or in the latest
  greeting since.

The proofs rely on the claims of Stet's own libraries, such as siphash and cursor. They don't show
that a tag is hard to forge, that a nonce is hard to guess, or that a neighbor tells the truth.

## What's checked as it runs
- The runtime stops the program from sending anywhere but to a `--neighbor`, to `control`'s `--relay`,
  or back to the address that a datagram came from. The limits in package.stet say so, and hold
  unless it's started with `STET_ACCESS_LIMITS=report-only`.
- A relay isn't its own neighbor, and the time of a neighbor's message isn't before its last one's.
- The size that a request has to have is the one for this relay's number of neighbors.

## What's only tested
- That a tie in both quality and hops goes to the neighbor that's listed first.
- That the options and keys are read correctly, the log, and the part of the server's loop that
  waits for a datagram or a timer, hands the datagram to the relay, and has it select again.
- The rest of what an answer says, how requests and answers are read and written, and all of
  `control`, but for its talking only to the address that it's given. That includes the five seconds,
  and that a command isn't carried out again after a restart. They're tested among recordings, losses
  and delays.
- That the server draws each challenge anew and on time, and answers one greeting before it reads the
  next. So it's only tested that ten seconds of loss toward a neighbor do no harm, and that a link
  comes back after a longer outage. The 20 seconds are tested too, by when each message was written.
- Anything across a restart: that no message counts twice, after a newer one or from before the
  start, and that the link works within three seconds and recordings don't break it. Two relays are
  tested among drawn restarts, losses, recordings and wild numbers.
- That the qualities' codes and the limits on a name are the ones above. A neighbor that's written
  in Python also talks to the built program.
- Anything about a whole network. A ring of three, a ring of seven and a mesh are simulated, while
  cables are cut and datagrams are lost, repeated and reordered. Each relay has to settle on the best
  clock that it can reach, with no loop. Loops do form on the way, and each has to be gone within
  280ms, on cables that take up to 20ms. That time starts again when a relay in the loop has missed
  a message from its source, and then gets the next. No relay restarts in those simulations.
- That a mesh which loses its reference doesn't storm. A full mesh of 12 is simulated, and
  slow/meshes.py, which is run by hand, times meshes of 100 and 196 built relays.
