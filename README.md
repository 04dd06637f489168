# Signed quality level relay

A UDP server for an invented version of SyncE's quality-level protocol. It picks the best clock that
its neighbors offer, tells the others what it has, and sends do-not-use back to its source. It waits
out glitches, and rejects any message whose keyed tag is wrong.

## Running it
Build it with `stet build`. This starts a reference clock, and a relay that takes its clock from it:

    export RELAY_KEY=$(od -An -N16 -tx1 /dev/urandom | tr -d ' \n')
    tmp/main --name gps --clock prc --listen 127.0.0.1:7001 --neighbor hub=127.0.0.1:7002 &
    tmp/main --name hub --listen 127.0.0.1:7002 --neighbor gps=127.0.0.1:7001

| Setting | Meaning |
|-|-|
| `--name` | What the neighbors call this relay. Each relay in a network needs a different one |
| `--listen` | Where the neighbors send their messages |
| `--neighbor NAME=IP:PORT` | A neighbor. Give it once for each, and list this relay at the neighbor too |
| `--clock` | The quality of its own clock. From best to worst: `prc`, `ssu-a`, `ssu-b` or `sec`, the default |
| `--hold-off` | How long a worse quality or a fault has to last before it's acted on. 500ms by default |
| `--wait-to-restore` | How long a failed input has to go without a fault before it's used. 5m by default |
| `RELAY_KEY` | The key that it signs with, as 32 hex digits |
| `RELAY_PREVIOUS_KEYS` | Other keys that it accepts, with commas between them |

To change the key, first restart each relay with the new one in `RELAY_PREVIOUS_KEYS`, then again
with the two swapped, and at last without the old one. SIGTERM or Ctrl-C stops a relay. It exits with
2 for a bad setting, and 1 if its socket fails.

The log is JSON lines on standard error:

    {"time":"…","level":"info","msg":"selected","source":"gps","quality":"prc","hops":1}
    {"time":"…","level":"warn","msg":"rejected","reason":"bad-tag","from":"127.0.0.1:40122"}

The other reasons are `malformed`, `misaddressed`, `unknown-sender` and `replayed`. It also logs when
it goes onto its own clock, is greeted or can't send, and when an input fails, begins its wait or is
restored.

## The protocol
A relay sends each neighbor one message a second, and one at once when its selection changes. A name
is a length byte, and then 1 to 32 ASCII letters, digits, dashes, underscores or dots.

| Field | Bytes | Value |
|-|-|-|
| version | 4 | `QLR1` |
| sender, recipient | 2 names | |
| sequence | 8, big-endian | More than in the sender's last message. A relay counts up from its start time, in microseconds since 1970 |
| acknowledged | 8, big-endian | The last sequence heard from the recipient, or 0. Above 2^63, only a number that the recipient has reached |
| quality | 1 | 2 prc, 4 ssu-a, 8 ssu-b, 11 sec, 15 do-not-use, or 255 if the sender's signal has failed |
| trail | a count byte, and that many names | The other relays that the sender's clock came through, nearest first |
| tag | 8, little-endian | SipHash-2-4 of all that comes before it |

A message that acknowledges nothing sent since its recipient started is a *greeting*. It could be a
recording, so its quality is ignored, and it's answered at once so that the next one can count.

## What's proved
These are about one relay's decisions, for every message and time.
- A message is rejected for its tag exactly when that matches under no listed key, and a rejected
  message leaves the relay's state as it was.
- No worse quality or reported fault makes a working input count for less until the hold-off has
  passed, and from then on it does. The exception is a trail that's full or names this relay.
- A failed input counts for nothing until it has recovered and a whole wait-to-restore has passed.
  A fault during the wait fails it again.
- The relay selects its own clock or a working input, and none of those counts for a better quality.
- Each message that it makes for its source says do-not-use, and it makes one for a new source at once.
- A neighbor's clock stops counting as soon as a message that's acted on names this relay in its trail.
- A message is acted on only if its sequence is higher than any heard from that sender since the
  relay started, and it isn't a greeting.

## What's only tested
- Handing each accepted message's quality to its input, the tie-breaks, and the trails that are sent.
- Writing and reading the bytes, which is also tried against a neighbor written in Python.
- The options, the log, and the loop that wakes for timers and sends the messages.
- That a whole network settles on a reference clock with no loop. Five relays with a ring are
  simulated, while cables are cut and datagrams are lost, repeated and reordered.
