# The protocol
This page has all that's needed to write another relay, or another `control`. [README.md](../README.md)
explains the terms.

## Messages between relays
A relay sends each neighbor one message a second, and one when its selection changes. Once the
selection has been steady for a second, its next three changes are told at once. Later ones are told
when 100ms have passed since every neighbor was last told, and then only the latest is. That leaves
a busy relay room to keep the limit, which is a quarter of a second. A new source is always sent
do-not-use at once, and the selection itself never waits for any of this.

A name is a length byte, and then 1 to 32 ASCII letters, digits, dashes, underscores or dots. A
*nonce* is 16 bytes that nobody can predict. The date plays no part.

| Field | Bytes | Value |
|-|-|-|
| version | 4 | `QLR2`. Any other, such as the old `QLR1`, is `malformed` |
| sender, recipient | 2 names | |
| run | 16 | A nonce that the sender drew when it started |
| sequence | 8, big-endian | More than in this run's last message to the recipient. It may begin anywhere |
| challenge | 16 | The sender's present challenge to the recipient, which is a nonce. The first may be its run |
| acknowledged | 16 | The challenge in the last message that the sender accepted from the recipient, or zeros |
| answered | 16 | The challenge in the last greeting that the sender had from the recipient, or zeros |
| quality | 1 | 2 prc, 4 ssu-a, 8 ssu-b, 11 sec, 15 do-not-use, or 255 if the sender's signal has failed |
| trail | a count byte, and that many names | The other relays that the sender's clock came through, nearest first |
| tag | 8, little-endian | SipHash-2-4 of all that comes before it |

A message *echoes* a challenge if that's in `acknowledged` or in `answered`. A relay draws a new
challenge for its neighbors every two seconds, so they have to go on reading it. Each is *recent* for
16 seconds. For each neighbor, a relay keeps its recent challenges, and the run and the sequence of
the last message that it accepted.

When a message is well signed, well formed, for this relay and from a neighbor, the first row that
fits says what happens.

| Its run | And | Then |
|-|-|-|
| The one that's kept | Its sequence is no higher than the one that's kept | It's rejected as `replayed` |
| The one that's kept | It echoes a recent challenge that's unused, or that this run used up when it was let in | It's accepted |
| Any other, or none is kept | It echoes a recent challenge that's unused | It's accepted, and its run is let in, whatever its sequence. Every challenge so far is used up, so the relay draws another for this neighbor |
| Any | Anything else | It's a *greeting* |

A greeting could be a recording, or have been held up, so nothing but its challenge is kept. The relay
at once sends that neighbor a message with this challenge in `answered`. It does so for every greeting,
or recordings could crowd out the real one. So a relay that starts greets each neighbor and accepts the
answer, and the neighbor accepts the relay's next message.

So no message is accepted more than 20 seconds after it was sent. A challenge's 16 seconds go by a
clock that ignores the date, but may stand still while the machine is suspended. A relay answers every
greeting, so a flood of recordings reaches the neighbor that they name too.

This relies on chance, as the tag does. A recording could count if a new nonce happened to be one
that's in it. That's a few chances in 2^128 for each message, where guessing a tag is one in 2^64.

## Commands
`control` sends *requests* to the relay's usual port, and each *answer* goes to the address that asked.
Names, nonces, qualities and tags are as above, and other numbers are big-endian.

| Request's field | Bytes | Value |
|-|-|-|
| version | 4 | `QLC2`. The old `QLC1` is `malformed` |
| recipient | a name | |
| id | 16 | A nonce that's drawn for this command |
| challenge | 16 | Zeros in the first request, and then the one that the relay gave |
| command | 1 | 1 status, 2 lockout, 3 unlock, 4 force, 5 release, 6 hold-off or 7 wait-to-restore |
| neighbor | a name | Only after 2, 3 or 4 |
| time | 4 | Only after 6 or 7. It's in milliseconds, and more than 86,400,000 is `malformed` |
| padding | any number | Zeros, to make the whole datagram the size that came with the challenge |
| tag | 8 | |

An answer is `QLA2`, the request's id, one of these, and a tag under the key that signed the request.

| Kind byte | And then |
|-|-|
| 1, a challenge | A nonce, and in 2 bytes the size that the next request has to have. That's 146, and 45 more for each neighbor, or 65,535 if that's less |
| 2, a refusal | 1 unknown-neighbor, 2 locked-out, 3 unheard, 4 failed, 5 restoring or 6 do-not-use |
| 3, the status | The relay's name, its source, a byte each for the quality and the hops, the forced input, 8 bytes each for `hold_off_ms` and `wait_to_restore_ms`, and then each input. A zero byte stands for null |

An input is its name, a byte for its state (0 unheard, 1 working, 2 failed or 3 restoring), one for
its quality, one for its key (1 current or 2 previous), one that's 1 if it's locked out and otherwise
0, and 8 for `wait_left`.

When a request is well signed, well formed and for this relay, the first row that fits says what
happens. Any other is rejected as a message would be. A rejection gets no answer.

| The request | Then |
|-|-|
| Its challenge is zeros | It's given a challenge, which was drawn in the last 100ms |
| Its challenge isn't one that this run drew in the last two seconds | It's rejected as `replayed` |
| It's smaller than the size that came with the challenge | It's rejected as `malformed` |
| Its id has come with that challenge before | It gets the same answer again |
| Anything else | It's carried out or refused, and answered |

`control` sends each request every 250ms until an answer has its id, and takes only one challenge.
It stops after three seconds, so a command can't be carried out more than five after it began.

A command's datagram has to hold the whole status, which at 200 neighbors is 9,146 bytes. So past about
30 neighbors, the path has to carry IP fragments, and the system may have a lower limit of its own.
