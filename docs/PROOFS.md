# What's proved, and what's only tested
This is the exact account, which [README.md](../README.md) sums up. The layouts and the tables that it
refers to are in [PROTOCOL.md](PROTOCOL.md).

## What's proved
These are about one run of one relay, for every message and time. A restart forgets every timer.
An input *counts for* the quality that the relay acts on. During a hold-off, that can be better than
what the neighbor last said.

**Receiving**
- A message is rejected for its tag exactly when that matches under no listed key, and a rejected
  message leaves the relay's state as it was.
- A well-signed message escapes rejection exactly when it has the protocol's layout, is for this
  relay, is from a neighbor, and isn't `replayed` by the protocol's table. It's a greeting exactly when
  the table says so, and a greeting changes no input.
- A relay that has just started would accept only a message that echoes its first challenge.
- Once a message is accepted, it isn't accepted again, and nor is an earlier one of its run. One of
  another run has to echo a challenge that has been drawn since the accepted run was let in.
- A message is accepted only if it echoes a challenge that this run drew less than 20 seconds before.
  Drawing a new challenge takes nothing from the 16 seconds of an earlier one.
- A message that wouldn't be accepted never will be, unless it echoes a challenge that's drawn later.
- A greeting changes nothing about what would be accepted, or what the relay acknowledges.
- A message that's accepted reaches its sender's input, with its quality and its trail, and
  leaves every other input alone.

**The timers**

These go by the times that are set when a message comes. What a later command does is under Commands.
- No worse quality or reported fault makes a working input count for less until the hold-off has
  passed. From then on it does count for less. No later message puts that off, unless it offers as
  good a quality again. A working input's better quality counts at once.
- Nor does such a message make the selection worse during the hold-off. The exception is when a force
  was about to end. A message that keeps it going also keeps the relay off any better clock.
- A working input's hold-off is skipped only for a trail that's full or names this relay. That input
  then counts for nothing at once.
- A failed input can't be selected until it has recovered and a whole wait-to-restore has passed.
  A fault during the wait, whether it's reported or is five seconds of silence, fails it again.
- The time that the relay asks to wake at is no later than when it's next due to tell its neighbors,
  or than the next change in any input's quality or state. That the server wakes then is only tested.

**Selecting**
- The relay selects its own clock, or a working input that isn't locked out. If an input is forced,
  it's that one. Otherwise none of those counts for a better quality, and a tie goes to its own
  clock, and then to the fewest hops.
- The selection's trail is its source, and then the trail that came with that quality. It never
  names this relay.

**Commands**
- A command is refused exactly when one of the reasons fits, and with the first. A refusal changes no
  input, lockout or force, and nor does `status`. Any other command changes the lockouts and the
  force as its row in README.md says. Only `hold-off` and `wait-to-restore` change an input or a timer.
- Those two are never refused. Each sets its own time for every input, and leaves the other's setting
  and every lockout as they were. Nothing else changes a setting, and the status that the relay works
  out has both, rounded up.
- A hold-off that's running then ends by the new time, counted from when it began. So does a wait,
  unless the time that it began with is longer, and then it ends by that. For an input that isn't
  waiting, a new wait-to-restore changes only the setting. That a new hold-off doesn't change
  whether a waiting input fails is only tested.
- No command makes a wait shorter than the time that it began with, ends an input's failure, or brings
  back a quality that was dropped.
- A force is over once its input is locked out, has failed or counts as do-not-use, however late the
  relay wakes. Only another `force` begins one.
- A request is carried out only if it's well signed, names this relay, and echoes a challenge that
  this run drew less than two seconds before. Once it's carried out or refused, no request with that
  id and challenge ever is, unless the same challenge is drawn again.
- Such a request has to be carried out or refused if it's new and padded, and the relay has kept its
  challenge. No datagram with another id can prevent that, unless the same challenge is drawn again.
  That the relay gives out challenges and keeps them, so that a command works at all, is only tested.
- An answer goes to the address that the last datagram came from, and is no larger than the request.

**Sending**
- Apart from those answers, every datagram that a relay sends goes to a listed neighbor's address,
  has the protocol's layout with that neighbor as its recipient, and is signed with the current key.
- Its bytes say do-not-use if that neighbor is the source, and otherwise the selected quality. They
  always have the selected clock's trail.
- A message is due for a new source at once. One is due for every neighbor at each heartbeat, and at
  once for the first three changes of any kind after a steady second. For a later change, it's due
  when 100ms have passed since they were all last told, and nothing puts that off. No other message
  is due, but for the answer to a greeting.
- Each message that's due is handed to the socket before the relay next waits for a datagram. The
  socket or the network may lose it.
- A neighbor can't reject that datagram, if it lists this relay and its key, and has accepted nothing
  newer in the name of this run. It has to accept it, and not treat it as a greeting, if one of its
  recent, unused challenges was in the last message that this relay accepted from it, or in the latest
  greeting since.

The proofs rely on the claims of Stet's own libraries, such as siphash and cursor. They don't show
that a tag is hard to forge, that a nonce is hard to guess, or that a neighbor tells the truth.

## What's checked as it runs
- The runtime stops the program from sending anywhere but to a `--neighbor`, to `control`'s `--relay`,
  or back to the address that a datagram came from. The limits in package.stet say so, and hold
  unless it's started with `STET_ACCESS_LIMITS=report-only`.
- A relay isn't its own neighbor, and the time of a neighbor's message isn't before its last one's.
- The size that a request has to have is the one for this relay's number of neighbors.

## What's only tested
- That a tie in both quality and hops goes to the neighbor that's listed first.
- That a greeting's challenge stays in `answered` after the next message is accepted.
- That the options and keys are read correctly, the log and its order, and the part of the server's loop that
  waits for a datagram or a timer, hands the datagram to the relay, and has it select again.
- The rest of what an answer says, how requests and answers are read and written, and all of
  `control`, but for its talking only to the address that it's given. That includes the five seconds,
  and that a command isn't carried out again after a restart. They're tested among recordings, losses
  and delays.
- That the server draws each challenge anew and on time, and answers one greeting before it reads the
  next. So it's only tested that ten seconds of loss toward a neighbor do no harm, and that a link
  comes back after a longer outage. The 20 seconds are tested too, by when each message was written.
- Anything across a restart: that no message counts twice, after a newer one or from before the
  start, and that the link works within three seconds and recordings don't break it. Two relays are
  tested among drawn restarts, losses, recordings and wild numbers.
- That the qualities' codes and the limits on a name are the protocol's. A neighbor that's written
  in Python also talks to the built program.
- Anything about a whole network. A ring of three, a ring of seven and a mesh are simulated, while
  cables are cut and datagrams are lost, repeated and reordered. Each relay has to settle on the best
  clock that it can reach, with no loop. Loops do form on the way, and each has to be gone within
  280ms, on cables that take up to 20ms. That time starts again when a relay in the loop has missed
  a message from its source, and then gets the next. A relay can go from one loop straight into
  another, and its whole stay in them, timed in the same way, has to be over within 340ms. That figure
  comes from long searches, and not from the protocol. No relay restarts in those simulations.
- That a mesh which loses its reference doesn't storm. A full mesh of 12 is simulated, and
  slow/meshes.py, which is run by hand, times meshes of 100 and 196 built relays.
