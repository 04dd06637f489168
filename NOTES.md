# Notes

## Open questions
None.

## Rules that must always hold
1. A message with a bad tag never changes anything.
2. The relay doesn't act on a worse quality until the hold-off time has passed, unless rule 5 says to.
   An operator's command takes effect at once.
3. A failed input isn't chosen again until the wait-to-restore time has passed with no other fault.
   No command, and no neighbor's restart, spares it that wait or makes the wait shorter than the time
   that it began with.
4. The neighbor that the relay takes its clock from is sent do-not-use at once and always, whatever
   an operator asks.
5. The relay never takes a clock that it has been told came from itself, or that has come over too
   many hops to tell, whatever an operator asks.
6. The relay never selects a locked-out input. Of the other clocks that those rules allow, it takes
   the best, unless an input is forced. Then it takes that one, until the force is released or
   replaced, or the input is locked out, fails or counts as do-not-use. A force that has ended never
   comes back.
7. The relay never acts on a message twice, after a newer one from that neighbor, from before it
   started, or more than 20 seconds after it was sent, whatever the dates and numbers have been, and
   however often either end has restarted. Only an accepted message is "a newer one", and a greeting
   isn't.
8. A well-signed message from a neighbor is never refused if it's for this relay, keeps to the
   protocol, and is newer than the last that was accepted: it has a higher sequence, or another run.
   It may still be only a greeting, but an input doesn't fail because its neighbor couldn't hear the
   relay for ten seconds.
9. No neighbor is told of the present selection, and its trail, more than a quarter of a second late.
   Once the selection has been steady for a second, its next three changes are told at once.
10. Recordings, from any run of either end and in any order, never break a working link, keep one from
    coming up or keep a new command from working, short of a flood that crowds the socket. A recording
    of a command gets no answer larger than itself, and can't flood the log.
11. No number that was signed before a relay restarted keeps it from working with an honest neighbor
    afterward. If nothing is lost, the link works both ways within three seconds of the restart.
12. A command is carried out at most once, only by the relay that it names, never after that relay
    restarts, and never more than five seconds after it was sent.
13. Once a timer is set, the relay works by the new time for every input, as far as rule 3 allows,
    until that timer is set again or the relay restarts.
14. As it runs, the program is stopped from sending anywhere but to a listed neighbor, to the relay
    that `control` is given, or back to the address that a request came from.

## Other rules
- A tie in quality goes to the relay's own clock, then to the fewest hops, then to the neighbor that's
  listed first. A better quality, or a change in hops alone, counts at once.
- A relay leaves a clock at once when it learns that it's its own, or that it would come over more
  than 255 hops. That counts as do-not-use. Any other do-not-use is held off, as a worse quality is.
- Each step down in quality gets a whole hold-off of its own. A quality's hold-off begins at the first
  message that says anything else, even `failed`. Silence before that message doesn't shorten it.
- During a wait-to-restore, any fault starts it again, however brief.
- An input that's waiting to be restored isn't used, even if the relay has nothing but its own clock.
- A neighbor is known by the name that it signs, whatever address its datagrams come from. Its listed
  address has to be an IP address, not a host's name.
- A link has to have worked both ways since either end last started before a message on it counts.
- A datagram that the network repeats or delivers out of order is logged as `replayed`. But a
  repeated greeting is a greeting again, as is a recording of any run but the one that's listened to,
  and a message that was held up for too long.
- A `rejected more`, `greeted more` or `input glitched more` line comes when the relay first wakes a
  second or more after the event that began its count, or when the relay stops.
- A glitch is logged when it ends. Faults with no other message between them, such as a silence and
  then `failed`, are one. A worse quality or do-not-use is no glitch.
- `force` goes by what an input counts for, and not by what it last said. So it's allowed while a
  do-not-use or a fault is being held off, and ends if that lasts. It overrides the relay's own clock
  too, even a better one.
- A longer time brings back nothing that's over: a quality that was dropped stays so, an input that
  has failed still has to wait, and one that has been restored doesn't wait again.
- A copy of a command gets the first one's answer, even a refusal, and isn't logged. One that comes
  too late, or after a restart, is logged as `replayed`.
