# Notes

## Open questions
- **Is do-not-use enough to stop a loop?** It isn't in a ring of three or more, where a relay can be
  offered its own clock by a neighbor other than the one that it feeds. So each message also lists
  the relays that its clock came through, and a relay never takes a clock that came through itself.
- **Does the hold-off apply to a loop?** Two relays that lose their sources together may pick each
  other. Waiting out the hold-off would keep that loop alive, so a relay leaves at once when it
  learns that a clock is its own. Any other do-not-use is held off, as a worse quality is.
- **What is a fault?** The spec doesn't say. Here it's five seconds without an accepted message, or
  a message that says `failed`. A worse quality or a do-not-use isn't one.

## Rules that must always hold
1. A message with a bad tag never changes anything.
2. The relay doesn't act on a worse quality until the hold-off time has passed.
3. A failed input isn't chosen again until the wait-to-restore time has passed with no other fault.
4. The neighbor that the relay takes its clock from is always sent do-not-use.
5. The relay never takes a clock that it has been told came from itself.
6. The relay takes the best clock that those rules allow.
7. The relay never acts on a message twice, after a newer one, or from before it started.
