# Reviews

## 2027-01-07, of 1c63c69

### Bugs
**1. With a hold-off of 0 or 1ms, a large mesh that loses its reference storms, and is slow to settle.**

- **Input.** Start 196 relays, `r0` to `r195`, on loopback, as a 14 by 14 grid in which each lists the
  ones above, below and beside it. Give each `--hold-off 0s` and the default clock. Join a `gps` with
  `--clock prc` to the corner `r0`. After four seconds, run `control --relay r0=… lockout gps`, and
  wait until no relay's last selection in its log is `prc`.
- **The right answer.** The mesh gives up the lost clock in seconds, as it does at 10ms. README.md
  says that it takes about one hold-off for each relay, and to give a large mesh a short hold-off. The
  ticket that added `hold-off` is for that very use, and allows 0. Nothing warns of one that's too short.
- **What it did.** It took 101 seconds, which is no faster than the default. Until then relays kept
  selecting and announcing a `prc` that none of them could reach, and they wrote 772 MB of log. In a
  second run, 117 of them were still on `prc` after a minute. No input failed.

| Relays in the grid | Hold-off | Seconds to settle | Lines logged |
|-|-|-|-|
| 196 | 500ms | 99 | 75,000 |
| 196 | 50ms | 10 | 72,000 |
| 196 | 10ms | 3 | 50,000 |
| 196 | 1ms | 46 | 3,500,000 |
| 196 | 0s | 101 | 7,500,000 |
| 144 | 0s | 32 | 3,000,000 |
| 100 | 0s | 8 | 850,000 |
| 49 | 0s | under 1 | 38,000 |

Each row is one run. The relays shared four cores, so the storms may be shorter on machines of their own.

### For the owner to decide
Each of these was seen, and none breaks a rule in NOTES.md. All but the second are already written down.

1. **A mistaken `wait-to-restore` can't be taken back.** With `gps` in a 10s wait, I gave
   `wait-to-restore 24h` and then `wait-to-restore 3s`. The status had `wait_to_restore_ms` 3000 and
   `wait_left` 86400, and `force gps` was refused. The second command doesn't even bring back the wait
   that the input began with. This is the open question in NOTES.md.
2. **A message counts however long it has been held up.** Someone on the path, with no key, can hold
   back a neighbor's messages and let one through every four seconds. With ten of them, `hub` was still
   on `gps` at `prc` 40 seconds after `gps` last spoke. Newer messages, such as a do-not-use, can be
   kept back for that long without a fault. README.md's limits don't mention it.
3. **A restart forgets waits and lockouts.** `gps` had nearly a day left to wait, and was selected as
   soon as the restarted `hub` heard it. SPEC.md makes no exception, and a change of keys takes three
   restarts.
4. **A relay can switch to an input that's saying do-not-use.** With a 2s hold-off, `gps` began to say
   do-not-use 0.6s before its wait ended. `hub` then left a sound `bits` for `gps`, and announced `prc`
   until the hold-off ran out.
5. **A pause costs every input a whole wait.** After `hub` was stopped for six seconds, both inputs had
   300 seconds to wait and it ran on its own clock, though neither had missed a message.
6. **Any listed key can steer a relay, even a previous one.** An old key locked out `gps`. Also, one
   signed message with the highest sequence failed `gps`, which went on sending as usual.

### What else was tried
All of this was on the built program, and went as README.md says.

- **Timers.** Both were set during a wait and during silence, and 40 ways to write TIME were tried,
  as were options of thousands of years.
- **Strangers and repeats.** 40,000 mangled but well-signed datagrams, empty ones, source port 0, a
  20-second flood, and 3,000 copies of a command, with one more after a restart.
- **Callers at once.** 40 operators at a relay with 1,452 neighbors, and two relays forced onto each
  other 100 times. No loop was left.
- **Size.** A hub with 1,452 real relays as its neighbors, `control` at 1,453, and full meshes of up to 48.
- **Settings.** Wildcard and IPv6 addresses, a second local address, odd spellings of addresses and
  keys, names such as `control` and `--relay`, and a port that's in use.

### What's called proved
Three slips, each made in a scratch copy, left all 137 claims proved. README.md now allows for them.

- A relay that never keeps the challenges that it gives out, and so rejects every command. Tests catch it.
- A `hold-off` that fails every input that's waiting to be restored. One test catches it.
- A relay that forgets a greeting's challenge when it next accepts a message. No test in src/ catches it.
