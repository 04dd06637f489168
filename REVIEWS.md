# Reviews

## 2027-01-07, of 1c63c69

### Bugs
**1. With a hold-off of 0 or 1ms, a large mesh that loses its reference storms, and is slow to settle.**

- **Input.** Start 196 relays, `r0` to `r195`, on loopback, as a 14 by 14 grid in which each lists the
  ones above, below and beside it. Give each `--hold-off 0s` and the default clock. Join a `gps` with
  `--clock prc` to the corner `r0`. After four seconds, run `control --relay r0=… lockout gps`, and
  wait until no relay's last selection in its log is `prc`.
- **The right answer.** The mesh gives up the lost clock in seconds, as it does at 10ms. README.md
  says that it takes about one hold-off for each relay, and to give a large mesh a short hold-off. The
  ticket that added `hold-off` is for that very use, and allows 0. Nothing warns of one that's too short.
- **What it did.** It took 101 seconds, which is no faster than the default. Until then relays kept
  selecting and announcing a `prc` that none of them could reach, and they wrote 772 MB of log. In a
  second run, 117 of them were still on `prc` after a minute. No input failed.

| Relays in the grid | Hold-off | Seconds to settle | Lines logged |
|-|-|-|-|
| 196 | 500ms | 99 | 75,000 |
| 196 | 50ms | 10 | 72,000 |
| 196 | 10ms | 3 | 50,000 |
| 196 | 1ms | 46 | 3,500,000 |
| 196 | 0s | 101 | 7,500,000 |
| 144 | 0s | 32 | 3,000,000 |
| 100 | 0s | 8 | 850,000 |
| 49 | 0s | under 1 | 38,000 |

Each row is one run. The relays shared four cores, so the storms may be shorter on machines of their own.

### For the owner to decide
Each of these was seen, and none breaks a rule in NOTES.md. All but the second are already written down.

1. **A mistaken `wait-to-restore` can't be taken back.** With `gps` in a 10s wait, I gave
   `wait-to-restore 24h` and then `wait-to-restore 3s`. The status had `wait_to_restore_ms` 3000 and
   `wait_left` 86400, and `force gps` was refused. The second command doesn't even bring back the wait
   that the input began with. This is the open question in NOTES.md.
2. **A message counts however long it has been held up.** Someone on the path, with no key, can hold
   back a neighbor's messages and let one through every four seconds. With ten of them, `hub` was still
   on `gps` at `prc` 40 seconds after `gps` last spoke. Newer messages, such as a do-not-use, can be
   kept back for that long without a fault. README.md's limits don't mention it.
3. **A restart forgets waits and lockouts.** `gps` had nearly a day left to wait, and was selected as
   soon as the restarted `hub` heard it. SPEC.md makes no exception, and a change of keys takes three
   restarts.
4. **A relay can switch to an input that's saying do-not-use.** With a 2s hold-off, `gps` began to say
   do-not-use 0.6s before its wait ended. `hub` then left a sound `bits` for `gps`, and announced `prc`
   until the hold-off ran out.
5. **A pause costs every input a whole wait.** After `hub` was stopped for six seconds, both inputs had
   300 seconds to wait and it ran on its own clock, though neither had missed a message.
6. **Any listed key can steer a relay, even a previous one.** An old key locked out `gps`. Also, one
   signed message with the highest sequence failed `gps`, which went on sending as usual.

### What else was tried
All of this was on the built program, and went as README.md says.

- **Timers.** Both were set during a wait and during silence, and 40 ways to write TIME were tried,
  as were options of thousands of years.
- **Strangers and repeats.** 40,000 mangled but well-signed datagrams, empty ones, source port 0, a
  20-second flood, and 3,000 copies of a command, with one more after a restart.
- **Callers at once.** 40 operators at a relay with 1,452 neighbors, and two relays forced onto each
  other 100 times. No loop was left.
- **Size.** A hub with 1,452 real relays as its neighbors, `control` at 1,453, and full meshes of up to 48.
- **Settings.** Wildcard and IPv6 addresses, a second local address, odd spellings of addresses and
  keys, names such as `control` and `--relay`, and a port that's in use.

### What's called proved
Three slips, each made in a scratch copy, left all 137 claims proved. README.md now allows for them.

- A relay that never keeps the challenges that it gives out, and so rejects every command. Tests catch it.
- A `hold-off` that fails every input that's waiting to be restored. One test catches it.
- A relay that forgets a greeting's challenge when it next accepts a message. No test in src/ catches it.

## 2027-01-07, of 01cb1ec
The code is the same as in the review above, so its bug and its questions still stand.

### Bugs
Both are wider cases of that storm, which a warning against 0 and 1ms wouldn't cover. The relays shared
four cores, and each storm filled them. I couldn't try machines of their own, where it may be milder.

**1. With every default, a full mesh that loses its reference storms, and fails sound inputs.**

- **Input.** Start 100 relays, `r0` to `r99`, on loopback, each listing all the others, with the default
  clock and timers. Join a `gps` with `--clock prc` to `r0`, and a `bits` with `--clock ssu-a` to `r50`.
  After ten seconds, run `control --relay r0=… lockout gps`, and wait until no relay's last selection
  in its log is `prc`.
- **The right answer.** Every relay moves to `ssu-a` within about 50 seconds, which is README.md's one
  hold-off for each relay. No input fails, since no relay stopped and nothing else was sending. Until
  the lockout the whole mesh used a third of a core, and no datagram was lost.
- **What it did.** It took 131 seconds. The relays overflowed each other's sockets, which dropped 1.5
  million datagrams, and they logged `input failed` 126 times. Afterward 14 relays had sound inputs
  serving a five-minute wait. `r56` had 36 of them, including `r50`, its shortest way to `bits`.
- **Other runs, without `bits`.** One took 93 seconds and had 8 failures. Another had 9 when I stopped
  it at 90. Full meshes of 64 and 80 dropped datagrams too, but settled in 26 seconds with no failure.

**2. With six neighbors each, a hold-off of 10ms to 100ms can settle more slowly than the default.**

- **Input.** Start 196 relays in a ring, each listing those that are 1, 7 and 49 places away on either
  side, with `--hold-off 10ms`. Join `gps` to `r0` and `bits` to `r98`, and lock out `gps` as above.
- **The right answer.** It settles in a few seconds, as the grid of 196 does at 10ms. README.md says to
  give a large mesh a short hold-off.
- **What it did.** Relays stayed on the lost `prc` for up to 121 seconds, and wrote 581 MB of log.
- **What's too short depends on the links.** A plain ring of 196 with 386 more links drawn at random,
  and no `bits`, stormed even at 100ms. Each cell is one run.

| Hold-off | Seconds for the 1, 7 and 49 ring | Seconds for the random links |
|-|-|-|
| 500ms | 98 | 40 |
| 100ms | 20 | Over 60, with 140 relays still on `prc`, and an input failed |
| 50ms | 10 | 76 |
| 10ms | 121 | 90, and an input failed |

### For the owner to decide
Each of these was seen with the default timers, and none breaks a rule in NOTES.md.

1. **Nothing damps a neighbor that keeps withdrawing its clock.** `gps` said `prc` and do-not-use by
   turns, a second each. `hub` changed between it and `bits` every second for 20 seconds, since only a
   fault starts a wait. SPEC.md has the relay wait out glitches before switching "back to" an input too.
2. **An input that's broken most of the time stays selected.** `gps` said `failed` for 400ms of every
   500ms, for 20 seconds. `hub` stayed on it at `prc`, though `bits` was sound, and logged no warning.
3. **A pause can hide a fault.** `hub` was stopped for 2.5 seconds, and `gps` said `failed` for two of
   them. `hub` stayed on `gps`, with no wait and no warning. Without the pause, `gps` failed and had to wait.
4. **A neighbor that's never heard is never logged.** If it's down when the relay starts, only `status`
   shows it. So after a restart, the log doesn't say that a reference is missing.

### What else was tried
All of this was on the built program, and I found no other bug.

- **Timers and commands together.** 24 runs of two minutes had three scripted neighbors, with drawn
  qualities, trails, faults, silences and commands. At about 11,000 points, the selection, the inputs'
  states and what each neighbor was told matched a model of README.md's and NOTES.md's rules.
- **Restarts in a network,** which the simulations leave out. 20 drawn networks of 5 to 16 relays had
  kills, restarts, lockouts, forces and README.md's whole change of keys, with no loss on the links. All
  240 times they settled on the right clocks, with no loop, rejection or failed input.
- **Size and delay.** A ring of 600 with the longest names, across the limit of 255 hops. A hub whose
  1,451 neighbors all changed clock at once. A grid of 100 on cables of 5 to 20ms. 600,000 source
  addresses, which left the relay's memory as it was.
- **The log and signals.** With the log stalled, closed or on a full disk, the relay went on working.
  SIGTERM and Ctrl-C stopped it at once during a flood.
- **Arguments.** Neighbors named `help`, `--`, `-5` and `10.0.0.1`, repeated options, a relay listed at
  its own address, and an empty or ragged `RELAY_PREVIOUS_KEYS`.
- **Seen, but not counted.** `control` panics if a key holder answers with a challenge of zeros, which
  a real relay wouldn't. If its output can't be written, it exits with 101 after the command is carried
  out. README.md doesn't list that code.
