// One relay's state and decisions. It's given the time, and returns what to send. This file has
// the state, and its parts have the decisions. The spec functions that their claims use are in
// relay/specs/, and are written apart from the code on purpose.
part relay/receiving, relay/commands, relay/selecting, relay/sending, relay/reporting
part relay/specs/recordings, relay/specs/inputs, relay/specs/commands
part relay/specs/selecting, relay/specs/sending

import ./command { Command, Refusal }
import ./events { Event, Events }
import ./input { Delay, Heard, Input, Timers }
import ./keys { KeyKind, Keyring }
import ./message { ClockQuality, Message, Name, Nonce, Quality, Trail, max_hops }
import ./pace { Pace }
import ./report { InputReport, Report }
import ./sessions { Challenges, Session, Sessions }

pub data Config {
  name: Name,
  own_quality: ClockQuality,
  neighbors: List<Name>,
  keys: Keyring,
  timers: Timers,
} where not neighbors.has(name), "a relay can't be its own neighbor"

// The clock that a relay runs on. With no source, that's its own. Otherwise the trail begins with
// the source.
pub data Selection { source: Name?, quality: Quality, trail: Trail = [] }

pub type Relay {
  pub readonly name: Name,
  own_quality: ClockQuality,
  pub readonly keys: Keyring,
  timers: Timers,
  inputs: Map<Name, Input>,  // in the order that the operator listed them
  pub readonly selection: Selection,
  pub readonly locked_out: Set<Name> = Set(),
  forced: Name? = none,  // it may have lapsed since, so read it with `force_at`
  sessions: Sessions,
  last_sent: u64 = 0,       // the sequence of its latest messages
  owed: Set<Name> = Set(),  // those that are sent a message at once: greeters and a new source
  pace: Pace = Pace(),
  events: Events,
}
  // No clock that the relay runs on, or could switch to, came through the relay itself.
  claim not @selection.trail.has(@name) and @selection.trail.first() == @selection.source
  claim every _, each in @inputs {
    every quality: Quality {
      if each.may_count_as(quality) {
        each.trail_of(quality) is some(trail) and can_pass_on(trail, @name)
      }
    }
  }
  // These two are only to help the prover.
  claim not @inputs.has(@name)
  claim if @forced is some(name) {
    @inputs.get(name) is some(forced) and forced.last_heard is not none
  }
  // Every input goes by the relay's timers.
  claim every _, each in @inputs { each.timers == @timers }
  // Nothing changes the other settings or the run, or takes back a sequence.
  claim every method {
    @name == old @name
      and @own_quality == old @own_quality
      and identical(@keys, old @keys)
      and @inputs.keys() == (old @inputs).keys()
      and @sessions.run == old @sessions.run
      and @last_sent >= old @last_sent
  }
  // No wait-to-restore is shorter than the time that it began with. `receive` may only replace one
  // that a fault has ended.
  claim every pub method except [receive] {
    every name, before in old @inputs {
      @inputs.get(name) is some(after)
        and after.earliest_restore == before.earliest_restore
        and after.restored_at >= before.earliest_restore
    }
  }
  // Only `advance`, which tells the neighbors, changes the selection or when they're told.
  claim every method except [advance] { @selection == old @selection and @pace == old @pace }
  // Only a message or a command changes an input.
  claim every pub method except [receive, carry_out] { identical(@inputs, old @inputs) }
  // Only a message changes what was last heard.
  claim every pub method except [receive] {
    every name, before in old @inputs {
      @inputs.get(name) is some(after) and after.last_heard == before.last_heard
    }
  }
  // Only that or a new challenge changes what would tell a recording from a new message.
  claim every pub method except [receive, renew_challenge] {
    every name: Name { identical(@sessions.of(name), (old @sessions).of(name)) }
  }
  // Only a command sets a timer, changes a lockout or begins a force.
  claim every method except [carry_out] {
    @timers == old @timers
      and identical(@locked_out, old @locked_out)
      and (@forced == old @forced or @forced is none)
  }

// `run` has to be newly drawn.
pub fn Relay.new(config: Config, run: Nonce, now: MonotonicTime) -> Relay {
  claim result.name == config.name and result.own_quality == config.own_quality
  claim identical(result.keys, config.keys)
  claim every name: Name { result.inputs.has(name) == config.neighbors.has(name) }
  claim every _, each in result.inputs {
    each.timers == config.timers and each.is_disqualified() and each.last_heard is none
  }

  claim result.locked_out.is_empty() and result.forced is none
  claim result.sessions.run == run
  claim every name: Name {
    result.sessions.of(name).challenge == run and result.sessions.of(name).run is none
  }

  // Nothing that was written before `run` was drawn would be accepted, and nor would anything later
  // than 20 seconds from now.
  claim every heard: Message, time: MonotonicTime {
    if result.would_accept(heard, time) { has_echo(heard, run) and time < now + 20s }
  }

  selection = Selection { source: none, quality: config.own_quality }
  Relay {
    name: config.name,
    own_quality: config.own_quality,
    keys: config.keys,
    timers: config.timers,
    inputs: Map.of(config.neighbors, name => (name, Input(config.timers))),
    selection,
    sessions: Sessions(run, now),
    events: Events(selection, now),
  }
}
