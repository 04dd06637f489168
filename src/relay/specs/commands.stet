// The terms in which the claims say when a command is refused, and a proof about forces.
part of relay

spec fn Relay.reason_to_refuse(self, command: Command, now: MonotonicTime) -> Refusal? {
  (:lockout(name) | :unlock(name) | :force(name)) = command else return none
  input = @inputs.get(name) else return :unknown_neighbor
  if command is not :force(_) { return none }
  if @locked_out.has(name) { return :locked_out }
  if input.last_heard is none { return :unheard }
  if input.state_at(now) == :failed { return :failed }
  if input.state_at(now) == :restoring { return :restoring }
  if input.quality_at(now).rank >= Quality.do_not_use.rank { :do_not_use } else { none }
}

// Time alone never brings back a force, so a relay that slept through its end still sees it.
pub proof fn lapsed_force_stays_so(
  relay: Relay,
  began: MonotonicTime,
  lapsed: MonotonicTime,
  later: MonotonicTime,
) {
  require began <= lapsed <= later
  require relay.force_at(began) is not none, relay.force_at(lapsed) is none
  claim relay.force_at(later) is none
}
