// A relay that's steered at random, beside a slow model that's written from rule 6 of NOTES.md.
// The model looks at every tick, but the relay may sleep through any of them.
import ./command { Command, Refusal }
import ./input { Input, tell }
import ./message { ClockQuality, Message, Name, Quality, Trail }
import ./testing/fixtures { new_config, signed, start, to_hub }
import ./testing/stepped { Stepped, ended_forces }

const tick = 250ms

type Neighbor = east | west

type Ticks = Int where 0 <= it <= 24

type Step =
  | say(Neighbor, Quality)
  | echo(Neighbor)  // the hub's own clock, back to it
  | sleep(Ticks)
  | wake
  | lockout(Neighbor)
  | unlock(Neighbor)
  | force(Neighbor)
  | release
  | hold_off(Ticks)
  | wait_to_restore(Ticks)

type Model {
  own_quality: ClockQuality,
  inputs: Map<Name, Input>,  // these have a model of their own
  now: MonotonicTime = start,
  locked_out: Set<Name> = Set(),
  forced: Name? = none,
  ended_forces: List<Name> = [],
}

fn Model.refusal(self, name: Name) -> Refusal? {
  if @locked_out.has(name) { return :locked_out }
  if @inputs[name].state_at(@now) == :failed { return :failed }
  if @inputs[name].state_at(@now) == :restoring { return :restoring }
  if @inputs[name].quality_at(@now) == :do_not_use { :do_not_use } else { none }
}

fn Model.check_force(edit self) {
  if @forced is some(name) and @refusal(name) is not none {
    @ended_forces.push(name)
    @forced = none
  }
}

fn Model.source(self) -> Name? {
  usable = @inputs.keys().filter(name => {
    @refusal(name) is none and @inputs[name].quality_at(@now).rank < @own_quality.rank
  })

  @forced else usable.min_by(name => @inputs[name].quality_at(@now).rank)
}

type Pair { hub: Stepped, model: Model, sequence: u64 = 0 }

fn Pair.say(edit self, name: Name, quality: Quality, trail: Trail = []) {
  @sequence += 1

  // However long the hub has slept, the neighbor has heard a recent challenge.
  @hub.renew_challenge(@model.now)
  said = Message { ..to_hub(name, @sequence, @hub.challenge, quality), trail }
  expect @hub.receive(signed(said), @model.now) == :accepted

  edit input = @model.inputs[name]
  tell(edit input, quality, @model.now, trail)
  if trail.has("hub") { input.disqualify() }
}

fn Pair.ask(edit self, command: Command) {
  expected = if command is :force(name) { @model.refusal(name) } else { none }
  @hub.relay.carry_out(command, @model.now) catch refusal {
    expect refusal == expected
    return
  }

  expect expected is none
  match command {
    :lockout(name) => @model.locked_out.add(name)
    :unlock(name) => @model.locked_out.swap_remove(name)
    :force(name) => @model.forced = name
    :release => @model.forced = none
    :status => {}
    :hold_off(time) => for _, edit input in @model.inputs { input.set_hold_off(time, @model.now) }
    :wait_to_restore(time) => for _, edit input in @model.inputs {
      input.set_wait_to_restore(time, @model.now)
    }
  }
}

fn Pair.wake(edit self) {
  for sent in @hub.wake(@model.now) {
    expect (sent.quality == :do_not_use) == (sent.recipient == @model.source())
  }

  expect @hub.relay.selection.source == @model.source()
    and not @hub.relay.selection.trail.has("hub")
  expect ended_forces(edit @hub.relay, @model.now) == replace(edit @model.ended_forces, [])
}

fn Pair.take_step(edit self, step: Step) {
  match step {
    :say(neighbor, quality) => @say(neighbor.name, quality)
    :echo(neighbor) => @say(neighbor.name, :prc, ["hub"])
    :sleep(ticks) => for _ in 0..ticks {
      @model.now += tick
      @model.check_force()
    }
    :wake => @wake()
    :lockout(neighbor) => @ask(:lockout(neighbor.name))
    :unlock(neighbor) => @ask(:unlock(neighbor.name))
    :force(neighbor) => @ask(:force(neighbor.name))
    :release => @ask(:release)
    :hold_off(ticks) => @ask(:hold_off(tick * ticks))
    :wait_to_restore(ticks) => @ask(:wait_to_restore(tick * ticks))
  }

  @model.check_force()
  report = @hub.relay.report(@model.now)
  expect report.source == @model.source() and report.forced == @model.forced
  for shown in report.inputs {
    timers = @model.inputs[shown.neighbor].timers
    expect shown.locked_out == @model.locked_out.has(shown.neighbor)
    expect report.hold_off_ms == u64(timers.hold_off.ms())
    expect report.wait_to_restore_ms == u64(timers.wait_to_restore.ms())
  }
}

test "any run of commands, messages and silences selects what the model does" (
  own_quality: ClockQuality,
  steps: List<Step>,
) {
  config = new_config("hub", ["east", "west"], own_quality, each(0s, 500ms), each(0s, 3s))
  model = Model {
    own_quality,
    inputs: Map.of(config.neighbors, name => (name, Input(config.timers))),
  }

  var pair = Pair { hub: Stepped(config, model.now), model }
  for step in [Step.say(:east, :prc), :say(:west, :ssu_a), :force(:west)] + steps + [Step.wake] {
    pair.take_step(step)
  }
}
