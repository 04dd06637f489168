// What has happened in a relay, kept until it's taken for the log.
import ./input { Input, State }
import ./message { Name }
import ./relay { Selection }

// A neighbor that has had no message accepted this long after the start is reported as unheard.
const roll_call_time = 5s

pub type Event =
  | glitched(Name)  // a fault has ended without failing the input
  | unheard(Name)   // at the roll call
  | heard(Name)     // for the first time, after that
  | failed(Name)
  | restoring(Name)
  | restored(Name)
  | force_ended(Name)  // by itself or by a lockout, and not by a release or another force
  | selected(Selection)

// Events that are taken together come in this order, so that a cause is logged before its effect.
table Event.stage(self) -> Int {
  :glitched(_)    => 0
  :unheard(_) or :heard(_) or :failed(_) or :restoring(_) or :restored(_) => 1
  :force_ended(_) => 2
  :selected(_)    => 3
}

pub type Events {
  queue: List<Event> = [],
  reported: Map<Name, State> = Map(),  // the last state of each input that has been heard
  roll_call_at: MonotonicTime,
  has_called_roll: Bool = false,
}

pub fn Events.new(first: Selection, now: MonotonicTime) -> Events {
  Events { queue: [:selected(first)], roll_call_at: now + roll_call_time }
}

pub fn Events.add(edit self, take event: Event) { @queue.push(event) }

// Returns all that have happened since the last call.
pub fn Events.take_all(edit self, inputs: Map<Name, Input>, now: MonotonicTime) -> List<Event> {
  // No code runs when an input's timer ends, so a change in its state has to be looked for.
  is_roll_call = not @has_called_roll and now >= @roll_call_at
  for name, input in inputs {
    state = input.state_at(now)
    if state != :unheard { @note_state(name, state) } else if is_roll_call { @add(:unheard(name)) }
  }

  if is_roll_call { @has_called_roll = true }
  @queue.sort_by(event => event.stage())
  replace(edit @queue, [])
}

fn Events.note_state(edit self, name: Name, state: State) {
  was = @reported.get(name) else :unheard
  if state == was { return }
  @reported[name] = state
  if was == :unheard and @has_called_roll { @add(:heard(name)) }
  match state {
    :failed => @add(:failed(name))
    :restoring => @add(:restoring(name))
    :working if was != :unheard => @add(:restored(name))
    :working | :unheard => {}
  }
}

// Returns when the roll is to be called, or `limit` if that's sooner or the time has passed.
pub fn Events.next_deadline(self, now: MonotonicTime, limit: MonotonicTime) -> MonotonicTime {
  if now < @roll_call_at < limit { @roll_call_at } else { limit }
}
