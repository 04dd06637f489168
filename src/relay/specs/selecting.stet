// The terms in which the claims say which clock is the right one.
part of relay

// It's the forced input, or else the best clock.
spec fn Relay.is_right(self, selection: Selection, now: MonotonicTime) -> Bool {
  name = @force_at(now) else return @is_best(selection, now)
  selection.source == name and @is_available(selection, now)
}

spec fn Relay.is_best(self, selection: Selection, now: MonotonicTime) -> Bool {
  @is_available(selection, now)
    and selection.quality.rank <= @own_quality.rank
    and (selection.source is none or selection.quality != @own_quality)
    and every name, each in @inputs { @locked_out.has(name) or selection.is_as_good_as(each, now) }
}

// The selection is the relay's own clock or a working input that isn't locked out, at the quality
// that it counts for now, and with the trail that came with that quality.
spec fn Relay.is_available(self, selection: Selection, now: MonotonicTime) -> Bool {
  name = selection.source else return selection.quality == @own_quality and selection.trail == []
  source = @inputs.get(name) else return false
  not @locked_out.has(name)
    and source.state_at(now) == :working
    and selection.quality == source.quality_at(now)
    and selection.quality is not :do_not_use | :failed
    and source.trail_of(selection.quality) is some(trail)
    and selection.trail == [name] + trail
}

// Its quality is better than the input's, or is the same and comes over no more hops.
spec fn Selection.is_as_good_as(self, other: Input, now: MonotonicTime) -> Bool {
  quality = other.quality_at(now)
  @quality.rank < quality.rank
    or (@quality == quality
      and other.trail_of(quality) is some(trail)
      and @trail.size <= 1 + trail.size)
}

// When a sound input offers a clock, the relay at once selects one that's at least as good, unless
// an operator has said otherwise. `earlier` is the relay as it was when the message came, at `now`.
spec fn Relay.selects_as_good_as(self, heard: Message, earlier: Relay, now: MonotonicTime) -> Bool {
  every next: Selection {
    if can_pass_on(heard.trail, @name)
        and earlier.inputs.get(heard.sender) is some(before)
        and before.is_sound_at(now)
        and not earlier.locked_out.has(heard.sender)
        and @is_best(next, now) {
      next.quality.rank <= heard.quality.rank
    }
  }
}
