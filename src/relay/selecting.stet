// Which clock a relay takes.
part of relay

fn Relay.choose_clock(self, now: MonotonicTime) -> Selection {
  claim @is_right(result, now)  // This is only to help the prover with `advance`.

  name = @force_at(now) else return @best_clock(now)
  quality = @inputs[name].quality_at(now)
  trail = @inputs[name].trail_of(quality) else panic("each quality that was heard has a trail")
  Selection { source: name, quality, trail: [name] + trail }
}

// A tie goes to the shortest trail, and then to the neighbor that's listed first. If the listed
// order came first, two relays that each preferred the other could swap sources forever.
fn Relay.best_clock(self, now: MonotonicTime) -> Selection {
  claim @is_best(result, now)  // This is only to help the prover with `advance`.

  var best = Selection { source: none, quality: @own_quality }
  for name, each in @inputs {
    invariant @is_available(best, now) and best.quality.rank <= @own_quality.rank
    invariant best.source is none or best.quality != @own_quality
    invariant every done, other in @inputs {
      _rest.has(done) or @locked_out.has(done) or best.is_as_good_as(other, now)
    }

    quality = each.quality_at(now)
    if quality is :do_not_use | :failed or @locked_out.has(name) { continue }
    trail = each.trail_of(quality) else panic("each quality that was heard has a trail")
    if (quality.rank, 1 + trail.size) < (best.quality.rank, best.trail.size) {
      best = Selection { source: name, quality, trail: [name] + trail }
    }
  }

  best
}
