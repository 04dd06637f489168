// Writes every line of a relay's log. Anyone can send a datagram or play a recording, and an input
// can flicker, so a flood of rejections, greetings or glitches is counted and not listed, or it
// would crowd the selections out.
import addr
import logging
import ./desk { Decision }
import ./events { Event }
import ./message { Name }
import ./relay { Rejection, Selection }
import ./tally { Tally }

pub type Journal {
  rejections: Tally<Rejection> = Tally.new(),
  greetings: Tally<Name> = Tally.new(),
  glitches: Tally<Name> = Tally.new(),
  unreachable: Set<Name> = Set(),  // the socket refused the last datagram for each
}

pub fn Journal.new() -> Journal { Journal {} }

pub fn Journal.add_rejection(
  edit self,
  rejection: Rejection,
  from: addr.Endpoint,
  now: MonotonicTime,
) {
  @advance(now)
  if @rejections.add(rejection, now) {
    logging.warn("rejected", [("reason", "{rejection.reason}"), ("from", "{from}")])
  }
}

pub fn Journal.add_greeting(edit self, neighbor: Name, now: MonotonicTime) {
  @advance(now)
  if @greetings.add(neighbor, now) { logging.info("greeted", [("neighbor", "{neighbor}")]) }
}

pub fn Journal.add_events(edit self, events: [Event], now: MonotonicTime) {
  for event in events {
    match event {
      :glitched(name) => @add_glitch(name, now)
      :unheard(name) => logging.warn("input unheard", [("neighbor", "{name}")])
      :heard(name) => logging.info("input heard", [("neighbor", "{name}")])
      :failed(name) => logging.warn("input failed", [("neighbor", "{name}")])
      :restoring(name) => logging.info("input waiting to restore", [("neighbor", "{name}")])
      :restored(name) => logging.info("input restored", [("neighbor", "{name}")])
      :force_ended(name) => logging.warn("force ended", [("neighbor", "{name}")])
      :selected(selection) => log_selection(selection)
    }
  }
}

fn Journal.add_glitch(edit self, neighbor: Name, now: MonotonicTime) {
  @advance(now)
  if @glitches.add(neighbor, now) { logging.warn("input glitched", [("neighbor", "{neighbor}")]) }
}

fn log_selection(selection: Selection) {
  quality: LogLine = "{selection.quality.name.replace("_", "-")}"
  match selection.source {
    some(source) => logging.log(
      :info,
      "selected",
      [("source", "{source}"), ("quality", quality)],
      [("hops", selection.trail.size)],
    )
    none => logging.info("selected own clock", [("quality", quality)])
  }
}

// A refusal is logged when it begins, and not again at each heartbeat.
pub fn Journal.add_sending(edit self, neighbor: Name, is_refused: Bool) {
  if not is_refused {
    @unreachable.swap_remove(neighbor)
  } else if @unreachable.add(neighbor) {
    logging.warn("can't send", [("neighbor", "{neighbor}")])
  }
}

pub fn Journal.add_decision(self, decision: Decision, from: addr.Endpoint) {
  command = decision.command
  if command is :status { return }
  var fields: List<(LogLine, LogLine)> = [("command", "{command.verb().word}"), ("from", "{from}")]
  if command.neighbor() is some(neighbor) { fields.push(("neighbor", "{neighbor}")) }
  if command.time() is some(time) {
    return logging.log(:info, "command", fields, [("ms", time.ms())])
  }

  refusal = decision.refusal else return logging.info("command", fields)
  fields.push(("reason", "{refusal.reason}"))
  logging.warn("command refused", fields)
}

// Logs the counts whose periods are over.
pub fn Journal.advance(edit self, now: MonotonicTime) {
  @rejections.advance(now, (rejection, count) => {
    logging.log(:warn, "rejected more", [("reason", "{rejection.reason}")], [("count", count)])
  })

  @greetings.advance(now, (neighbor, count) => {
    logging.log(:info, "greeted more", [("neighbor", "{neighbor}")], [("count", count)])
  })

  @glitches.advance(now, (neighbor, count) => {
    logging.log(:warn, "input glitched more", [("neighbor", "{neighbor}")], [("count", count)])
  })
}

// Logs the counts without waiting for their periods to end.
pub fn Journal.flush(edit self) { @advance(MonotonicTime.distant_future()) }
